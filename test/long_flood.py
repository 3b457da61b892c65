#!/usr/bin/env python3
"""Runs the built server through a long flood on a long dike, and checks its figures afterward."""
import concurrent.futures
import csv
import io
import random
import time

from built_server import Officer, running_server

SECTIONS, SECTION_LENGTH, WALKS_EACH, REPORTS = 60, 1_000, 50, 600
SHORT_WALKS, LONG_REPORTS, CONNECTIONS = 40_000, 40_000, 8


def patrol_section(officer, index, rng):
    """Adds a section and walks parts of it. Returns how many of its meters were covered."""
    start, end = index * SECTION_LENGTH, (index + 1) * SECTION_LENGTH
    section = officer.call("sections/add", details={"name": f"Km {index}", "from": start, "to": end})
    officer.call("patrol/claim_section", id=section)
    covered = set()
    for _ in range(WALKS_EACH):
        first = rng.randrange(start, end)
        last = min(end, first + rng.randint(1, 80))
        officer.call("walks/record", section_id=section, to=last, **{"from": first})
        covered.update(range(first, last))
    return len(covered)


def check_flood(officer):
    rng = random.Random(1953)
    walked = [patrol_section(officer, index, rng) for index in range(SECTIONS)]
    for _ in range(REPORTS):
        position = rng.randrange(SECTIONS * SECTION_LENGTH)
        severity = rng.choice(["minor", "serious", "critical"])
        officer.call("sightings/report", position=position, kind="leak", severity=severity, note="")

    started = time.monotonic()
    dike = officer.call("board/dike")
    print(f"The whole dike took {(time.monotonic() - started) * 1000:.0f} ms.")
    figures = [(it["coverage"]["walked"], it["coverage"]["unseen"]) for it in dike["sections"]]
    assert figures == [(meters, SECTION_LENGTH - meters) for meters in walked]
    assert sum(spot["sightings"] for spot in dike["spots"]) == REPORTS

    entries = SECTIONS * (2 + WALKS_EACH) + REPORTS
    latest = officer.call("logbook/latest")
    assert (len(latest["lines"]), latest["total"]) == (1_000, entries)
    assert latest["lines"][0]["text"] == f"Reported a leak at {position:,} m"
    assert len(list(csv.DictReader(io.StringIO(officer.request("GET", "/log.csv"))))) == entries


def send_many(count, send):
    """Calls send(officer, index) that many times, over several connections."""

    def send_share(officer, first):
        for index in range(first, count, CONNECTIONS):
            send(officer, index)

    officers = [Officer() for _ in range(CONNECTIONS)]
    with concurrent.futures.ThreadPoolExecutor(CONNECTIONS) as pool:
        list(pool.map(send_share, officers, range(CONNECTIONS)))


def check_many_walks(officer):
    """One section gets a walk of every other meter."""
    start = SECTIONS * SECTION_LENGTH
    details = {"name": "Sea dike", "from": start, "to": start + 2 * SHORT_WALKS}
    section = officer.call("sections/add", details=details)
    officer.call("patrol/claim_section", id=section)

    def walk(sender, index):
        first = start + 2 * index
        sender.call("walks/record", section_id=section, to=first + 1, **{"from": first})

    send_many(SHORT_WALKS, walk)
    started = time.monotonic()
    coverage = officer.call("board/dike")["sections"][-1]["coverage"]
    seconds = time.monotonic() - started
    print(f"With {SHORT_WALKS:,} more walks it took {seconds * 1000:.0f} ms.")
    assert seconds < 2, "each open screen asks for the dike every 2 seconds"
    assert (coverage["walked"], coverage["unseen"]) == (SHORT_WALKS, SHORT_WALKS)


def check_own_time(officer, number):
    """The server itself refuses the times that the form wouldn't send. This logs one entry."""

    def set_time(minutes):
        officer.call("own_time/update", number=number, change={"was": None, "now": minutes})

    for minutes, reason in [(0, "from 1 to 1,440"), (1_441, "from 1 to 1,440"), (1.5, "whole")]:
        try:
            set_time(minutes)
        except AssertionError as refusal:
            assert "got 400" in str(refusal) and reason in str(refusal), refusal
        else:
            raise AssertionError(f"{minutes} minutes were accepted")

    set_time(1)
    assert officer.call("spot_board/one", number=number)["spot"]["every_minutes"] == 1


def check_long_history(officer):
    """One spot gets more notes than a request has the memory for."""
    before = officer.call("logbook/latest")["total"]
    report = {"position": 500, "kind": "leak", "severity": "minor", "note": "🌊" * 1_000}
    number = officer.call("sightings/report", **report)["number"]
    seen = officer.call("spot_board/one", number=number)["seen"]
    send_many(LONG_REPORTS, lambda sender, i: sender.call("sightings/report", send_id=i, **report))
    try:
        officer.call("sightings/report", send_id=0, minutes_ago=30, **report)
    except AssertionError as refusal:
        assert "already_saved" in str(refusal), refusal
    else:
        raise AssertionError("a report was saved twice")

    # Each of these looks for the latest of all those entries. The recheck also has to find that
    # they're all the officer's own, and so aren't news.
    started = time.monotonic()
    late = officer.call("follow_up/recheck", seen=seen, severity="minor", note="", minutes_ago=720)
    assert (late, officer.call("silence/list")) == ("old_news", [])
    print(f"A late recheck and the silent list took {(time.monotonic() - started) * 1000:.0f} ms.")

    check_own_time(officer, number)
    seen = officer.call("spot_board/one", number=number)["seen"]
    officer.call("follow_up/close", seen=seen, outcome="false_alarm", note="")
    rows = officer.request("GET", "/log.csv").splitlines()
    assert len(rows) == 1 + before + 1 + LONG_REPORTS + 3
    assert "Closed it: false alarm" in rows[-1]


with running_server() as duty_officer:
    check_flood(duty_officer)
    check_many_walks(duty_officer)
    check_long_history(duty_officer)
