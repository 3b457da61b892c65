import calls { Seen }
import test_tabs { css }
import server/scenarios { anonymous }
import ../share/plan { Plan }
import ../share/span { Span }
import ./account { joined, signed_in }
import ./board
import ./crew { Crew, adding_photo, as_now, gather_crew, logged }
import ./follow_up
import ./main { play }
import ./patrol
import ./sections { Details }
import ./sightings
import ./walks

with scenarios

fn short_shift() -> Crew {
  crew = gather_crew()
  crew.ann.send(Server.patrol.claim_section(crew.mill))
  crew.ann.send(Server.walks.record(crew.mill, 0, 400))
  _ = crew.bo.send(Server.sightings.report(350, :crack, :serious, "=by the gate"))
  hold = crew.section(crew.mill).holder?.hold else panic("Ann holds it")
  crew.officer.send(Server.patrol.release(Seen.of(hold)))
  crew
}

test "the log says who did what, newest first, and can be searched" with test_tabs {
  play(() => {
    tab = short_shift().bo.open_tab("/log")
    expect tab.texts(css(".happening span:not(.badge)")) == [
      "Released Mill from ann",
      "Reported a crack at 350 m",
      "Walked 0–400 m of Mill",
      "Claimed Mill",
      "Invited bo as a volunteer",
      "Invited ann as a volunteer",
      "Set the section Sluice to 1,000–1,600 m",
      "Set the section Mill to 0–1,000 m",
    ]
    expect tab.texts(css("tbody td:nth-child(3)"))[..4] == ["Duty officer", "bo", "ann", "ann"]
    tab.type("Search", "gate")
    expect tab.count(css(".happening")) == 1
    tab.click("Spot 1")
    expect tab.address() == "/spots/1"
  })
}

// It's proved that each of these has an entry, but not that the entry says the right thing.
test "the log words the rest of the deeds, each under its topic" {
  play(() => {
    crew = short_shift()
    officer = crew.officer
    crew.ann.send(Server.walks.take_back(officer.send(Server.board.section(crew.mill)).walks[0].id))
    crew.bo.send(Server.patrol.claim_section(crew.mill))
    hold = crew.section(crew.mill).holder?.hold else panic("Bo holds it")
    crew.bo.send(Server.patrol.release(Seen.of(hold)))
    crew.bo.send(adding_photo(1))
    _ = crew.recheck(crew.bo, :critical)
    _ = crew.recheck(crew.bo, :critical)
    officer.send(Server.follow_up.close(as_now(crew, 1), :false_alarm, ""))
    officer.send(Server.follow_up.reopen(as_now(crew, 1)))
    officer.send(Server.sections.remove(Seen.of(officer.send(Server.sections.list())[1])))
    crew.set_plan(Plan { reach: 10 })

    lines = officer.send(Server.logbook.latest()).lines.reversed()
    expect lines[..8].map(it => it.topic)
      == [:setup, :setup, :setup, :setup, :patrol, :patrol, :trouble, :patrol]
    expect logged(officer, since: 8) == [
      "patrol, ann: Took back ann's walk of 0–400 m",
      "patrol, bo: Claimed Mill",
      "patrol, bo: Released Mill",
      "trouble, bo: Added a photo",
      "trouble, bo: Rechecked it, and found it worse (seen 09:00, saved 09:00)",
      "trouble, bo: Rechecked it, and found it no worse (seen 09:00, saved 09:00)",
      "trouble, Duty officer: Closed it: false alarm",
      "trouble, Duty officer: Reopened it",
      "setup, Duty officer: Removed the section Sluice",
      "setup, Duty officer: Set the plan: rechecks every 240, 60 and 20 min, "
        + "walks count for 240 min, holders check in every 60 min, "
        + "and reports join within 10 m. The dike has no duty phone",
    ]
  })
}

test "the log says what the duty phone was changed to, and what a renamed section was called" {
  play(() => {
    crew = gather_crew()
    crew.set_plan(Plan { duty_phone: "0612345678" })
    mill = Details { name: "Mill", from: 0, to: 1_000 }
    renaming = calls.Edit.of(mill, Details { ..mill, name: "North" })
    _ = crew.officer.send(Server.sections.update(crew.mill, renaming))
    lines = crew.ann.send(Server.logbook.latest()).lines
    expect (lines[1].text.contains("0612345678"), lines[0].text.contains("Mill")) == (true, true)
  })
}

test "the entry for a changed section has both of its names, and its new ends" {
  (name, span) = (each("Mill", "North"), each(Span { from: 0, to: 900 }, Span { from: 5, to: 70 }))
  play(() => {
    (officer, was) = (signed_in("admin"), Details { name: "Mill", from: 0, to: 900 })
    id = officer.send(Server.sections.add(was))
    change = calls.Edit.of(was, Details { name, from: span.from, to: span.to })
    _ = officer.send(Server.sections.update(id, change))
    words = copy officer.send(Server.logbook.latest()).lines[0].text
    for part in [was.name, name, span.text()] { expect words.contains(part) }
  })
}

test "the crew can download the whole log, oldest first, and nobody else can" {
  play(() => {
    rows = short_shift().ann.get("/log.csv").body.lines().map(row => Text(row))
    expect rows.size == 9 and rows[5].contains("Claimed Mill")
    saved_at = rows[7].cut(',').0
    expect rows[7].ends_with(
      `,"bo","trouble","1","Reported a crack at 350 m","serious","'=by the gate",`
        + saved_at
        + `,""`
    )
    expect (joined("mal").get("/log.csv").status(), anonymous().get("/log.csv").status())
      == (403, 401)
  })
}

test "the download has a seen time for each walk, report and recheck, and for nothing else" {
  play(() => {
    crew = short_shift()
    _ = crew.recheck(crew.bo, :minor)
    crew.bo.send(adding_photo(1))
    crew.bo.send(Server.patrol.claim_section(crew.mill))
    crew.bo.send(Server.walks.record(crew.mill, 0, 900, minutes_ago: 75))
    expect crew.bo.get("/log.csv").body.lines()[0].ends_with(",Note,Seen (UTC),For")
    expect crew.downloaded().filter(row => row[7] != "").map(row => "{row[7][..16]} {row[4]}") == [
      "2027-03-01T09:00 Walked 0–400 m of Mill",
      "2027-03-01T09:00 Reported a crack at 350 m",
      "2027-03-01T09:00 Rechecked it, and found it milder",
      "2027-03-01T07:45 Walked 0–900 m of Mill",
    ]
  })
}

test "walks and sightings that an earlier release logged were seen when they were saved" {
  at = Moment.epoch() + 9h
  claimed = Entry { at, author_id: "ann", author: "Ann", topic: :patrol, text: "Claimed Mill" }
  walked = Entry { ..claimed, text: "Walked 0–400 m of Mill" }
  closed = Entry { ..claimed, topic: :trouble, text: "Closed it: fixed", spot_number: 1 }
  reported = Entry { ..closed, text: "Reported a leak at 5 m", severity: :minor }
  entries: List<(Text, Entry)> = [("a", claimed), ("b", walked), ("c", closed), ("d", reported)]
  expect lines(entries).map(it => it.seen_at) == [none, some(at), none, some(at)]
}

test "the download of an empty log has its headings, and is a file that Excel can read" {
  play(() => {
    reply = signed_in("admin").get("/log.csv")
    expect reply.body.lines().size == 1 and reply.body.starts_with("\u{feff}")
    expect reply.header("content-disposition").contains("dike-patrol-log.csv")
  })
}

test "a spot with a long history shows the latest of it, and the download has it all"
    with test_tabs {
  set_time_limit(2m)
  play(() => {
    crew = gather_crew()
    for count in 1..=1_001 {
      _ = crew.bo.send(Server.sightings.report(5, :leak, :minor, "{count}"))
    }

    tab = crew.ann.open_tab("/spots/1")
    expect tab.texts(css(".history .note")) == List.filled_by(1_000, i => "{1_001 - i}")
    expect tab.is_visible("These are the latest 1,000 entries. The log's download has all 1,001.")

    notes = crew.downloaded()[4..].map(row => row[6])
    expect notes == List.filled_by(1_001, i => "{i + 1}")
  })
}
