import tasks
import test_tabs { css, role }
import server/scenarios { becomes_true, kill, start, wait }
import ../share/plan { Plan, Rechecks }
import ./crew { Crew, adding_photo, as_now, gather_crew, report_leak }
import ./main { play }
import ./people { invited }
import ./planning
import ./sightings
import ./spot_board

with scenarios

test "a recheck restarts an overdue spot's clock, but a report doesn't, and nor does bad news" {
  play(() => {
    crew = gather_crew()
    _ = report_leak(crew.ann, 500, :serious)
    wait(70m)
    _ = report_leak(crew.bo, 510, :minor)
    expect crew.spots().map(it => (it.severity, it.minutes_left)) == [(:serious, -10)]
    _ = crew.recheck(crew.bo, :critical)
    expect crew.spots().map(it => (it.severity, it.minutes_left)) == [(:critical, -10)]
    _ = crew.recheck(crew.bo, :critical)
    expect crew.spots().map(it => (it.is_worsening, it.minutes_left)) == [(true, 20)]
  })
}

test "a screen that's behind can't ease or close a spot, but can still say that it's worse" {
  play(() => {
    crew = gather_crew()
    _ = report_leak(crew.ann, 500, :minor)
    behind = as_now(crew, 1)
    _ = report_leak(crew.bo, 500, :serious)
    easing = Server.follow_up.recheck(behind, each(:minor, :serious), "")
    expect crew.ann.send(easing) fails e and e.message == has_news
    hurried = Server.follow_up.recheck_at_once(behind.value, each(:minor, :serious), "")
    expect crew.ann.send(hurried) fails e and e.message == has_news
    expect crew.officer.send(Server.follow_up.close(behind, :fixed, "")) fails e
      and e.message == has_news
    _ = crew.ann.send(Server.follow_up.recheck(behind, :critical, ""))
    expect crew.spots().map(it => it.severity) == [:critical]
  })
}

test "one's own entries aren't news, but don't hide someone else's, before or after them" (
  are_own: List<Bool>,
) {
  play(() => {
    crew = gather_crew()
    _ = report_leak(crew.bo, 500, :serious)
    behind = as_now(crew, 1)
    for is_own in are_own {
      _ = report_leak(if is_own { crew.ann } else { crew.bo }, 500, :minor)
    }

    status = crew.ann.post_call(Server.follow_up.recheck(behind, :minor, "")).status()
    expect status == if are_own.has(false) { 400 } else { 200 }
  })
}

test "only an officer can close a spot, or reopen it" {
  play(() => {
    crew = gather_crew()
    _ = report_leak(crew.ann, 500, :serious)
    closing = Server.follow_up.close(as_now(crew, 1), :fixed, "")
    expect crew.ann.send(closing) fails e
      and e.message == "Only a duty officer can close a trouble spot."
    crew.officer.send(closing)
    kill()
    start([])
    expect crew.spots().is_empty()

    wait(90m)
    reopening = Server.follow_up.reopen(as_now(crew, 1))
    expect crew.ann.send(reopening) fails e and e.kind is :forbidden
    crew.officer.send(reopening)
    expect invited("olga", :officer).0.send(closing) fails e and e.message == has_news
    expect crew.spots().map(it => it.minutes_left) == [-30]
  })
}

test "a recheck and a reopening follow the recheck times as they are by then" {
  play(() => {
    crew = gather_crew()
    _ = report_leak(crew.ann, 500, :serious)
    crew.close_spot()
    crew.set_plan(Plan { rechecks: Rechecks { serious: 30 } })
    wait(10m)
    crew.officer.send(Server.follow_up.reopen(as_now(crew, 1)))
    expect crew.spots().map(it => it.minutes_left) == [20]
    _ = crew.recheck(crew.ann, :serious)
    expect crew.spots().map(it => it.minutes_left) == [30]
  })
}

test "trouble that comes back at a closed spot is a new spot, whether it's rechecked or reported" {
  play(() => {
    crew = gather_crew()
    _ = report_leak(crew.ann, 500, :minor)
    before_closing = as_now(crew, 1)
    crew.officer.send(Server.follow_up.close(before_closing, :fixed, ""))
    if each(false, true) {
      expect crew.ann.send(Server.follow_up.recheck(before_closing, :critical, ""))
        == :reported(Filed { number: 2, is_new: true })
    }

    expect report_leak(crew.ann, 500, :critical).number == 2
    expect crew.spots().map(it => it.number) == [2]
  })
}

test "a critical report is never lost to a recheck, a closing or a new plan at the same moment" {
  play(() => {
    crew = gather_crew()
    officer = crew.officer
    _ = report_leak(officer, 500, :serious)
    seen = as_now(crew, 1)
    shorter = calls.Edit.of(Plan {}, Plan { rechecks: Rechecks { critical: 5 } })
    racing = [
      crew.ann.new_call(Server.sightings.report(510, :leak, :critical, "")),
      officer.new_call(Server.planning.update(shorter)),
      crew.bo.new_call(Server.follow_up.recheck(seen, :minor, "")),
      officer.new_call(Server.follow_up.close(seen, :fixed, "")),
    ]

    statuses =
      simulate(only: [], () => tasks.map_index(racing.size, i => racing[i].send().status()))
    expect statuses[..2] == [200, 200] and statuses.all(status => status < 500)

    // The closing only works if it beats the recheck, which is then filed as a report.
    history = officer.send(Server.spot_board.one(1)).history
    if statuses[3] == 200 { expect statuses[2] == 200 and history.size == 2 }

    [open] = officer.send(Server.spot_board.all()).filter(it => it.outcome is none)
      else panic("one open spot")
    expect (open.severity, open.minutes_left) == (:critical, 5)
    expect open.number == if statuses[3] == 200 { 2 } else { 1 }
    expect open.sightings == if statuses[3] != 200 and statuses[2] == 200 { 3 } else { 2 }
  })
}

// ## Through the page

test "a volunteer rechecks a spot, and the officer reads its history and closes it" with test_tabs {
  play(() => {
    crew = gather_crew()
    _ = (report_leak(crew.bo, 500, :serious), report_leak(crew.bo, 900, :minor))
    wait(75m)
    ann = crew.ann.open_tab("/")
    ann.click("Leak at 500 m")
    expect ann.texts(css(".due-notice strong")) == ["15 min overdue"]
    expect not ann.is_visible("Close spot")
    ann.click("Minor")
    ann.type("Note (optional)", "The sandbags are holding.")
    ann.click("Record recheck")
    expect ann.texts(css(".due-notice strong")) == ["Due in 4 h"]

    office = crew.officer.open_tab("/spots/1")
    office.click("Close spot")
    office.click("Close it")
    expect office.texts(css(".history strong"))
      == ["Closed it: fixed", "Rechecked it, and found it milder", "Reported a leak at 500 m"]
    expect office.texts(css(".history .badge")) == ["Minor", "Serious"]
    expect office.texts(css(".history .note")) == ["The sandbags are holding."]
    expect becomes_true(5s, () => ann.is_visible("Closed: fixed"))
      and not ann.is_visible("Record recheck")
  })
}

test "an officer who is closing a spot is stopped if a report comes in meanwhile" with test_tabs {
  play(() => {
    crew = gather_crew()
    _ = report_leak(crew.bo, 500, :minor)
    office = crew.officer.open_tab("/spots/1")
    office.click("Close spot")
    _ = report_leak(crew.ann, 505, :critical)
    wait(5s)
    office.click("Close it")
    expect crew.spots().size == 1 and office.has_text(css("dialog"), "is rated critical")
    office.click("Close it")
    expect crew.spots().is_empty()
  })
}

test "a critical recheck is saved at the first press, though a photo has just come in"
    with test_tabs {
  play(() => {
    crew = gather_crew()
    _ = report_leak(crew.bo, 500, :minor)
    tab = crew.ann.open_tab("/spots/1")
    tab.click("Critical")
    crew.bo.send(adding_photo(1))
    wait(5s)
    tab.click("Record recheck")
    expect crew.spots().map(it => it.severity) == [:critical]
  })
}

test "a reload doesn't let a finding from before a critical report ease the spot" with test_tabs {
  play(() => {
    crew = gather_crew()
    _ = report_leak(crew.bo, 500, :minor)
    tab = crew.ann.open_tab("/spots/1")
    tab.click("Minor")
    _ = report_leak(crew.bo, 510, :critical)
    tab.reload()
    tab.click("Record recheck")
    expect crew.spots().map(it => (it.severity, it.minutes_left)) == [(:critical, 20)]
  })
}

test "the list of all spots has the closed ones last" with test_tabs {
  play(() => {
    crew = gather_crew()
    for position in [100, 500, 1_200] { _ = report_leak(crew.bo, position, :minor) }
    _ = (report_leak(crew.bo, 1_210, :serious), report_leak(crew.bo, 100, :critical))
    crew.officer.send(Server.follow_up.close(as_now(crew, 1), :false_alarm, ""))
    tab = crew.ann.open_tab("/spots")
    expect tab.texts(css("td .spot-number")) == ["3", "2", "1"]
    expect tab.texts(css("td:nth-child(4)")) == ["2", "1", "2"]
    expect tab.texts(css("td .badge")) == ["Serious", "Worsening", "Minor", "Critical"]
    expect tab.texts(css("td .due")) == ["Due in 1 h", "Due in 4 h", "False alarm"]
    tab.click("Section")
    expect tab.texts(css("td:nth-child(2)")) == ["Mill", "Mill", "Sluice"]
    tab.type("Search", "sluice")
    expect tab.texts(css("td .spot-number")) == ["3"]
  })
}

test "the list's filter finds a spot under each section that it's in" with test_tabs {
  play(() => {
    crew = gather_crew()
    _ = (report_leak(crew.bo, 990, :critical), report_leak(crew.bo, 1_010, :critical))
    _ = (report_leak(crew.bo, 500, :minor), report_leak(crew.bo, 1_300, :minor))
    tab = crew.ann.open_tab("/spots")
    (section, other_spot) = each(("Mill", "2"), ("Sluice", "3"))
    tab.click("Filter by Section")
    tab.click(role(:checkbox, section))
    expect tab.texts(css("td .spot-number")) == ["1", other_spot]
    expect tab.texts(css("td:nth-child(2)")) == ["Mill / Sluice", section]
  })
}
