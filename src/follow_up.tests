import tasks
import test_tabs { css, role }
import server/scenarios { becomes_true, kill, start, wait }
import ../share/plan { Plan, Rechecks }
import ./crew { Crew, adding_photo, as_now, gather_crew, report_leak }
import ./main { play }
import ./people { invited }
import ./sightings

with scenarios

test "a recheck restarts an overdue spot's clock, but a report doesn't, and nor does bad news" {
  play(() => {
    crew = gather_crew()
    _ = report_leak(crew.ann, 500, :serious)
    wait(70m)
    _ = report_leak(crew.bo, 510, :minor)
    expect crew.spots().map(it => (it.severity, it.minutes_left)) == [(:serious, -10)]
    _ = crew.recheck(crew.bo, :critical)
    expect crew.spots().map(it => (it.severity, it.minutes_left)) == [(:critical, -10)]
    _ = crew.recheck(crew.bo, :critical)
    expect crew.spots().map(it => (it.is_worsening, it.minutes_left)) == [(true, 20)]
  })
}

test "only an officer can close a spot, or reopen it" {
  play(() => {
    crew = gather_crew()
    _ = report_leak(crew.ann, 500, :serious)
    closing = Server.follow_up.close(as_now(crew, 1), :fixed, "")
    expect crew.ann.send(closing) fails e
      and e.message == "Only a duty officer can close a trouble spot."
    crew.officer.send(closing)
    kill()
    start([])
    expect crew.spots().is_empty()

    wait(90m)
    reopening = Server.follow_up.reopen(as_now(crew, 1))
    expect crew.ann.send(reopening) fails e and e.kind is :forbidden
    crew.officer.send(reopening)
    expect invited("olga", :officer).0.send(closing) fails e and e.message == news.refusal
    expect crew.spots().map(it => it.minutes_left) == [-30]
  })
}

test "a recheck and a reopening follow the recheck times as they are by then" {
  play(() => {
    crew = gather_crew()
    _ = report_leak(crew.ann, 500, :serious)
    crew.close_spot()
    crew.set_plan(Plan { rechecks: Rechecks { serious: 30 } })
    wait(10m)
    crew.officer.send(Server.follow_up.reopen(as_now(crew, 1)))
    expect crew.spots().map(it => it.minutes_left) == [20]
    _ = crew.recheck(crew.ann, :serious)
    expect crew.spots().map(it => it.minutes_left) == [30]
  })
}

test "trouble that comes back at a closed spot is a new spot, whether it's rechecked or reported" {
  play(() => {
    crew = gather_crew()
    _ = report_leak(crew.ann, 500, :minor)
    before_closing = as_now(crew, 1)
    crew.officer.send(Server.follow_up.close(before_closing, :fixed, ""))
    if each(false, true) {
      expect crew.ann.send(Server.follow_up.recheck(before_closing, :critical, ""))
        == :reported(Filed { number: 2, is_new: true })
    }

    expect report_leak(crew.ann, 500, :critical).number == 2
    expect crew.spots().map(it => it.number) == [2]
  })
}

// ## Through the page

test "a volunteer rechecks a spot, and the officer reads its history and closes it" with test_tabs {
  play(() => {
    crew = gather_crew()
    _ = (report_leak(crew.bo, 500, :serious), report_leak(crew.bo, 900, :minor))
    wait(75m)
    ann = crew.ann.open_tab("/")
    ann.click("Leak at 500 m")
    expect ann.texts(css(".due-notice strong")) == ["15 min overdue"]
    expect not ann.is_visible("Close spot")
    ann.click("Minor")
    ann.type("Note (optional)", "The sandbags are holding.")
    ann.click("Record recheck")
    expect ann.texts(css(".due-notice strong")) == ["Due in 4 h"]

    office = crew.officer.open_tab("/spots/1")
    office.click("Close spot")
    office.click("Close it")
    expect office.texts(css(".history strong"))
      == ["Closed it: fixed", "Rechecked it, and found it milder", "Reported a leak at 500 m"]
    expect office.texts(css(".history .badge")) == ["Minor", "Serious"]
    expect office.texts(css(".history .note")) == ["The sandbags are holding."]
    expect becomes_true(5s, () => ann.is_visible("Closed: fixed"))
      and not ann.is_visible("Record recheck")
  })
}

test "the list of all spots has the closed ones last" with test_tabs {
  play(() => {
    crew = gather_crew()
    for position in [100, 500, 1_200] { _ = report_leak(crew.bo, position, :minor) }
    _ = (report_leak(crew.bo, 1_210, :serious), report_leak(crew.bo, 100, :critical))
    crew.officer.send(Server.follow_up.close(as_now(crew, 1), :false_alarm, ""))
    tab = crew.ann.open_tab("/spots")
    expect tab.texts(css("td .spot-number")) == ["3", "2", "1"]
    expect tab.texts(css("td:nth-child(4)")) == ["2", "1", "2"]
    expect tab.texts(css("td .badge")) == ["Serious", "Worsening", "Minor", "Critical"]
    expect tab.texts(css("td .due")) == ["Due in 1 h", "Due in 4 h", "False alarm"]
    tab.click("Section")
    expect tab.texts(css("td:nth-child(2)")) == ["Mill", "Mill", "Sluice"]
    tab.type("Search", "sluice")
    expect tab.texts(css("td .spot-number")) == ["3"]
  })
}

test "the list's filter finds a spot under each section that it's in" with test_tabs {
  play(() => {
    crew = gather_crew()
    _ = (report_leak(crew.bo, 990, :critical), report_leak(crew.bo, 1_010, :critical))
    _ = (report_leak(crew.bo, 500, :minor), report_leak(crew.bo, 1_300, :minor))
    tab = crew.ann.open_tab("/spots")
    (section, other_spot) = each(("Mill", "2"), ("Sluice", "3"))
    tab.click("Filter by Section")
    tab.click(role(:checkbox, section))
    expect tab.texts(css("td .spot-number")) == ["1", other_spot]
    expect tab.texts(css("td:nth-child(2)")) == ["Mill / Sluice", section]
  })
}
