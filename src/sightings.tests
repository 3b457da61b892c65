import tasks
import test_tabs { BrowserTab, css }
import server/scenarios { wait }
import ../share/plan { Plan, Rechecks }
import ./account { signed_in }
import ./crew { gather_crew, report_leak }
import ./forms { Entries, fill_in, submit }
import ./main { play }

with scenarios

test "reports that are near each other make one spot, even across the end of a section" {
  play(() => {
    crew = gather_crew()
    expect report_leak(crew.ann, 990, :minor) == Filed { number: 1, is_new: true }
    expect report_leak(crew.bo, 1_015, :minor) == Filed { number: 1, is_new: false }
    expect report_leak(crew.bo, 1_041, :minor) == Filed { number: 2, is_new: true }
    [first, _] = crew.spots() else panic("two spots")
    expect (first.from, first.to, first.sightings) == (990, 1_015, 2)
    expect first.sections == ["Mill", "Sluice"]
  })
}

test "three reports of one leak at the same moment make one spot, at the worst severity" {
  play(() => {
    simulate(only: [], () => {
      crew = gather_crew()
      people = [copy crew.ann, copy crew.bo, copy crew.officer]
      _ = tasks.map_index(3, i => report_leak(people[i], 500 + 10 * i, Severity.all[i]))
      [only] = crew.spots() else panic("one spot")
      expect (only.severity, only.sightings, only.minutes_left) == (:critical, 3, 20)
    })
  })
}

test "a report is saved once, even if the server crashes or its disk fails" {
  play(() => {
    crew = gather_crew()
    same_call = crew.ann.with_header("idempotency-key", "first-report")
    _ = simulate(() => same_call.post_call(Server.sightings.report(500, :leak, :minor, "")))
    expect report_leak(same_call, 500, :minor).is_new
    expect crew.spots().map(it => it.sightings) == [1]
  })
}

test "a report has to be on the dike" {
  play(() => {
    expect report_leak(signed_in("admin"), 5, :minor) fails e
      and e.message.contains("sections first")
    crew = gather_crew()
    expect report_leak(crew.ann, 1_601, :minor) fails e and e.message == "The dike is 0–1,600 m."
    expect report_leak(crew.ann, 1_600, :minor).is_new
  })
}

test "a chain of reports makes several spots, none of them over four times the reach" {
  play(() => {
    crew = gather_crew()
    _ = report_leak(crew.ann, 100, :critical)
    for position in 125..901 by 25 { _ = report_leak(crew.ann, position, :minor) }
    expect crew.spots().map(it => (it.from, it.to))
      == [(100, 200), (225, 325), (350, 450), (475, 575), (600, 700), (725, 825), (850, 900)]
    expect crew.spots().filter(it => it.severity != :minor).map(it => it.from) == [100]
  })
}

test "beyond the dike's ends, a report has to be between an open spot's ends" {
  play(() => {
    crew = gather_crew()
    expect report_leak(crew.ann, 1_600, :minor) == Filed { number: 1, is_new: true }
    expect report_leak(crew.ann, 1_601, :minor) fails e and e.message == "The dike is 0–1,600 m."
    crew.remove_section(crew.sluice)
    expect report_leak(crew.ann, 1_600, :minor) == Filed { number: 1, is_new: false }
    expect report_leak(crew.ann, 1_599, :minor) fails e and e.message == "The dike is 0–1,000 m."
  })
}

test "reports follow the officer's own reach and recheck times" {
  play(() => {
    crew = gather_crew()
    crew.set_plan(Plan { reach: 100, rechecks: Rechecks { minor: 90, serious: 45 } })
    _ = (report_leak(crew.ann, 100, :minor), report_leak(crew.ann, 200, :serious))
    _ = report_leak(crew.ann, 301, :minor)
    expect crew.spots().map(it => (it.from, it.to, it.minutes_left))
      == [(100, 200, 45), (301, 301, 90)]
  })
}

test "a shorter recheck time applies at once, and a longer one doesn't put anything off" {
  play(() => {
    crew = gather_crew()
    _ = (report_leak(crew.ann, 100, :minor), report_leak(crew.ann, 500, :critical))
    wait(10m)
    crew.set_plan(Plan { rechecks: Rechecks { minor: 90, critical: 45 } })
    expect crew.spots().map(it => (it.number, it.minutes_left)) == [(2, 10), (1, 80)]
  })
}

// ## Through the page

test "a volunteer is told which spot their report will join, and it's then marked as worse"
    with test_tabs {
  play(() => {
    crew = gather_crew()
    _ = report_leak(crew.bo, 500, :minor)
    tab = crew.ann.open_tab("/report")
    fill_in(tab, :report, Entries { position: 480, kind: :crack, severity: :serious })
    expect tab.is_visible("That's in Mill, 0–1,000 m.")
    expect tab.texts(css(".join-notice a")) == ["spot 1: Leak at 500 m"]
    tab.click("Send report")
    expect tab.is_visible("Your report was added to spot 1.")
    tab.visit("/")
    expect tab.texts(css(".spots .row-title")) == ["Leak and crack at 480–500 m"]
    expect tab.texts(css(".spots .badge")) == ["Serious", "Worsening"]
  })
}

test "a report passes over a spot that's too long to take it, and its form says so" with test_tabs {
  play(() => {
    crew = gather_crew()
    for position in 100..226 by 25 { _ = report_leak(crew.bo, position, :minor) }
    expect crew.spots().map(it => (it.number, it.from, it.to)) == [(1, 100, 200), (2, 225, 225)]

    tab = crew.ann.open_tab("/report")
    fill_in(tab, :report, Entries { position: 201, kind: :leak, severity: :minor })
    expect tab.texts(css(".join-notice a")) == ["spot 2: Leak at 225 m"]
    tab.click("Send report")
    expect tab.texts(css("h1")) == ["Spot 2: Leak at 201–225 m"]

    expect report_leak(crew.bo, 99, :minor) == Filed { number: 3, is_new: true }
    crew.set_plan(Plan { reach: 10 })
    expect report_leak(crew.bo, 150, :minor) == Filed { number: 1, is_new: false }
  })
}

test "a report that's before the dike's start is refused, and can be corrected" with test_tabs {
  play(() => {
    crew = gather_crew()
    crew.remove_section(crew.mill)
    tab = crew.ann.open_tab("/report")
    submit(tab, :report, Entries { position: 999, severity: :minor })
    expect tab.texts(css(".field-error")) == ["The dike is 1,000–1,600 m."]
    tab.type("Position on the dike", "1,000")
    tab.click("Send report")
    expect tab.is_visible("Your report opened spot 1.")
    expect tab.texts(css("h1")) == ["Spot 1: Leak at 1,000 m"]
  })
}

test "a position can be typed as the page writes it" with test_tabs {
  play(() => {
    crew = gather_crew()
    tab = crew.ann.open_tab("/report")
    tab.type("Position on the dike", "1,340")
    tab.click("Minor")
    tab.click("Send report")
    expect crew.spots().map(it => it.from) == [1_340]
  })
}

test "overdue rechecks are listed first, and the list keeps up with the clock" with test_tabs {
  play(() => {
    crew = gather_crew()
    _ = (report_leak(crew.ann, 100, :minor), report_leak(crew.ann, 300, :serious))
    wait(65m)
    _ = report_leak(crew.ann, 1_200, :critical)
    tab = crew.officer.open_tab("/")
    expect tab.texts(css(".spots .spot-number")) == ["2", "3", "1"]
    expect tab.texts(css(".spots .due")) == ["5 min overdue", "Due in 20 min", "Due in 2 h 55 min"]
    wait(20m + 10s)
    expect tab.texts(css(".spots .spot-number")) == ["3", "2", "1"]
    expect tab.texts(css(".spots .overdue .due")) == ["Due now", "25 min overdue"]
  })
}
