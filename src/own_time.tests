import tasks
import test_tabs { BrowserTab, css }
import server/scenarios { TestClient, kill, start, wait }
import ../share/plan { Plan, Rechecks }
import ./crew { Crew, clock_time, gather_crew, log_size, report_leak }
import ./forms { Absence, Entries, be_away, fill_in, submit }
import ./main { play }
import ./spot_board
import ./people { invited }
import ./sightings

with scenarios, test_tabs

// A call from a screen that shows spot 1 as it is now.
fn Crew.setting(self, minutes: Minutes?) -> calls.ExportCall<Minutes?> {
  Server.own_time.update(1, Edit.of(@officer.send(Server.spot_board.one(1)).own_minutes, minutes))
}

fn Crew.set_time(self, minutes: Minutes?) { expect @officer.send(@setting(minutes)) == minutes }

fn own_times(tab: BrowserTab) -> List<Text> { tab.texts(css(".own-time")) }

// The tab is closed again, since an open one makes each wait slow.
fn Crew.shown_to_bo(self, path: Str) -> List<Text> {
  tab = @bo.open_tab(path)
  shown = own_times(tab)
  tab.close()
  shown
}

test "the crew sees a spot's own time without a reload, and the lists still go by what's due" {
  play(() => {
    crew = gather_crew()
    _ = (report_leak(crew.ann, 500, :minor), report_leak(crew.ann, 1_200, :serious))
    bo = crew.bo.open_tab("/")
    expect bo.texts(css(".spots .spot-number")) == ["2", "1"] and own_times(bo).is_empty()
    wait(10m)
    crew.set_time(30)
    expect crew.ratings() == ["1: minor, due 09:30", "2: serious, due 10:00"]
    wait(5s)
    expect bo.texts(css(".spots .spot-number")) == ["1", "2"]
    expect bo.texts(css(".spots li")).map(row => row.contains("Every 30 min")) == [true, false]
    for path in ["/spots", "/spots/1", "/sections/{crew.mill}"] {
      expect crew.shown_to_bo(path) == ["Every 30 min"]
    }

    expect crew.shown_to_bo("/spots/2").is_empty()
    bo.close()
    wait(15m)
    expect crew.recheck(crew.ann, :minor) == :counted
    expect crew.ratings() == ["1: minor, due 09:55", "2: serious, due 10:00"]
    wait(25m)
    expect crew.recheck(crew.ann, :minor, minutes_ago: 10) == :counted
    expect crew.ratings() == ["2: serious, due 10:00", "1: minor, due 10:10"]
  })
}

test "a closed spot keeps its own time through a restart, and a new one there has none" {
  play(() => {
    crew = gather_crew()
    _ = report_leak(crew.ann, 500, :minor)
    crew.set_time(30)
    wait(10m)
    crew.close_spot()
    expect crew.officer.send(crew.setting(10)) fails e and e.kind == :invalid
    wait(10m)
    _ = report_leak(crew.bo, 500, :minor)
    expect crew.ratings() == ["2: minor, due 13:20"]
    expect crew.shown_to_bo("/spots").is_empty()

    kill()
    start([])
    wait(20m)
    tab = crew.officer.open_tab("/spots/1")
    expect not tab.is_visible("Recheck every")
    tab.click("Reopen")
    expect tab.value("Recheck every") == "30"
    expect own_times(tab) == ["Every 30 min"]
    expect crew.ratings() == ["1: minor, due 09:30", "2: minor, due 13:20"]
  })
}

test "a spot shows the plan's time while that's shorter than its own" {
  play(() => {
    crew = gather_crew()
    _ = report_leak(crew.ann, 500, :minor)
    crew.set_time(90)
    wait(10m)
    _ = report_leak(crew.bo, 500, :critical)
    expect crew.ratings() == ["1: critical, worsening, due 09:30"]
    expect crew.shown_to_bo("/") == ["Every 20 min"]
    tab = crew.officer.open_tab("/spots/1")
    warning =
      "The plan has critical trouble rechecked every 20 min. That's shorter, so it applies for now."
    expect tab.value("Recheck every") == "90" and tab.is_visible(warning)
    wait(20m)
    expect crew.recheck(crew.ann, :minor) == :counted
    expect crew.ratings() == ["1: minor, due 11:00"]
    expect crew.shown_to_bo("/") == ["Every 1 h 30 min"]
    wait(5s)
    expect not tab.screen().contains("applies for now")
  })
}

test "a spot keeps its own time as it worsens, and holds steady by the plan's" {
  play(() => {
    crew = gather_crew()
    _ = report_leak(crew.ann, 500, :minor)
    crew.set_time(15)
    wait(10m)
    _ = report_leak(crew.bo, 510, :serious)
    expect crew.ratings() == ["1: serious, worsening, due 09:15"]
    wait(20m)
    expect crew.recheck(crew.ann, :serious) == :counted
    expect crew.ratings() == ["1: serious, worsening, due 09:45"]
    wait(45m)
    expect crew.recheck(crew.ann, :serious) == :counted
    expect crew.ratings() == ["1: serious, due 10:30"]
    wait(10m)
    expect crew.recheck(crew.ann, :minor) == :counted
    expect crew.ratings() == ["1: minor, due 10:40"]
  })
}

test "a spot keeps its own time through new plans, and a shorter plan still applies" {
  play(() => {
    crew = gather_crew()
    _ = report_leak(crew.ann, 500, :minor)
    crew.set_time(120)
    crew.set_plan(Plan { rechecks: Rechecks { minor: 90 } })
    expect crew.ratings() == ["1: minor, due 10:30"]
    crew.set_plan(Plan {})
    expect crew.ratings() == ["1: minor, due 10:30"]
    wait(30m)
    expect crew.recheck(crew.ann, :minor) == :counted
    expect crew.ratings() == ["1: minor, due 11:30"]
  })
}

test "only an officer sets or clears a spot's own time, and only while it's open" {
  play(() => {
    crew = gather_crew()
    _ = report_leak(crew.ann, 500, :minor)
    crew.set_time(30)
    press = crew.setting(each(some(Minutes(10)), some(Minutes(30)), none))
    expect crew.ann.send(press) fails e
      and e.message == "Only a duty officer can set or clear a spot's own recheck time."

    crew.close_spot()
    entries = log_size(crew.officer)
    expect crew.officer.send(press) fails e
      and e.message == "Spot 1 is closed. Reopen it to change its recheck time."
    expect crew.officer.send(Server.own_time.update(2, Edit.of(none, 10))) fails e
      and e.message == "There's no spot 2."
    expect log_size(crew.officer) == entries
  })
}

test "a press that changes nothing isn't logged" {
  play(() => {
    crew = gather_crew()
    _ = report_leak(crew.ann, 500, :minor)
    minutes = each(none, some(Minutes(1)), some(Minutes(1_440)))
    entries = log_size(crew.officer)
    crew.set_time(minutes)
    crew.set_time(minutes)
    expect log_size(crew.officer) == entries + if minutes is none { 0 } else { 1 }
  })
}

test "of two times that are set at once, one is saved, and a report beside them isn't lost" {
  play(() => {
    crew = gather_crew()
    _ = report_leak(crew.ann, 500, :minor, minutes_ago: 5)
    entries = log_size(crew.officer)
    racing = [
      crew.officer.new_call(crew.setting(10)),
      crew.officer.new_call(crew.setting(30)),
      crew.bo.new_call(Server.sightings.report(500, :leak, :serious, "")),
    ]

    statuses = simulate(only: [], () => tasks.map_index(3, i => racing[i].send().status()))
    expect statuses is [200, 400, 200] | [400, 200, 200]
    due = if statuses[0] == 200 { "09:05" } else { "09:25" }
    expect crew.ratings() == ["1: serious, worsening, due {due}"]
    expect log_size(crew.officer) == entries + 2
  })
}

// ## The officer's form

fn save_time(tab: BrowserTab, typed: Str) {
  tab.type("Recheck every", typed)
  tab.click("Save time")
}

test "a spot can be overdue as soon as its time is set, and that overtakes no recheck" {
  play(() => {
    crew = gather_crew()
    _ = report_leak(crew.ann, 500, :minor)
    wait(1h)
    officer = crew.officer.open_tab("/spots/1")
    save_time(officer, "45")
    expect crew.ratings() == ["1: minor, due 09:45"] and crew.spots()[0].sightings == 1
    expect officer.texts(css(".due-notice strong")) == ["15 min overdue"]

    ann = crew.ann.open_tab("/spots/1")
    submit(ann, :recheck, Entries { severity: :minor, minutes_ago: "5" })
    expect ann.is_visible("Your recheck is recorded.")
    expect crew.ratings() == ["1: minor, due 10:40"]
  })
}

test "a longer time and a clearing wait for the next recheck, and each press is logged" {
  set_time_limit(2m)
  play(() => {
    crew = gather_crew()
    _ = report_leak(crew.ann, 500, :serious)
    tab = crew.officer.open_tab("/spots/1")
    save_time(tab, "15")
    expect crew.ratings() == ["1: serious, due 09:15"]
    wait(5m)
    save_time(tab, "40")
    expect crew.ratings() == ["1: serious, due 09:15"]
    wait(10m)
    expect crew.recheck(crew.ann, :serious) == :counted
    expect crew.ratings() == ["1: serious, due 09:55"]
    wait(5m)
    if each(true, false) { tab.click("Clear time") } else { save_time(tab, "") }
    expect crew.ratings() == ["1: serious, due 09:55"]
    expect own_times(tab).is_empty() and tab.value("Recheck every") == ""
    wait(35m)
    expect crew.recheck(crew.ann, :serious) == :counted
    expect crew.ratings() == ["1: serious, due 10:55"]

    presses = [
      "Set its own recheck time to 15 min",
      "Changed its own recheck time from 15 to 40 min",
      "Cleared its own recheck time of 40 min",
    ]

    history = crew.bo.open_tab("/spots/1").texts(css(".history li")).reversed()
    by_officer = history.filter(it => it.contains("Duty officer"))
    expect by_officer.size == 3
    for i, press in presses { expect by_officer[i].starts_with(press) }
    rows = crew.downloaded().filter(row => row[4].contains("own recheck time"))
    expect rows.map(row => row[1..].join("|"))
      == presses.map(press => "Duty officer|trouble|1|{press}||||")
  })
}

test "a volunteer has no form, and a time that doesn't fit is refused with the reason" {
  play(() => {
    crew = gather_crew()
    _ = report_leak(crew.ann, 500, :minor)
    expect not crew.ann.open_tab("/spots/1").is_visible("Recheck every")
    expect crew.ann.send(crew.setting(1)) fails e and e.kind == :forbidden
    (tab, entries) = (crew.officer.open_tab("/spots/1"), log_size(crew.officer))
    range = "Enter from 1 to 1,440 minutes, which is a day."
    for (typed, reason) in [("0", range), ("1.5", "Enter a whole number."), ("1,441", range)] {
      save_time(tab, typed)
      expect tab.texts(css(".field-error")) == [reason]
    }

    expect log_size(crew.officer) == entries and crew.ratings() == ["1: minor, due 13:00"]
    save_time(tab, "1")
    expect crew.ratings() == ["1: minor, due 09:01"]
    wait(1s)
    save_time(tab, "1")
    expect crew.ann.send(crew.setting(none)) fails e and e.kind == :forbidden
    expect log_size(crew.officer) == entries + 1 and own_times(tab) == ["Every 1 min"]
  })
}

test "a press is stopped once if another officer has changed the time meanwhile" {
  play(() => {
    crew = gather_crew()
    _ = report_leak(crew.ann, 500, :minor)
    crew.set_time(60)
    tab = invited("olga", :officer).0.open_tab("/spots/1")
    tab.set_network(:late_request(5s))
    if each(true, false) { tab.click("Clear time") } else { save_time(tab, "90") }
    crew.set_time(10)
    tab.set_network(:ok)
    wait(20s)
    expect own_times(tab) == ["Every 10 min"]
    expect tab.screen().contains("This changed to “10” while you were editing.")
  })
}

test "an officer's half-filled recheck still comes back on a spot that has its own time" {
  play(() => {
    crew = gather_crew()
    _ = report_leak(crew.ann, 500, :serious)
    crew.set_time(30)
    tab = crew.officer.open_tab("/spots/1")
    fill_in(tab, :recheck, Entries { severity: :minor, note: "Nearly dry." })
    be_away(tab, each(Absence.reload, :link("Leak at 500 m")))
    expect tab.is_checked("Minor") and tab.value("Note (optional)") == "Nearly dry."
    expect tab.value("Recheck every") == "30"
  })
}
