// A walk, a report or a recheck that's filled in after the signal has gone.
import test_tabs { BrowserTab, css }
import server/scenarios { wait }
import ../share/trouble { Severity }
import ./crew { Crew, clock_time, gather_crew, report_leak }
import ./logbook
import ./main { play }
import ./resending { is_counting, press_offline }

with scenarios, test_tabs

// The signal goes five minutes from now, and this returns five minutes after that.
fn walk_out_of_range(tab: BrowserTab) {
  wait(5m)
  tab.set_network(:offline)
  wait(5m)
}

fn says_nothing_of_loading(tab: BrowserTab) -> Bool {
  tab.browser_messages().is_empty() and not tab.screen().lower_ascii().contains("load")
}

// The log's walks and sightings, oldest first, as in "ann for nobody else, seen 09:10".
fn Crew.seen_times(self) -> List<Text> {
  @officer.send(Server.logbook.latest()).lines
    .reversed()
    .filter_map(line => line.seen_at.map(at => {
      "{line.author} for {line.acted_for else "nobody else"}, seen {clock_time(at)}"
    }))
}

test "a recheck that's chosen with no signal counts up from its first press" {
  set_time_limit(2m)
  (reported, outage) = each((Severity.critical, 60), (:serious, 30))
  play(() => {
    crew = gather_crew()
    _ = report_leak(crew.bo, 500, reported)
    tab = crew.ann.open_tab("/spots/1")
    walk_out_of_range(tab)
    tab.click("Critical")
    press_offline(tab, :recheck, 1m * outage)
    expect says_nothing_of_loading(tab)
    expect tab.value("Minutes ago") == "{outage}" and is_counting(tab)
    tab.click("Record recheck")
    expect crew.seen_times()[1..] == ["ann for nobody else, seen 09:10"]
    expect crew.due_times() == ["critical, due 09:30"]
    expect crew.spots().map(it => (it.is_overdue, it.is_worsening))
      == [(true, reported is :serious)]
  })
}

test "a report that's entered with no signal counts up from its first press" {
  set_time_limit(2m)
  (severity, due) = each((Severity.critical, "09:30"), (:minor, "13:10"))
  play(() => {
    crew = gather_crew()
    tab = crew.bo.open_tab("/report")
    walk_out_of_range(tab)
    tab.type("Position on the dike", "1200")
    tab.click(severity.label)
    press_offline(tab, :report, 30m)
    expect says_nothing_of_loading(tab)
    expect tab.value("Minutes ago") == "30"
    tab.click("Send report")
    expect tab.texts(css("h1")) == ["Spot 1: Leak at 1,200 m"]
    expect crew.seen_times() == ["bo for nobody else, seen 09:10"]
    expect crew.due_times() == ["{severity.name}, due {due}"]
  })
}

test "an officer's report for Bo that's corrected with no signal is still for Bo" {
  set_time_limit(2m)
  play(() => {
    crew = gather_crew()
    tab = crew.officer.open_tab("/report")
    tab.type("Position on the dike", "1200")
    tab.click("Serious")
    tab.type("Radioed in by", "bo")
    wait(5m)
    tab.set_network(:offline)
    tab.type("Position on the dike", "1210")
    tab.type("Minutes ago", "5")
    press_offline(tab, :report, 20m)
    expect says_nothing_of_loading(tab)
    expect tab.value("Minutes ago") == "25"
    tab.click("Send report")
    expect tab.texts(css("h1")) == ["Spot 1: Leak at 1,210 m"]
    expect crew.seen_times() == ["Duty officer for bo, seen 09:00"]
    expect crew.due_times() == ["serious, due 10:00"]
  })
}

test "a position that's changed with no signal isn't said to join the spot that the last one would" {
  set_time_limit(2m)
  play(() => {
    crew = gather_crew()
    _ = report_leak(crew.ann, 500, :minor)
    tab = crew.bo.open_tab("/report")
    tab.type("Position on the dike", "510")
    expect tab.texts(css(".join-notice a")) == ["spot 1: Leak at 500 m"]
    tab.set_network(:offline)
    tab.type("Position on the dike", "1200")
    expect tab.count(css(".join-notice")) == 0
    wait(10m)
    tab.type("Position on the dike", "505")
    tab.click("Serious")
    press_offline(tab, :report, 20m)
    expect says_nothing_of_loading(tab)
    tab.click("Send report")
    expect tab.texts(css("h1")) == ["Spot 1: Leak at 500–505 m"]
    expect crew.due_times() == ["serious, due 10:10"]
  })
}
