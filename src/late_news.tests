// Reports and rechecks that are saved some time after they were seen.
import tasks
import test_tabs { BrowserTab, css }
import server/scenarios { TestClient, kill, move_clock, start, wait }
import ../share/plan { Plan, Rechecks }
import ./crew { Crew, adding_photo, as_now, clock_time, gather_crew, report_leak }
import ./follow_up { Rechecked }
import ./forms { Absence, Entries, be_away, fill_in, submit }
import ./main { play }
import ./sightings

with scenarios, test_tabs

const seen_since = "but someone has seen it since. Its severity and due time stay as they are."

test "a late report can be overdue at once, and its history says when it was seen" {
  play(() => {
    crew = gather_crew()
    wait(1h)
    tab = crew.bo.open_tab("/report")
    submit(tab, :report, Entries { position: 500, severity: :critical, minutes_ago: "30" })
    expect crew.ratings() == ["1: critical, due 09:50"]
    expect tab.texts(css(".due-notice strong")) == ["10 min overdue"]
    expect tab.texts(css(".radio-note")) == ["Seen Mar 1, 2027, 9:30 AM"]
    if each(true, false) { tab.back() } else { tab.click("Report") }
    expect tab.value("Minutes ago") == ""
  })
}

test "a recheck doesn't ease a spot that someone has reported since" {
  play(() => {
    crew = gather_crew()
    _ = report_leak(crew.bo, 500, :serious)
    wait(40m)
    _ = report_leak(crew.bo, 510, :minor)
    wait(10m)
    tab = crew.ann.open_tab("/spots/1")
    submit(tab, :recheck, Entries { severity: :minor, minutes_ago: "20" })
    expect tab.is_visible("Your recheck is in the spot's history, {seen_since}")
    expect tab.texts(css(".history strong"))[0] == "Rechecked it, but someone has seen it since"
    expect crew.ratings() == ["1: serious, due 10:00"]
    expect tab.value("Minutes ago") == ""

    wait(5m)
    submit(tab, :recheck, Entries { severity: :minor, minutes_ago: "10" })
    expect tab.is_visible("Your recheck is recorded.")
    expect crew.ratings() == ["1: minor, due 13:45"]
  })
}

test "a worse sighting counts though it's overtaken, and its mark dates from when it's saved" {
  play(() => {
    crew = gather_crew()
    _ = report_leak(crew.ann, 500, :minor)
    wait(50m)
    _ = crew.recheck(crew.ann, :minor)
    wait(10m)
    expect crew.recheck(crew.bo, :serious, minutes_ago: 30) == :counted
    expect crew.ratings() == ["1: serious, worsening, due 10:30"]
    crew.set_plan(Plan { rechecks: Rechecks { serious: 25 } })
    expect crew.ratings() == ["1: serious, worsening, due 09:55"]

    // The spot was still last seen at 09:50, and not at 09:30.
    expect crew.recheck(crew.ann, :minor, minutes_ago: 20) == :old_news
    wait(30m)
    expect crew.recheck(crew.ann, :serious, minutes_ago: 10) == :counted
    expect crew.ratings() == ["1: serious, worsening, due 10:45"]
    expect crew.recheck(crew.ann, :serious, minutes_ago: 4) == :counted
    expect crew.ratings() == ["1: serious, due 10:51"]
  })
}

test "a milder recheck that's the latest look clears a mark that was saved after it was seen" {
  play(() => {
    crew = gather_crew()
    _ = report_leak(crew.ann, 500, :minor)
    wait(1h)
    _ = report_leak(crew.bo, 500, :serious, minutes_ago: 30)
    expect crew.ratings() == ["1: serious, worsening, due 10:30"]
    submit(crew.ann.open_tab("/spots/1"), :recheck, Entries { severity: :minor, minutes_ago: "5" })
    expect crew.ratings() == ["1: minor, due 13:55"]
  })
}

test "an overtaken report only widens its spot, and a finding of a closed one keeps its seen time" {
  play(() => {
    crew = gather_crew()
    _ = report_leak(crew.ann, 500, :critical)
    wait(50m)
    _ = crew.recheck(crew.ann, :critical)
    wait(10m)
    bo = crew.bo.open_tab("/report")
    crack = Entries { position: 520, kind: :crack, severity: :critical, minutes_ago: "40" }
    submit(bo, :report, crack)
    expect bo.is_visible("Your report was added to spot 1, {seen_since}")
    expect bo.texts(css("h1")) == ["Spot 1: Leak and crack at 500–520 m"]
    expect crew.ratings() == ["1: critical, due 10:10"]

    ann = crew.ann.open_tab("/spots/1")
    fill_in(ann, :recheck, Entries { severity: :serious, minutes_ago: "15" })
    crew.close_spot()
    wait(5m)
    ann.click("Record recheck")
    expect ann.texts(css("h1")) == ["Spot 2: Leak at 510 m"]
    expect crew.ratings() == ["2: serious, due 10:50"]
  })
}

test "only a sighting of the same spot overtakes a recheck, and it still does after a restart" {
  play(() => {
    crew = gather_crew()
    _ = report_leak(crew.ann, 500, :serious)
    wait(30m)
    _ = report_leak(crew.ann, 900, :minor)
    crew.bo.send(adding_photo(1))
    expect crew.recheck(crew.bo, :serious, minutes_ago: 10) == :counted
    kill()
    start([])
    expect crew.recheck(crew.bo, :minor, minutes_ago: 15) == :old_news
    expect crew.ratings() == ["1: serious, due 10:20", "2: minor, due 13:30"]
  })
}

test "a recheck of 0 minutes ago counts, even if the server's clock has been put back" {
  play(() => {
    crew = gather_crew()
    wait(1h)
    _ = report_leak(crew.ann, 500, :serious)
    move_clock(-30m)
    expect crew.recheck(crew.bo, :minor) == :counted
  })
}

test "a late recheck never undoes a newer report that's saved at the same moment" {
  play(() => {
    crew = gather_crew()
    _ = report_leak(crew.ann, 500, :serious, minutes_ago: 30)
    racing = [
      crew.ann.new_call(Server.sightings.report(500, :leak, :serious, "", minutes_ago: 5)),
      crew.bo.new_call(Server.follow_up.recheck(as_now(crew, 1), :minor, "", minutes_ago: 10)),
    ]

    statuses = simulate(only: [], () => tasks.map_index(2, i => racing[i].send().status()))
    expect statuses[0] == 200 and statuses[1] < 500
    expect crew.ratings() == [
      if statuses[1] == 200 { "1: serious, worsening, due 09:55" } else { "1: serious, due 09:30" },
    ]
  })
}

test "a half-filled recheck comes back with its minutes" {
  play(() => {
    crew = gather_crew()
    _ = report_leak(crew.bo, 500, :serious, minutes_ago: 30)
    tab = crew.ann.open_tab("/spots/1")
    fill_in(tab, :recheck, Entries { severity: :minor, minutes_ago: "20" })
    be_away(tab, each(Absence.reload, :back))
    tab.click("Record recheck")
    expect crew.ratings() == ["1: minor, due 12:40"]
  })
}
