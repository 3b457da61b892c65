// The searches in the log, under Spots and under People.
import calls { Edit }
import test_tabs { BrowserTab, css }
import server/scenarios
import ./account { joined }
import ./crew { Crew, as_now, gather_crew, report_leak }
import ./follow_up
import ./main { play }
import ./own_time
import ./patrol
import ./people
import ./profile { Profile }
import ./sightings
import ./walks

with scenarios, test_tabs

fn two_spots() -> Crew {
  crew = gather_crew()
  _ = report_leak(crew.ann, 1_200, :minor)
  _ = (report_leak(crew.bo, 500, :serious), report_leak(crew.bo, 500, :critical))
  _ = crew.officer.send(Server.own_time.update(2, Edit.of(none, some(15))))
  crew.officer.send(Server.people.invite("Cy", "cy@example.com", :volunteer))
  crew
}

// What `part` says in each row that's found.
fn found(tab: BrowserTab, typed: Str, part: Str) -> List<Text> {
  tab.type("Search", typed)
  tab.texts(css("tbody {part}"))
}

const what = ".happening span:not(.badge)"

test "the log finds just one spot's entries by its number, and a position with or without a comma" {
  play(() => {
    crew = two_spots()
    for nth in 3..=12 { _ = report_leak(crew.bo, nth * 60 + 400, :minor) }
    tab = crew.ann.open_tab("/log")
    for typed in ["Spot 2", "spot 2", " SPOT  2 "] {
      expect found(tab, typed, what) == [
        "Set its own recheck time to 15 min",
        "Reported a leak at 500 m",
        "Reported a leak at 500 m",
      ]
    }

    for typed in ["Spot 1", "1200", "1,200"] {
      expect found(tab, typed, what) == ["Reported a leak at 1,200 m"]
    }

    expect found(tab, "Spot 12", what) == ["Reported a leak at 1,120 m"]
    expect found(tab, "Spot 13", what).is_empty() and tab.screen().contains("No results")
    expect found(tab, "Spot 2 critical", what) == ["Reported a leak at 500 m"]
    expect found(tab, "", what).size == 19
  })
}

test "spots are found by their badges and positions, and people by theirs" {
  play(() => {
    crew = two_spots()
    tab = crew.officer.open_tab("/spots")
    for (typed, number) in [("worsening", "2"), ("Every 15", "2"), ("1200", "1"), ("1,200", "1")] {
      expect found(tab, typed, ".spot-number") == [number]
    }

    tab.click("People")
    expect found(tab, "invited", "td:first-child") == ["Cy"]
  })
}

// Each table then has a row of every shape.
fn every_kind_of_row() -> Crew {
  (crew, _, _) = (two_spots(), joined("di"), joined("ed"))
  (officer, ann) = (crew.officer, crew.id("ann"))
  officer.send(Server.people.set_disabled(crew.id("ed"), true))
  blank = Profile { name: "ann", phone: "" }
  _ = crew.ann.send(Server.profile.update(Edit.of(blank, Profile { ..blank, phone: "+31 6 12" })))
  officer.send(Server.patrol.give(crew.sluice, ann))
  officer.send(Server.walks.record(crew.sluice, 1_000, 1_550, minutes_ago: 9, for_id: ann))
  _ = crew.bo.send(Server.sightings.report(990, :crack, :critical, "By 1,010.", minutes_ago: 90))
  _ = report_leak(crew.bo, 1_010, :minor)
  officer.send(Server.follow_up.close(as_now(crew, 1), :false_alarm, ""))
  crew
}

// `skipped` is the column that has a date or a count.
test "each piece of text in a row finds that row, with or without its commas" {
  set_time_limit(2m)
  (address, skipped) = each(("/log", 1), ("/spots", 4), ("/people", 0))
  play(() => {
    tab = every_kind_of_row().officer.open_tab(address)
    rows = tab.texts(css("tbody tr"))
    expect rows.size >= 3
    for index, row in rows {
      tab.type("Search", "")
      cell: Text = "tbody tr:nth-child({index + 1}) td:not(:nth-child({skipped}))"
      pieces = tab.texts(css("{cell}:not(:has(*)), {cell} :is(.badge, :not(:has(*)))"))
      for piece in pieces.filter(it => it != "") {
        for typed in Set.of([piece, piece.replace(",", "")]) {
          expect (typed, found(tab, typed, "tr").has(row)) == (typed, true)
        }
      }
    }
  })
}
