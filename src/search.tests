// The searches in the log, under Spots and under People.
import calls { Edit }
import test_tabs { BrowserTab, css }
import server/scenarios
import ./crew { Crew, gather_crew, report_leak }
import ./main { play }
import ./own_time
import ./people

with scenarios, test_tabs

fn two_spots() -> Crew {
  crew = gather_crew()
  _ = report_leak(crew.ann, 1_200, :minor)
  _ = (report_leak(crew.bo, 500, :serious), report_leak(crew.bo, 500, :critical))
  _ = crew.officer.send(Server.own_time.update(2, Edit.of(none, some(15))))
  crew.officer.send(Server.people.invite("Cy", "cy@example.com", :volunteer))
  crew
}

// What `part` says in each row that's found.
fn found(tab: BrowserTab, typed: Str, part: Str) -> List<Text> {
  tab.type("Search", typed)
  tab.texts(css("tbody {part}"))
}

const what = ".happening span:not(.badge)"

test "the log finds just one spot's entries by its number, and a position with or without a comma" {
  play(() => {
    crew = two_spots()
    for nth in 3..=12 { _ = report_leak(crew.bo, nth * 60 + 400, :minor) }
    tab = crew.ann.open_tab("/log")
    for typed in ["Spot 2", "spot 2", " SPOT  2 "] {
      expect found(tab, typed, what) == [
        "Set its own recheck time to 15 min",
        "Reported a leak at 500 m",
        "Reported a leak at 500 m",
      ]
    }

    for typed in ["Spot 1", "1200", "1,200"] {
      expect found(tab, typed, what) == ["Reported a leak at 1,200 m"]
    }

    expect found(tab, "Spot 12", what) == ["Reported a leak at 1,120 m"]
    expect found(tab, "Spot 13", what).is_empty() and tab.screen().contains("No results")
    expect found(tab, "Spot 2 critical", what) == ["Reported a leak at 500 m"]
    expect found(tab, "", what).size == 19
  })
}

test "spots are found by their badges and positions, and people by theirs" {
  play(() => {
    crew = two_spots()
    tab = crew.officer.open_tab("/spots")
    for (typed, number) in [("worsening", "2"), ("Every 15", "2"), ("1200", "1"), ("1,200", "1")] {
      expect found(tab, typed, ".spot-number") == [number]
    }

    tab.click("People")
    expect found(tab, "invited", "td:first-child") == ["Cy"]
  })
}
