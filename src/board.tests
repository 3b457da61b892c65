// These read back what the first screen and a section's screen draw.
import calls { Seen }
import test_tabs { BrowserTab, css }
import server/scenarios { becomes_true, wait }
import ./account { signed_in }
import ./crew { Crew, gather_crew, report_leak }
import ./main { play }
import ./sections { Details, ListedSection }
import ./walks

with scenarios, test_tabs

// Ann holds Mill. Her walk of 0–200 has lapsed, and those of 400–700 and 600–800 count. Spot 1 is
// overdue, spot 2 is worsening, and spot 3 is neither.
fn busy_night() -> Crew {
  crew = gather_crew()
  crew.ann.send(Server.patrol.claim_section(crew.mill))
  crew.ann.send(Server.walks.record(crew.mill, 0, 200))
  _ = report_leak(crew.ann, 80, :minor)
  wait(250m)
  crew.ann.send(Server.walks.record(crew.mill, 400, 700))
  crew.ann.send(Server.walks.record(crew.mill, 600, 800))
  _ = (report_leak(crew.bo, 1_190, :minor), report_leak(crew.bo, 1_210, :serious))
  _ = report_leak(crew.bo, 1_400, :minor)
  crew
}

fn drawn_at(tab: BrowserTab, selector: Str) -> Text {
  tab.attribute(css(selector), "style") else ""
}

test "the figures count what's overdue, worsening, unseen and held" {
  play(() => {
    crew = busy_night()
    _ = (report_leak(crew.bo, 1_500, :minor), report_leak(crew.bo, 1_500, :critical))
    tab = crew.officer.open_tab("/")
    expect tab.texts(css(".stats dd")) == [
      "1", "of 4 open spots", "2", "1 spot is critical", "1,200 m", "400 m walked", "1 of 2",
      "1 free to claim",
    ]
    expect tab.texts(css(".section-row > div:first-child small"))
      == ["0–1,000 m · 600 m unseen", "1,000–1,600 m · 600 m unseen"]
    expect tab.count(css(".own-section")) == 0
    expect crew.ann.open_tab("/").texts(css(".own-section p"))
      == ["You're patrolling Mill. 600 m unseen."]

    crew.bo.send(Server.patrol.claim_section(crew.sluice))
    expect becomes_true(5s, () => tab.texts(css(".stats dd"))[6..] == ["2 of 2", "0 free to claim"])
  })
}

test "the strip hatches the unseen stretches, and pins each spot at its place" {
  play(() => {
    tab = busy_night().officer.open_tab("/")
    expect tab.count(css(".band .stretch")) == 6 and tab.count(css(".band .unseen")) == 4
    expect drawn_at(tab, ".band .unseen[aria-label='800–1,000 m unseen']")
      == "left: 50%; width: 12.5%;"
    expect drawn_at(tab, ".band [aria-label='600–800 m walked']") == "left: 37.5%; width: 12.5%;"
    expect drawn_at(tab, ".names [aria-label='Open Sluice']") == "left: 62.5%; width: 37.5%;"

    expect tab.texts(css(".pin")) == ["1", "2", "3"]
    expect tab.texts(css(".pin.overdue")) == ["1"] and tab.texts(css(".pin.worsening")) == ["2"]
    expect drawn_at(tab, ".stem.serious").starts_with("left: 75%")
    tab.click("Spot 2: Leak at 1,190–1,210 m, serious, worsening. Due in 1 h")
    expect tab.address() == "/spots/2"
  })
}

test "a section's screen has only its own spots and walks, on a strip of its own" {
  play(() => {
    crew = busy_night()
    tab = crew.bo.open_tab("/sections/{crew.mill}")
    expect tab.texts(css(".spots .row-title")) == ["Leak at 80 m"]
    expect tab.texts(css(".walks strong")) == ["600–800 m", "400–700 m"]
    expect tab.count(css(".walks button")) == 0 and not tab.is_visible("Record walk")
    expect tab.texts(css(".stretches small"))[..2]
      == ["Last walked 4 hours ago", "No walk in the last two days"]
    expect drawn_at(tab, ".stem").starts_with("left: 8%")

    tab.visit("/sections/{crew.sluice}")
    expect tab.texts(css(".pin")) == ["2", "3"] and tab.count(css(".walks li")) == 0
    expect drawn_at(tab, ".band .unseen") == "left: 0%; width: 100%;"
  })
}

test "the officer's strip follows the volunteers' walks" {
  play(() => {
    crew = gather_crew()
    tab = crew.officer.open_tab("/")
    crew.bo.send(Server.patrol.claim_section(crew.sluice))
    crew.bo.send(Server.walks.record(crew.sluice, 1_000, 1_599))
    expect becomes_true(5s, () => tab.is_visible("1,000–1,600 m · 1 m unseen"))
  })
}

test "a spot stays on the strip and in the list when its section is removed" {
  play(() => {
    crew = busy_night()
    details = Details { name: "Sluice", from: 1_000, to: 1_600 }
    crew.officer.send(Server.sections.remove(Seen.of(ListedSection { id: crew.sluice, details })))
    tab = crew.officer.open_tab("/")
    expect tab.attribute(css(".strip-row"), "aria-label") == "0–1,400 m"
    expect tab.texts(css(".spots small")) == ["Mill", "Outside any section", "Outside any section"]
  })
}

test "a long dike's strip has several rows, and each spot is in just one" {
  play(() => {
    officer = signed_in("admin")
    for km in 0..10 {
      _ = officer.send(Server.sections.add(Details {
        name: "Km {km}",
        from: km * 1_000,
        to: (km + 1) * 1_000,
      }))
    }

    _ = (report_leak(officer, 5_000, :minor), report_leak(officer, 4_000, :minor))
    tab = officer.open_tab("/")
    expect tab.texts(css("[aria-label='0–5,000 m'] .pin")) == ["2"]
    expect tab.texts(css("[aria-label='5,000–10,000 m'] .pin")) == ["1"]
    expect tab.count(css(".band .unseen")) == 10
  })
}

test "a new server leads its officer to the setup" {
  play(() => {
    tab = signed_in("admin").open_tab("/")
    tab.click("Enter its sections")
    expect tab.address() == "/setup"
  })
}

test "the tab's title counts the overdue rechecks, even while it's hidden" {
  play(() => {
    crew = gather_crew()
    _ = report_leak(crew.ann, 500, :critical)
    tab = crew.officer.open_tab("/")
    expect tab.title() == "The dike"
    tab.hide()
    wait(21m)
    expect tab.title() == "(1 overdue) The dike"
  })
}
