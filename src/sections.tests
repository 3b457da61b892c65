import test_tabs { BrowserTab, css }
import server/scenarios
import ./account { signed_in }
import ./main { play }

with scenarios

fn enter_section(tab: BrowserTab, name: Str, from: Int, to: Int) {
  tab.type("Name", name)
  tab.type("Starts at (m)", "{from}")
  tab.type("Ends at (m)", "{to}")
  tab.click("Add section")
}

test "sections are listed in order along the dike, however they were entered" with test_tabs {
  play(() => {
    tab = signed_in("admin").open_tab("/")
    enter_section(tab, "Sluice", 1_000, 1_800)
    enter_section(tab, "Mill", 0, 1_000)
    expect tab.texts(css("main li")) == ["Mill: 0–1000", "Sluice: 1000–1800"]
  })
}

test "a section that overlaps another, or ends before it starts, is refused" with test_tabs {
  play(() => {
    tab = signed_in("admin").open_tab("/")
    enter_section(tab, "Mill", 0, 1_000)
    enter_section(tab, "Sluice", 999, 1_800)
    expect tab.is_visible("That overlaps Mill, which is 0–1,000 m.")
    enter_section(tab, "Sluice", 1_800, 1_800)
    expect tab.is_visible("A section has to end after it starts.")
    expect tab.count(css("main li")) == 1
  })
}
