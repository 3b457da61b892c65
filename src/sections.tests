import test_tabs { BrowserTab, css }
import server/scenarios
import ./account { signed_in }
import ./main { play }

with scenarios

fn enter_section(tab: BrowserTab, name: Str, from: Int, to: Int) {
  tab.type("Name", name)
  tab.type("Starts at", "{from}")
  tab.type("Ends at", "{to}")
  tab.click("Add section")
}

test "sections are listed in order along the dike, however they were entered" with test_tabs {
  play(() => {
    tab = signed_in("admin").open_tab("/setup")
    enter_section(tab, "Sluice", 1_000, 1_800)
    enter_section(tab, "Mill", 0, 1_000)
    expect tab.texts(css("main li strong")) == ["Mill", "Sluice"]
    expect tab.texts(css("main li small"))
      == ["0–1,000 m · 1,000 m long", "1,000–1,800 m · 800 m long"]
    expect tab.value("Starts at") == "1800" and tab.count(css("main li .badge")) == 0
  })
}

test "a section that overlaps another, has its name, or ends where it starts is refused"
    with test_tabs {
  play(() => {
    tab = signed_in("admin").open_tab("/setup")
    enter_section(tab, "Mill", 0, 1_000)
    enter_section(tab, "Sluice", 999, 1_800)
    expect tab.is_visible("That overlaps Mill, which is 0–1,000 m.")
    enter_section(tab, "Sluice", 1_800, 1_800)
    expect tab.is_visible("A section has to end after it starts.")
    enter_section(tab, "mill ", 1_000, 1_800)
    expect tab.is_visible("There's already a section called Mill.")
    expect tab.count(css("main li")) == 1
  })
}

test "an officer shortens a section, is shown the gap, and removes it" with test_tabs {
  play(() => {
    tab = signed_in("admin").open_tab("/setup")
    enter_section(tab, "Mill", 0, 1_000)
    enter_section(tab, "Sluice", 1_000, 1_800)
    tab.click("Edit Mill")
    tab.type("New end", "1001")
    tab.click("Save")
    expect tab.is_visible("That overlaps Sluice, which is 1,000–1,800 m.")
    tab.type("New end", "940")
    tab.click("Save")
    expect tab.texts(css("main li .badge")) == ["60 m gap before it"]

    tab.click("Remove Mill")
    tab.click("Remove")
    expect tab.texts(css("main li strong")) == ["Sluice"]
  })
}
