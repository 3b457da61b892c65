// README.md's example, press by press. Change the two together.
import test_tabs { css, open_tab }
import server/scenarios { wait }
import ./account { sign_in_by_form }
import ./forms { Entries, submit }
import ./main { play }

test "a first patrol goes as README.md shows" with scenarios, test_tabs {
  play(() => {
    tab = open_tab("/")
    sign_in_by_form(tab, "admin", "a-password")
    expect tab.is_visible("The dike has no sections yet.")

    tab.click("Setup")
    tab.type("Name", "Mill")
    tab.type("Starts at", "0")
    tab.type("Ends at", "1000")
    tab.click("Add section")
    expect tab.is_visible("0–1,000 m · 1,000 m long")

    tab.click("Dike")
    tab.click("Claim Mill")
    expect tab.texts(css(".own-section p")) == ["You're patrolling Mill. 1,000 m unseen."]

    tab.click("Record a walk in Mill")
    submit(tab, :walk, Entries { from: 0, to: 400 })
    expect tab.is_visible("Your walk is recorded.")
    expect tab.texts(css(".stats dd")) == ["400 m", "600 m", "1,000 m"]

    tab.click("Report")
    submit(tab, :report, Entries { position: 350, kind: :leak, severity: :serious })
    expect tab.is_visible("Your report opened spot 1.")
    expect tab.is_visible("Spot 1: Leak at 350 m") and tab.is_visible("Due in 1 h")

    submit(tab, :recheck, Entries { severity: :minor })
    expect tab.is_visible("Your recheck is recorded.") and tab.is_visible("Due in 4 h")

    tab.click("Close spot")
    wait(1s)
    tab.click("Close it")
    expect tab.is_visible("Closed: fixed")

    tab.click("Dike")
    expect tab.is_visible("No trouble is open.")
    expect tab.texts(css(".own-section p")) == ["You're patrolling Mill. 600 m unseen."]
    tab.click("Log")
    expect tab.count(css(".happening")) == 6
  })
}
