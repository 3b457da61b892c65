// News stops a recheck or a closing once, whatever else its sender's page was doing when it came.
import test_tabs { BrowserTab, css }
import server/scenarios { wait }
import ./account { sign_in_by_form, signed_in }
import ./board
import ./crew { Crew, clock_time, gather_crew, report_leak }
import ./main { play }

with scenarios, test_tabs

type Decision = easing | closing

fn begin(tab: BrowserTab, decision: Decision) {
  tab.click(if decision is :easing { "Minor" } else { "Close spot" })
}

fn press(tab: BrowserTab, decision: Decision) {
  wait(1s)
  tab.click(if decision is :easing { "Record recheck" } else { "Close it" })
}

// As in "critical, worsening, due 09:21".
fn Crew.rating(self) -> Text {
  [open] = @bo.send(Server.board.dike()).spots else return "closed"
  mark = if open.is_worsening { ", worsening" } else { "" }
  "{open.severity.name}{mark}, due {clock_time(open.due)}"
}

fn Crew.has_taken(self, decision: Decision) -> Bool {
  @rating().starts_with(if decision is :easing { "minor" } else { "closed" })
}

test "a critical report that comes during the officer's own save stops their next press" {
  set_time_limit(2m)
  (decision, has_news) = (each(Decision.easing, :closing), each(true, false))
  play(() => {
    crew = gather_crew()
    _ = report_leak(crew.ann, 500, :serious)
    tab = crew.officer.open_tab("/spots/1")
    tab.click("Minor")
    wait(1m)
    tab.type("Recheck every", "30")
    tab.set_network(each(:late_request(5s), :lost_reply(1)))
    tab.click("Save time")
    if decision is :closing { begin(tab, decision) }
    if has_news { _ = report_leak(crew.bo, 500, :critical) }
    wait(30s)

    press(tab, decision)
    if has_news {
      expect crew.rating() == "critical, worsening, due 09:21"
      press(tab, decision)
    }

    expect crew.has_taken(decision)
  })
}

// They change their password on another device.
pub fn end_session(name: Str) {
  signed_in(name).send(Server.account.change_password("a-password", "another-password"))
}

test "a critical report that comes while someone has to sign in again stops their next press" {
  set_time_limit(2m)
  (name, decision) = each(("ann", Decision.easing), ("admin", :closing))
  has_news = each(true, false)
  play(() => {
    crew = gather_crew()
    _ = report_leak(crew.bo, 500, :serious)
    tab = signed_in(name).open_tab("/spots/1")
    begin(tab, decision)
    wait(1m)
    end_session(name)
    wait(1m)
    expect tab.is_visible("Your session has ended.")
    if has_news { _ = report_leak(crew.bo, 500, :critical) }
    sign_in_by_form(tab, name, "another-password")

    press(tab, decision)
    if has_news {
      expect crew.rating() == "critical, worsening, due 09:22"
      press(tab, decision)
    }

    expect crew.has_taken(decision)
  })
}
