// News stops a recheck or a closing once, whatever else its sender's page was doing when it came.
import test_tabs { BrowserTab, css }
import server/scenarios { wait }
import ../share/trouble { Severity }
import ./account { end_session, sign_in_by_form, signed_in }
import ./crew { Crew, adding_photo, clock_time, gather_crew, report_leak }
import ./follow_up
import ./main { play }
import ./spot_board

with scenarios, test_tabs

const refusal = "There's news of this spot since you opened it. Read its history, and try again."

type Decision = easing | closing

fn begin(tab: BrowserTab, decision: Decision) {
  tab.click(if decision is :easing { "Minor" } else { "Close spot" })
}

fn press(tab: BrowserTab, decision: Decision) {
  wait(1s)
  tab.click(if decision is :easing { "Record recheck" } else { "Close it" })
}

fn Crew.has_taken(self, decision: Decision) -> Bool {
  @spots().map(it => it.severity) == if decision is :easing { [:minor] } else { [] }
}

test "a critical report that comes during the officer's own save stops their next press" {
  set_time_limit(2m)
  (decision, has_news) = (each(Decision.easing, :closing), each(true, false))
  play(() => {
    crew = gather_crew()
    _ = report_leak(crew.ann, 500, :serious)
    tab = crew.officer.open_tab("/spots/1")
    tab.click("Minor")
    wait(1m)
    tab.type("Recheck every", "30")
    tab.set_network(each(:late_request(5s), :lost_reply(1)))
    tab.click("Save time")
    if decision is :closing { begin(tab, decision) }
    if has_news { _ = report_leak(crew.bo, 500, :critical) }
    wait(30s)

    press(tab, decision)
    if has_news {
      expect crew.ratings() == ["1: critical, worsening, due 09:21"]
      press(tab, decision)
    }

    expect crew.has_taken(decision)
  })
}

test "a press that waits behind one's own save is stopped just by someone else's news" {
  (decision, has_news) = (each(Decision.easing, :closing), each(true, false))
  play(() => {
    crew = gather_crew()
    _ = report_leak(crew.ann, 500, :serious)
    tab = crew.officer.open_tab("/spots/1")
    tab.type("Recheck every", "30")
    tab.set_network(:lost_request(2))
    tab.click("Save time")
    begin(tab, decision)
    press(tab, decision)
    if has_news { _ = report_leak(crew.bo, 500, :critical) }
    wait(30s)
    if has_news {
      expect crew.ratings() == ["1: critical, worsening, due 09:20"]
      press(tab, decision)
    }

    expect crew.has_taken(decision)
  })
}

test "news that comes after a refusal stops the next press too" {
  decision = each(Decision.easing, :closing)
  play(() => {
    crew = gather_crew()
    _ = report_leak(crew.ann, 500, :serious)
    tab = crew.officer.open_tab("/spots/1")
    begin(tab, decision)
    for severity in [Severity.minor, :critical] {
      _ = report_leak(crew.bo, 500, severity)
      press(tab, decision)
      expect tab.is_visible(refusal) and not crew.has_taken(decision)
    }

    press(tab, decision)
    expect crew.has_taken(decision)
  })
}

test "a critical report that comes while someone has to sign in again stops their next press" {
  set_time_limit(2m)
  (name, decision) = each(("ann", Decision.easing), ("admin", :closing))
  has_news = each(true, false)
  play(() => {
    crew = gather_crew()
    _ = report_leak(crew.bo, 500, :serious)
    tab = signed_in(name).open_tab("/spots/1")
    begin(tab, decision)
    wait(1m)
    end_session(name)
    wait(1m)
    expect tab.is_visible("Your session has ended.")
    if has_news { _ = report_leak(crew.bo, 500, :critical) }
    sign_in_by_form(tab, name, "a-password")

    press(tab, decision)
    if has_news {
      expect crew.ratings() == ["1: critical, worsening, due 09:22"]
      press(tab, decision)
    }

    expect crew.has_taken(decision)
  })
}

// ## Whatever happens meanwhile

type Trouble = no_trouble | slow_request | slow_reply | lost_reply | outage | hidden | signed_out
type OwnSave = no_save | own_time | on_another_device
type News = no_news | photo | report | recheck
type Spells = List<(Trouble, OwnSave, News)> where 1 <= it.size <= 3

// The officer's page has this trouble, while they save something and Bo brings news.
fn pass_spell(crew: Crew, tab: BrowserTab, trouble: Trouble, own: OwnSave, news: News) {
  match trouble {
    :no_trouble | :hidden => {}
    :slow_request => tab.set_network(:late_request(5s), optional: true)
    :slow_reply => tab.set_network(:late_reply(5s), optional: true)
    :lost_reply => tab.set_network(:lost_reply(1), optional: true)
    :outage => tab.set_network(:offline)
    :signed_out => {
      end_session("admin")
      wait(1m)
    }
  }

  if own is :on_another_device { _ = report_leak(signed_in("admin"), 500, :serious) }
  if own is :own_time and trouble is not :signed_out and not tab.is_visible("Close it") {
    tab.type("Recheck every", if tab.value("Recheck every") == "30" { "40" } else { "30" })
    tab.click("Save time")
  }

  if trouble is :hidden { tab.hide() }
  match news {
    :no_news => {}
    :photo => crew.bo.send(adding_photo(1))
    :report => _ = report_leak(crew.bo, 500, :critical)
    :recheck => _ = crew.bo.send(
      Server.follow_up.recheck_at_once(crew.bo.send(Server.spot_board.one(1)).seen, :serious, "")
    )
  }

  wait(3s)
  tab.set_network(:ok)
  if trouble is :hidden { tab.show() }
  if trouble is :signed_out { sign_in_by_form(tab, "admin", "a-password") }
  wait(20s)
}

test "a first press is refused just if someone else has added to the spot, and a second never is" (
  decision: Decision,
  spells: Spells,
) {
  set_time_limit(2m)
  play(() => {
    crew = gather_crew()
    _ = report_leak(crew.ann, 500, :serious)
    tab = crew.officer.open_tab("/spots/1")
    begin(tab, decision)
    for (trouble, own, news) in spells { pass_spell(crew, tab, trouble, own, news) }

    press(tab, decision)
    if spells.any(((_, _, news)) => news is not :no_news) {
      expect not crew.has_taken(decision)
      press(tab, decision)
    }

    expect crew.has_taken(decision)
  })
}
