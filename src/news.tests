// News stops a recheck, a closing or a reopening once, whatever else its sender's page was doing.
// All the scenes about that are here.
import tasks
import test_tabs { BrowserTab, css }
import server/scenarios { wait }
import ../share/plan { Plan, Rechecks }
import ../share/trouble { Severity }
import ./account { end_session, sign_in_by_form, signed_in }
import ./crew { Crew, adding_photo, as_now, clock_time, gather_crew, report_leak }
import ./follow_up
import ./forms { Absence, Entries, be_away, fill_in }
import ./main { play }
import ./planning
import ./sightings
import ./spot_board

with scenarios, test_tabs

pub const refusal =
  "There's news of this spot since you opened it. Read its history, and try again."

pub type News = nothing | photo | report(Severity) | recheck(Severity)

// Bo adds it to spot 1.
pub fn bring_news(crew: Crew, news: News) {
  match news {
    :nothing => {}
    :photo => crew.bo.send(adding_photo(1))
    :report(severity) => _ = report_leak(crew.bo, 510, severity)
    :recheck(severity) => _ = crew.recheck(crew.bo, severity)
  }
}

// The severity of each recheck that Ann has had saved.
fn rechecks_by_ann(crew: Crew) -> List<Severity> {
  history = crew.officer.send(Server.spot_board.one(1)).history
  history.filter(line => line.author == "ann").filter_map(line => line.severity)
}

type Decision = easing | closing

fn begin(tab: BrowserTab, decision: Decision) {
  tab.click(if decision is :easing { "Minor" } else { "Close spot" })
}

fn press(tab: BrowserTab, decision: Decision) {
  wait(1s)
  tab.click(if decision is :easing { "Record recheck" } else { "Close it" })
}

fn Crew.has_taken(self, decision: Decision) -> Bool {
  @spots().map(it => it.severity) == if decision is :easing { [:minor] } else { [] }
}

// ## What the server refuses

test "a screen that's behind can't ease or close a spot, but can still say that it's worse" {
  play(() => {
    crew = gather_crew()
    _ = report_leak(crew.ann, 500, :minor)
    behind = as_now(crew, 1)
    _ = report_leak(crew.bo, 500, :serious)
    easing = Server.follow_up.recheck(behind, each(:minor, :serious), "")
    expect crew.ann.send(easing) fails e and e.message == refusal
    hurried = Server.follow_up.recheck_at_once(behind.value, each(:minor, :serious), "")
    expect crew.ann.send(hurried) fails e and e.message == refusal
    expect crew.officer.send(Server.follow_up.close(behind, :fixed, "")) fails e
      and e.message == refusal
    _ = crew.ann.send(Server.follow_up.recheck(behind, :critical, ""))
    expect crew.spots().map(it => it.severity) == [:critical]
  })
}

test "one's own entries aren't news, but don't hide someone else's, before or after them" (
  are_own: List<Bool>,
) {
  play(() => {
    crew = gather_crew()
    _ = report_leak(crew.bo, 500, :serious)
    behind = as_now(crew, 1)
    for is_own in are_own {
      _ = report_leak(if is_own { crew.ann } else { crew.bo }, 500, :minor)
    }

    status = crew.ann.post_call(Server.follow_up.recheck(behind, :minor, "")).status()
    expect status == if are_own.has(false) { 400 } else { 200 }
  })
}

test "one's own entry does stop a reopening" {
  play(() => {
    crew = gather_crew()
    _ = report_leak(crew.ann, 500, :serious)
    crew.close_spot()
    behind = as_now(crew, 1)
    crew.officer.send(adding_photo(1))
    expect crew.officer.send(Server.follow_up.reopen(behind)) fails e and e.message == refusal
  })
}

test "a critical report is never lost to a recheck, a closing or a new plan at the same moment" {
  play(() => {
    crew = gather_crew()
    officer = crew.officer
    _ = report_leak(officer, 500, :serious)
    seen = as_now(crew, 1)
    shorter = calls.Edit.of(Plan {}, Plan { rechecks: Rechecks { critical: 5 } })
    racing = [
      crew.ann.new_call(Server.sightings.report(510, :leak, :critical, "")),
      officer.new_call(Server.planning.update(shorter)),
      crew.bo.new_call(Server.follow_up.recheck(seen, :minor, "")),
      officer.new_call(Server.follow_up.close(seen, :fixed, "")),
    ]

    statuses =
      simulate(only: [], () => tasks.map_index(racing.size, i => racing[i].send().status()))
    expect statuses[..2] == [200, 200] and statuses.all(status => status < 500)

    // The closing only works if it beats the recheck, which is then filed as a report.
    history = officer.send(Server.spot_board.one(1)).history
    if statuses[3] == 200 { expect statuses[2] == 200 and history.size == 2 }

    [open] = officer.send(Server.spot_board.all()).filter(it => it.outcome is none)
      else panic("one open spot")
    expect (open.severity, open.minutes_left) == (:critical, 5)
    expect open.number == if statuses[3] == 200 { 2 } else { 1 }
    expect open.sightings == if statuses[3] != 200 and statuses[2] == 200 { 3 } else { 2 }
  })
}

// ## On a screen that stays open

test "news stops a recheck once, unless that finds the spot worse" {
  set_time_limit(2m)
  news = each(News.nothing, :photo, :report(:minor), :report(:critical), :recheck(:minor))
  found = each(Severity.minor, :serious, :critical)
  play(() => {
    crew = gather_crew()
    _ = report_leak(crew.bo, 500, :serious)
    tab = crew.ann.open_tab("/spots/1")
    tab.click(found.label)
    bring_news(crew, news)
    wait(5s)
    is_bad_news = found.is_worse_than(crew.spots()[0].severity)

    tab.click("Record recheck")
    if news is not :nothing and not is_bad_news {
      expect rechecks_by_ann(crew).is_empty()
      wait(1s)
      tab.click("Record recheck")
    }

    expect rechecks_by_ann(crew) == [found]
  })
}

test "a critical recheck is saved at the first press, though a photo has just come in" {
  play(() => {
    crew = gather_crew()
    _ = report_leak(crew.bo, 500, :minor)
    tab = crew.ann.open_tab("/spots/1")
    tab.click("Critical")
    crew.bo.send(adding_photo(1))
    wait(5s)
    tab.click("Record recheck")
    expect crew.spots().map(it => it.severity) == [:critical]
  })
}

test "a new time stops someone else's half-filled recheck once, but not the officer's own" {
  play(() => {
    crew = gather_crew()
    _ = report_leak(crew.ann, 500, :serious)
    (officer, ann) = (crew.officer.open_tab("/spots/1"), crew.ann.open_tab("/spots/1"))
    for tab in [copy officer, copy ann] { tab.click("Minor") }
    wait(10m)
    officer.type("Recheck every", "30")
    officer.click("Save time")
    wait(5s)
    if each(true, false) {
      officer.click("Record recheck")
    } else {
      ann.click("Record recheck")
      expect crew.ratings() == ["1: serious, due 09:30"]
      wait(1s)
      ann.click("Record recheck")
    }

    expect crew.ratings() == ["1: minor, due 09:40"]
  })
}

test "an officer who is closing a spot is stopped if a report comes in meanwhile" {
  play(() => {
    crew = gather_crew()
    _ = report_leak(crew.bo, 500, :minor)
    office = crew.officer.open_tab("/spots/1")
    office.click("Close spot")
    _ = report_leak(crew.ann, 505, :critical)
    wait(5s)
    office.click("Close it")
    expect crew.spots().size == 1 and office.has_text(css("dialog"), "is rated critical")
    office.click("Close it")
    expect crew.spots().is_empty()
  })
}

test "news that comes after a refusal stops the next press too" {
  decision = each(Decision.easing, :closing)
  play(() => {
    crew = gather_crew()
    _ = report_leak(crew.ann, 500, :serious)
    tab = crew.officer.open_tab("/spots/1")
    begin(tab, decision)
    for severity in [Severity.minor, :critical] {
      _ = report_leak(crew.bo, 500, severity)
      press(tab, decision)
      expect tab.is_visible(refusal) and not crew.has_taken(decision)
    }

    press(tab, decision)
    expect crew.has_taken(decision)
  })
}

test "a reopening is stopped once by a photo that's saved while it's on its way" {
  play(() => {
    crew = gather_crew()
    _ = report_leak(crew.ann, 500, :serious)
    crew.close_spot()
    tab = crew.officer.open_tab("/spots/1")
    tab.set_network(:late_request(1s))
    tab.click("Reopen")
    bring_news(crew, :photo)
    wait(5s)
    expect tab.is_visible(refusal) and crew.spots().is_empty()
    tab.click("Reopen")
    expect crew.ratings() == ["1: serious, due 10:00"]
  })
}

// ## After a reload, Back or a link

test "a finding outlasts an absence just if there's no news, and its note is never lost" {
  set_time_limit(2m)
  news = each(News.nothing, :photo, :report(:critical), :recheck(:serious))
  absence = each(Absence.reload, :back, :link("Leak at 500–510 m"))
  play(() => {
    crew = gather_crew()
    _ = (report_leak(crew.bo, 500, :serious), report_leak(crew.bo, 510, :serious))
    tab = crew.ann.open_tab("/spots/1")
    fill_in(tab, :recheck, Entries { severity: :minor, note: "Nearly dry." })
    be_away(tab, absence, meanwhile: () => {
      bring_news(crew, news)
      wait(5s)
    })

    expect tab.screen().contains("Nearly dry.")

    tab.click("Record recheck")
    if news is not :nothing {
      expect rechecks_by_ann(crew).is_empty()
      wait(1s)
      tab.click("Minor")
      tab.click("Record recheck")
    }

    expect rechecks_by_ann(crew) == [:minor]
  })
}

test "a reload doesn't let a finding from before a critical report ease the spot" {
  play(() => {
    crew = gather_crew()
    _ = report_leak(crew.bo, 500, :minor)
    tab = crew.ann.open_tab("/spots/1")
    tab.click("Minor")
    _ = report_leak(crew.bo, 510, :critical)
    tab.reload()
    tab.click("Record recheck")
    expect crew.spots().map(it => (it.severity, it.minutes_left)) == [(:critical, 20)]
  })
}

// ## During a save or a sign-in

test "a critical report that comes during the officer's own save stops their next press" {
  set_time_limit(2m)
  (decision, has_news) = (each(Decision.easing, :closing), each(true, false))
  play(() => {
    crew = gather_crew()
    _ = report_leak(crew.ann, 500, :serious)
    tab = crew.officer.open_tab("/spots/1")
    tab.click("Minor")
    wait(1m)
    tab.type("Recheck every", "30")
    tab.set_network(each(:late_request(5s), :lost_reply(1)))
    tab.click("Save time")
    if decision is :closing { begin(tab, decision) }
    if has_news { _ = report_leak(crew.bo, 500, :critical) }
    wait(30s)

    press(tab, decision)
    if has_news {
      expect crew.ratings() == ["1: critical, worsening, due 09:21"]
      press(tab, decision)
    }

    expect crew.has_taken(decision)
  })
}

test "a press that waits behind one's own save is stopped just by someone else's news" {
  (decision, has_news) = (each(Decision.easing, :closing), each(true, false))
  play(() => {
    crew = gather_crew()
    _ = report_leak(crew.ann, 500, :serious)
    tab = crew.officer.open_tab("/spots/1")
    tab.type("Recheck every", "30")
    tab.set_network(:lost_request(2))
    tab.click("Save time")
    begin(tab, decision)
    press(tab, decision)
    if has_news { _ = report_leak(crew.bo, 500, :critical) }
    wait(30s)
    if has_news {
      expect crew.ratings() == ["1: critical, worsening, due 09:20"]
      press(tab, decision)
    }

    expect crew.has_taken(decision)
  })
}

test "a critical report that comes while someone has to sign in again stops their next press" {
  set_time_limit(2m)
  (name, decision) = each(("ann", Decision.easing), ("admin", :closing))
  has_news = each(true, false)
  play(() => {
    crew = gather_crew()
    _ = report_leak(crew.bo, 500, :serious)
    tab = signed_in(name).open_tab("/spots/1")
    begin(tab, decision)
    wait(1m)
    end_session(name)
    wait(1m)
    expect tab.is_visible("Your session has ended.")
    if has_news { _ = report_leak(crew.bo, 500, :critical) }
    sign_in_by_form(tab, name, "a-password")

    press(tab, decision)
    if has_news {
      expect crew.ratings() == ["1: critical, worsening, due 09:22"]
      press(tab, decision)
    }

    expect crew.has_taken(decision)
  })
}

// ## Whatever happens meanwhile

type Trouble = no_trouble | slow_request | slow_reply | lost_reply | outage | hidden | signed_out
type OwnSave = no_save | own_time | on_another_device

// None of these eases the spot, which would look as if the officer's press had been taken.
table FromBo | news: News {
  no_news    | :nothing
  photo      | :photo
  report     | :report(:critical)
  recheck    | :recheck(:serious)
}

type Spells = List<(Trouble, OwnSave, FromBo)> where 1 <= it.size <= 3

// The officer's page has this trouble, while they save something and Bo brings news.
fn pass_spell(crew: Crew, tab: BrowserTab, trouble: Trouble, own: OwnSave, news: News) {
  match trouble {
    :no_trouble | :hidden => {}
    :slow_request => tab.set_network(:late_request(5s), optional: true)
    :slow_reply => tab.set_network(:late_reply(5s), optional: true)
    :lost_reply => tab.set_network(:lost_reply(1), optional: true)
    :outage => tab.set_network(:offline)
    :signed_out => {
      end_session("admin")
      wait(1m)
    }
  }

  if own is :on_another_device { _ = report_leak(signed_in("admin"), 500, :serious) }
  if own is :own_time and trouble is not :signed_out and not tab.is_visible("Close it") {
    tab.type("Recheck every", if tab.value("Recheck every") == "30" { "40" } else { "30" })
    tab.click("Save time")
  }

  if trouble is :hidden { tab.hide() }
  bring_news(crew, news)
  wait(3s)
  tab.set_network(:ok)
  if trouble is :hidden { tab.show() }
  if trouble is :signed_out { sign_in_by_form(tab, "admin", "a-password") }
  wait(20s)
}

test "a first press is refused just if someone else has added to the spot, and a second never is" (
  decision: Decision,
  spells: Spells,
) {
  set_time_limit(2m)
  play(() => {
    crew = gather_crew()
    _ = report_leak(crew.ann, 500, :serious)
    tab = crew.officer.open_tab("/spots/1")
    begin(tab, decision)
    for (trouble, own, from_bo) in spells { pass_spell(crew, tab, trouble, own, from_bo.news) }

    press(tab, decision)
    if spells.any(((_, _, from_bo)) => from_bo is not :no_news) {
      expect not crew.has_taken(decision)
      press(tab, decision)
    }

    expect crew.has_taken(decision)
  })
}
