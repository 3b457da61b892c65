// A walk, a report or a recheck that's filled in after the signal has gone.
import test_server
import test_tabs { BrowserTab, css }
import server/scenarios { becomes_true, wait }
import ../share/plan { Plan }
import ../share/trouble { Severity }
import ./crew { Crew, clock_time, gather_crew, log_size, logged, report_leak }
import ./forms { Entries, Form, Sender, fill_in, is_counting, open_form, press_offline }
import ./logbook
import ./main { play }

with scenarios, test_tabs

// The signal goes five minutes from now, and this returns five minutes after that.
fn walk_out_of_range(tab: BrowserTab) {
  wait(5m)
  tab.set_network(:offline)
  wait(5m)
}

fn says_nothing_of_loading(tab: BrowserTab) -> Bool {
  tab.browser_messages().is_empty() and not tab.screen().lower_ascii().contains("load")
}

test "a recheck that's chosen with no signal counts up from its first press" {
  set_time_limit(2m)
  (reported, outage, finding, saved, rating) = each(
    (Severity.critical, 60, "no worse", "10:10", "1: critical, due 09:30"),
    (:serious, 30, "worse", "09:40", "1: critical, worsening, due 09:30"),
  )

  play(() => {
    crew = gather_crew()
    _ = report_leak(crew.bo, 500, reported)
    (tab, size) = (crew.ann.open_tab("/spots/1"), log_size(crew.officer))
    walk_out_of_range(tab)
    tab.click("Critical")
    press_offline(tab, :recheck, 1m * outage)
    expect says_nothing_of_loading(tab)
    expect tab.value("Minutes ago") == "{outage}" and is_counting(tab)
    tab.click("Record recheck")
    expect logged(crew.officer, since: size)
      == ["trouble, ann: Rechecked it, and found it {finding} (seen 09:10, saved {saved})"]
    expect crew.ratings() == [rating] and crew.spots()[0].is_overdue
  })
}

test "a report that's entered with no signal counts up from its first press" {
  set_time_limit(2m)
  (severity, due) = each((Severity.critical, "09:30"), (:minor, "13:10"))
  play(() => {
    crew = gather_crew()
    (tab, size) = (crew.bo.open_tab("/report"), log_size(crew.officer))
    walk_out_of_range(tab)
    fill_in(tab, :report, Entries { position: 1_200, severity })
    press_offline(tab, :report, 30m)
    expect says_nothing_of_loading(tab)
    expect tab.value("Minutes ago") == "30"
    tab.click("Send report")
    expect tab.texts(css("h1")) == ["Spot 1: Leak at 1,200 m"]
    expect logged(crew.officer, since: size)
      == ["trouble, bo: Reported a leak at 1,200 m (seen 09:10, saved 09:40)"]
    expect crew.ratings() == ["1: {severity.name}, due {due}"]
  })
}

test "an officer's report for Bo that's corrected with no signal is still for Bo" {
  set_time_limit(2m)
  play(() => {
    crew = gather_crew()
    (tab, size) = (crew.officer.open_tab("/report"), log_size(crew.officer))
    fill_in(tab, :report, Entries { position: 1_200, severity: :serious, radioed_in_by: "bo" })
    wait(5m)
    tab.set_network(:offline)
    tab.type("Position on the dike", "1210")
    tab.type("Minutes ago", "5")
    press_offline(tab, :report, 20m)
    expect says_nothing_of_loading(tab)
    expect tab.value("Minutes ago") == "25"
    tab.click("Send report")
    expect tab.texts(css("h1")) == ["Spot 1: Leak at 1,210 m"]
    expect logged(crew.officer, since: size)
      == ["trouble, Duty officer for bo: Reported a leak at 1,210 m (seen 09:00, saved 09:25)"]
    expect crew.ratings() == ["1: serious, due 10:00"]
  })
}

test "a position that's changed with no signal isn't said to join the spot that the last one would" {
  set_time_limit(2m)
  play(() => {
    crew = gather_crew()
    _ = report_leak(crew.ann, 500, :minor)
    tab = crew.bo.open_tab("/report")
    tab.type("Position on the dike", "510")
    expect tab.texts(css(".join-notice a")) == ["spot 1: Leak at 500 m"]
    tab.set_network(:offline)
    tab.type("Position on the dike", "1200")
    expect tab.count(css(".join-notice")) == 0
    wait(10m)
    fill_in(tab, :report, Entries { position: 505, severity: :serious })
    press_offline(tab, :report, 20m)
    expect says_nothing_of_loading(tab)
    tab.click("Send report")
    expect tab.texts(css("h1")) == ["Spot 1: Leak at 500–505 m"]
    expect crew.ratings() == ["1: serious, worsening, due 10:10"]
  })
}

// The links in the warning that comes with Critical, as in "Call 112: tel:112".
fn call_links(tab: BrowserTab) -> List<Text> {
  expect tab.has_text(css("form .alert.danger"), "tell the duty officer yourself")
  tab.texts(css("form .alert.danger a")).map(it => "{it}: {tab.attribute(it, "href") else ""}")
}

test "choosing Critical with no signal shows the duty phone that the plan last had, if any" {
  address = each("/report", "/spots/1")
  (first, last, link) = each(
    ("0123 456", "0123 456", "Call 0123 456: tel:0123%20456"),
    ("0123 456", "0999 111", "Call 0999 111: tel:0999%20111"),
    ("", "", ""),
  )
  play(() => {
    crew = gather_crew()
    crew.set_plan(Plan { duty_phone: first })
    _ = report_leak(crew.bo, 500, :serious)
    tab = crew.ann.open_tab(address)
    crew.set_plan(Plan { duty_phone: last })
    wait(2s)
    tab.set_network(:offline)
    wait(1m)
    tab.click("Critical")
    expect call_links(tab).join(", ") == link and says_nothing_of_loading(tab)
  })
}

test "a form that's in the background while the duty phone changes has the new one" {
  address = each("/report", "/spots/1")
  first = each("", "111")
  play(() => {
    crew = gather_crew()
    crew.set_plan(Plan { duty_phone: first })
    _ = report_leak(crew.bo, 500, :serious)
    tab = crew.ann.open_tab(address)
    tab.hide()
    wait(5m)
    crew.set_plan(Plan { duty_phone: "222" })
    wait(31s)
    tab.set_network(:offline)
    wait(5m)
    tab.show()
    tab.click("Critical")
    expect call_links(tab) == ["Call 222: tel:222"]
  })
}

// ## Whenever the signal goes

type Position = Int where 490 <= it <= 590  // Some of these would join spot 1.
type Minutes = Int where 0 <= it <= 9

// Minutes of none leave that field blank.
data Drawn { position: Position, severity: Severity, minutes: Minutes? }

fn Drawn.entries(self, sender: Sender) -> Entries {
  Entries {
    to: @position,
    position: @position,
    severity: @severity,
    minutes_ago: @minutes.map(it => "{it}") else "",
    radioed_in_by: if sender is :officer_for_bo { some("bo") } else { none },
  }
}

// `earlier` is entered while there's a signal, and `later` once it has gone. A phone that thinks it
// has a signal may still get nothing through.
test "whenever the signal goes, a press counts up, and is then saved once as it was entered" (
  earlier: Drawn?,
  later: Drawn,
  form: Form,
  sender: Sender,
  knows_it_has_gone: Bool,
  pauses: Bool,
) {
  set_time_limit(2m)
  play(() => {
    crew = gather_crew()
    tab = open_form(crew, form, sender: sender)
    if earlier is some(drawn) { fill_in(tab, form, drawn.entries(sender)) }
    if knows_it_has_gone {
      tab.set_network(:offline)
    } else {
      tab.set_network(:lost_request(test_server.every_time), only: "/_calls/")
    }

    fill_in(tab, form, later.entries(sender))
    if pauses { wait(1m) }
    seen = Clock.now() - 1m * (later.minutes else 0)
    tab.click(form.button)
    wait(2m)
    tab.set_network(:ok)
    wait(20s)
    expect says_nothing_of_loading(tab) and is_counting(tab)
    tab.click(form.button)

    [line, _] = crew.bo.send(Server.logbook.latest()).lines.filter(it => it.seen_at is not none)
      else panic("one entry since Bo's report")
    expect line.seen_at is some(at) and seen <= at < seen + 1m
    expect line.acted_for == if sender is :officer_for_bo { some("bo") } else { none }
    expect line.severity == if form is :walk { none } else { some(later.severity) }
    expect form is :recheck or line.text.contains("{later.position} m")
  })
}

// One file's queries are slow to answer, and the signal goes the moment that the form is showing.
// It's compared with the same form in a tab that keeps its signal.
test "once a form is showing, it offers all that it would with a signal" {
  set_time_limit(3m)
  form = each(Form.report, :recheck)
  sender = each(Sender.volunteer, :officer_for_bo)
  slow_file = each("account", "people", "planning", "sections", "sightings", "spot_board")
  play(() => {
    crew = gather_crew()
    crew.set_plan(Plan { duty_phone: "112" })
    usual = open_form(crew, form, sender: sender)
    client = if sender is :volunteer { copy crew.ann } else { copy crew.officer }
    tab = client.open_tab("/", browser: "phone")
    tab.set_network(:late_reply(5s), only: "/_calls/{slow_file}/", optional: true)
    tab.click(if form is :report { "Report" } else { "Leak at 500 m" })
    expect becomes_true(10s, () => tab.is_visible(form.button))
    tab.set_network(:offline)
    for severity in Severity.all {
      entries = Drawn { position: 590, severity, minutes: none }.entries(sender)
      fill_in(usual, form, entries)
      fill_in(tab, form, entries)
      expect tab.texts(css("main form")) == usual.texts(css("main form"))
    }
  })
}
