// How scenes open, fill in and leave the forms for a walk, a report and a recheck.
import test_tabs { BrowserTab, css }
import server/scenarios { wait }
import ../share/trouble { Kind, Severity }
import ./crew { Crew, report_leak }
import ./patrol

pub table Form | button: Str {
  walk         | "Record walk"
  report       | "Send report"
  recheck      | "Record recheck"
}

pub type Sender = volunteer | officer | officer_for_bo

// Opens a form for the holder of Mill, where Bo has reported spot 1 at 500 m. The volunteer is Ann.
pub fn open_form(
  crew: Crew,
  form: Form,
  sender: Sender = :volunteer,
  reported: Severity = :serious,
) -> BrowserTab {
  holder = match sender {
    :volunteer => crew.id("ann")
    :officer => crew.id("admin")
    :officer_for_bo => crew.id("bo")
  }

  crew.officer.send(Server.patrol.give(crew.mill, holder))
  _ = report_leak(crew.bo, 500, reported)
  address: Text = match form {
    :walk => "/sections/{crew.mill}"
    :report => "/report"
    :recheck => "/spots/1"
  }

  if sender is :volunteer { crew.ann.open_tab(address) } else { crew.officer.open_tab(address) }
}

// Each form takes those that it has fields for. One that's none leaves its field alone.
pub data Entries {
  from: Int = 0,
  to: Int = 400,
  position: Int = 1_200,
  kind: Kind? = none,
  severity: Severity = :critical,
  minutes_ago: Text? = none,
  radioed_in_by: Text? = none,
  note: Text? = none,
}

pub fn fill_in(tab: BrowserTab, form: Form, entries: Entries) {
  if form is :walk {
    tab.type("From", "{entries.from}")
    tab.type("To", "{entries.to}")
  } else {
    if form is :report {
      tab.type("Position on the dike", "{entries.position}")
      if entries.kind is some(kind) { tab.click(kind.label) }
    }

    tab.click(entries.severity.label)
    if entries.radioed_in_by is some(name) { tab.type("Radioed in by", name) }
    if entries.note is some(note) { tab.type("Note (optional)", note) }
  }

  if entries.minutes_ago is some(typed) { tab.type("Minutes ago", typed) }
}

pub fn submit(tab: BrowserTab, form: Form, entries: Entries) {
  fill_in(tab, form, entries)
  tab.click(form.button)
}

// Presses the button with no signal, which comes back after `outage`.
pub fn press_offline(tab: BrowserTab, form: Form, outage: Duration) {
  tab.set_network(:offline)
  tab.click(form.button)
  wait(outage)
  tab.set_network(:ok)
  wait(5s)
}

pub fn is_counting(tab: BrowserTab) -> Bool { tab.count(css(".counting")) == 1 }

// After each of these, the page puts back what was entered. The link is on the dike's screen.
pub type Absence = no_absence | reload | back | link(label: Text)

pub fn be_away(tab: BrowserTab, absence: Absence, meanwhile: fn() = nothing_happens) {
  if absence is :back | :link(_) { tab.click("Dike") }
  meanwhile()
  match absence {
    :no_absence => return
    :reload => tab.reload()
    :back => tab.back()
    :link(label) => tab.click(label)
  }

  wait(2s)
}

pub fn nothing_happens() {}
