// A walk, a report or a recheck that couldn't be sent, and is sent again from the same form.
import tasks
import test_server
import test_tabs { BrowserTab, css }
import server/scenarios { kill, start, wait }
import ../share/trouble { Severity }
import ./account { end_session, sign_in_by_form }
import ./crew { Crew, as_now, clock_time, gather_crew, log_size, logged, report_leak }
import ./follow_up
import ./forms {
  Absence, Entries, Form, be_away, fill_in, is_counting, open_form, press_offline, submit,
}
import ./logbook
import ./main { play }
import ./own_time
import ./patrol
import ./sightings
import ./walks

with scenarios, test_tabs

// Ann has filled in the form, and spot 1 is critical. Her report would open spot 2.
fn ready_to_send(crew: Crew, form: Form) -> BrowserTab {
  tab = open_form(crew, form, reported: :critical)
  fill_in(tab, form, Entries {})
  tab
}

// How the log words what she sends.
table entry(form: Form) -> Str {
  :walk    => "patrol, ann: Walked 0–400 m of Mill"
  :report  => "trouble, ann: Reported a leak at 1,200 m"
  :recheck => "trouble, ann: Rechecked it, and found it no worse"
}

test "a recheck that's sent again an hour later was seen at the first press, unless Ann says not" {
  set_time_limit(2m)
  is_typed_over = each(false, true)
  play(() => {
    crew = gather_crew()
    tab = ready_to_send(crew, :recheck)
    wait(10m)
    press_offline(tab, :recheck, 1h)
    expect tab.value("Minutes ago") == "60"
    expect tab.texts(css(".counting")) == [
      "Sending this didn't go through, so “Minutes ago” is counting up from your first try. Type over it if that's wrong.",
    ]

    if is_typed_over { tab.type("Minutes ago", "0") }
    tab.click("Record recheck")
    expect (logged(crew.officer, by: "ann"), crew.ratings(), crew.spots()[0].is_overdue)
      == if is_typed_over {
        (["{entry(:recheck)} (seen 10:10, saved 10:10)"], ["1: critical, due 10:30"], false)
      } else {
        (["{entry(:recheck)} (seen 09:10, saved 10:10)"], ["1: critical, due 09:30"], true)
      }

    wait(3m)
    expect tab.value("Minutes ago") == "" and not is_counting(tab)
  })
}

test "a milder recheck that's sent again is refused once for Bo's, and is then overtaken by it" {
  set_time_limit(2m)
  play(() => {
    crew = gather_crew()
    tab = ready_to_send(crew, :recheck)
    tab.click("Minor")
    wait(10m)
    tab.set_network(:offline)
    tab.click("Record recheck")
    wait(30m)
    _ = crew.recheck(crew.bo, :critical)
    wait(30m)
    tab.set_network(:ok)
    tab.click("Record recheck")
    expect logged(crew.officer, by: "ann").is_empty()
    wait(2m)
    tab.click("Record recheck")
    expect tab.texts(css(".history strong"))[0] == "Rechecked it, but someone has seen it since"
    expect logged(crew.officer, by: "ann")
      == ["trouble, ann: Rechecked it, but someone has seen it since (seen 09:10, saved 10:12)"]
    expect crew.ratings() == ["1: critical, due 10:00"]
  })
}

test "a walk counts up from what was typed, and from the first of its failures" {
  set_time_limit(2m)
  play(() => {
    crew = gather_crew()
    tab = ready_to_send(crew, :walk)
    tab.type("Minutes ago", "5")
    press_offline(tab, :walk, 10m)
    press_offline(tab, :walk, 20m)
    expect tab.value("Minutes ago") == "35"
    tab.click("Record walk")
    expect logged(crew.officer, by: "ann") == ["{entry(:walk)} (seen 08:55, saved 09:30)"]
    tab.close()
    for (pause, meters) in [(204m, 400), (1m, 0)] {
      wait(pause)
      expect crew.section(crew.mill).coverage.walked == meters
    }
  })
}

test "a report that's sent again is due from its first press" {
  play(() => {
    crew = gather_crew()
    tab = ready_to_send(crew, :report)
    press_offline(tab, :report, 30m)
    tab.click("Send report")
    expect tab.address() == "/spots/2"
    expect crew.ratings() == ["1: critical, due 09:20", "2: critical, due 09:20"]
  })
}

test "one that was saved just before half an hour with no signal is in the log once" {
  form = each(Form.walk, :report, :recheck)
  play(() => {
    crew = gather_crew()
    tab = ready_to_send(crew, form)
    tab.set_network(:lost_reply(1))
    tab.click(form.button)
    tab.set_network(:offline)
    wait(30m)
    tab.set_network(:ok)
    wait(2m)
    expect logged(crew.officer, by: "ann") == ["{entry(form)} (seen 09:00, saved 09:00)"]
    expect tab.value("Minutes ago") == "" and not is_counting(tab)
  })
}

test "a figure that's typed over the count stays, until a press with it fails too" {
  set_time_limit(2m)
  form = each(Form.walk, :report, :recheck)
  play(() => {
    crew = gather_crew()
    tab = ready_to_send(crew, form)
    press_offline(tab, form, 1m)
    tab.type("Minutes ago", "1")
    wait(2m)
    expect tab.value("Minutes ago") == "1" and not is_counting(tab)
    press_offline(tab, form, 1m)
    expect tab.value("Minutes ago") == "2" and is_counting(tab)
  })
}

test "once the count is above 720 it's refused, with the reason" {
  form = each(Form.walk, :report, :recheck)
  play(() => {
    crew = gather_crew()
    tab = ready_to_send(crew, form)
    tab.type("Minutes ago", "720")
    press_offline(tab, form, 1m)
    tab.click(form.button)
    expect tab.value("Minutes ago") == "721" and logged(crew.officer, by: "ann").is_empty()
    expect tab.texts(css(".field-error")) == ["Enter whole minutes, from 0 to 720."]
  })
}

test "a refusal starts no count" {
  play(() => {
    crew = gather_crew()
    tab = ready_to_send(crew, :walk)
    tab.type("To", "1001")
    tab.click("Record walk")
    expect tab.texts(css(".field-error")) == ["Mill is 0–1,000 m."]
    wait(2m)
    expect tab.value("Minutes ago") == "" and not is_counting(tab)
  })
}

test "one that's turned away because the session has ended counts up through the sign-in" {
  form = each(Form.walk, :report, :recheck)
  play(() => {
    crew = gather_crew()
    tab = ready_to_send(crew, form)
    tab.set_network(:offline)
    end_session("ann")
    tab.click(form.button)
    tab.set_network(:ok)
    wait(2m)
    sign_in_by_form(tab, "ann", "a-password")
    wait(1s)
    tab.click(form.button)
    expect logged(crew.officer, by: "ann") == ["{entry(form)} (seen 09:00, saved 09:02)"]
  })
}

test "an entry that's changed after a lost reply isn't taken for the one that was saved" {
  form = each(Form.walk, :report, :recheck)
  play(() => {
    crew = gather_crew()
    tab = ready_to_send(crew, form)
    tab.set_network(:lost_reply(test_server.every_time))
    tab.click(form.button)
    wait(1m)
    tab.set_network(:ok)
    if form is :walk { tab.type("To", "900") } else { tab.type("Note (optional)", "Sand too.") }
    tab.click(form.button)
    expect tab.is_visible("Your earlier try was saved, so this one wasn't sent. Please check.")
    wait(1s)
    tab.click(form.button)
    expect logged(crew.officer, by: "ann").size == 2
  })
}

type Correction = kind | severity | radioed_in_by | minutes_ago

test "after a lost reply, a change to anything but its minutes makes it a second report" {
  correction = each(Correction.kind, :severity, :radioed_in_by, :minutes_ago)
  play(() => {
    crew = gather_crew()
    (tab, size) = (crew.officer.open_tab("/report"), log_size(crew.officer))
    tab.set_network(:lost_reply(test_server.every_time))
    submit(tab, :report, Entries { position: 500, severity: :minor })
    wait(1m)
    tab.set_network(:ok)
    match correction {
      :kind => tab.click("Crack")
      :severity => tab.click("Serious")
      :radioed_in_by => tab.type("Radioed in by", "bo")
      :minutes_ago => tab.type("Minutes ago", "7")
    }

    // Stet stops any press that differs from the last, even in its minutes.
    tab.click("Send report")
    expect tab.is_visible("Your earlier try was saved, so this one wasn't sent. Please check.")
    first: List<Text> = [
      "trouble, Duty officer: Reported a leak at 500 m (seen 09:00, saved 09:00)",
    ]
    expect logged(crew.officer, since: size) == first

    wait(1s)
    tab.click("Send report")
    if correction is :minutes_ago {
      expect tab.is_visible("Your earlier try was saved.") and tab.address() == "/spots"
      expect logged(crew.officer, since: size) == first
    } else {
      expect tab.is_visible("Your report was added to spot 1.")
      expect crew.spots().map(it => it.sightings) == [2]
    }
  })
}

test "what couldn't be sent still comes back after a reload or Back" {
  set_time_limit(2m)
  form = each(Form.walk, :report, :recheck)
  play(() => {
    crew = gather_crew()
    tab = ready_to_send(crew, form)
    press_offline(tab, form, 1m)
    if each(false, true) { tab.type("Minutes ago", "9") }
    be_away(tab, each(Absence.reload, :back))
    expect is_filled_in(tab, form)
  })
}

test "of several tries that arrive at once just one is saved, even after a restart" {
  form = each(Form.walk, :report, :recheck)
  play(() => {
    crew = gather_crew()
    ready_to_send(crew, form).close()
    seen = as_now(crew, 1)
    tries = [1, 2, 3].map(minutes => match form {
      :walk =>
        crew.ann.new_call(Server.walks.record(crew.mill, 0, 400, minutes_ago: minutes, send_id: 7))
      :report => crew.ann.new_call(
        Server.sightings.report(1_200, :leak, :critical, "", minutes_ago: minutes, send_id: 7)
      )
      :recheck => crew.ann.new_call(
        Server.follow_up.recheck(seen, :critical, "", minutes_ago: minutes, send_id: 7)
      )
    })

    statuses = simulate(only: [], () => tasks.map_index(2, i => tries[i].send().status()))
    expect statuses.sorted() == [200, 400]
    kill()
    start([])
    expect tries[2].send().contains("already_saved") and logged(crew.officer, by: "ann").size == 1

    // Someone else's entry may have the same id.
    expect crew.bo.send(Server.sightings.report(900, :leak, :minor, "", send_id: 7)).is_new
  })
}

// ## Behind another save

test "one that waits behind another save in an outage counts from its own press" {
  play(() => {
    crew = gather_crew()
    tab = ready_to_send(crew, :walk)
    tab.set_network(:lost_reply(1))
    tab.click("I'm OK")
    press_offline(tab, :walk, 20m)
    wait(1m)
    tab.click("Record walk")
    expect logged(crew.officer, by: "ann")
      == ["patrol, ann: Checked in: I'm OK", "{entry(:walk)} (seen 09:00, saved 09:21)"]
  })
}

test "a recheck that waits behind the saving of its spot's own time counts from its own press" {
  set_time_limit(2m)
  (found, finding, rating) = each(
    (Severity.serious, "no worse", "1: serious, due 09:30"),
    (:critical, "worse", "1: critical, worsening, due 09:20"),
  )

  play(() => {
    crew = gather_crew()
    _ = report_leak(crew.bo, 500, :serious)
    (tab, size) = (crew.officer.open_tab("/spots/1"), log_size(crew.officer))
    tab.type("Recheck every", "30")
    tab.set_network(:lost_reply(1))
    tab.click("Save time")
    tab.set_network(:offline)
    tab.click(found.label)
    press_offline(tab, :recheck, 20m)
    expect tab.value("Minutes ago") == "20"
    tab.click("Record recheck")
    expect logged(crew.officer, since: size) == [
      "trouble, Duty officer: Set its own recheck time to 30 min",
      "trouble, Duty officer: Rechecked it, and found it {finding} (seen 09:00, saved 09:20)",
    ]
    expect crew.ratings() == [rating]
  })
}

test "a walk that waits behind the taking back of another counts from its own press" {
  set_time_limit(2m)
  play(() => {
    crew = gather_crew()
    tab = open_form(crew, :walk)
    submit(tab, :walk, Entries { from: 0, to: 900 })
    size = log_size(crew.officer)
    tab.click("Take back 0–900 m")
    tab.set_network(:lost_reply(1))
    tab.click("Take it back")
    tab.set_network(:offline)
    fill_in(tab, :walk, Entries { from: 0, to: 400 })
    press_offline(tab, :walk, 20m)
    expect tab.value("Minutes ago") == "20"
    tab.click("Record walk")
    expect crew.section(crew.mill).coverage.walked == 400
    expect logged(crew.officer, since: size) == [
      "patrol, ann: Took back ann's walk of 0–900 m",
      "{entry(:walk)} (seen 09:00, saved 09:20)",
    ]
  })
}

// The rest of the saves that share a screen with one of the forms.
table OtherSave | form: Form | button: Str {
  claim_section | :walk      | "Claim Mill"
  give          | :walk      | "Give it"
  release       | :walk      | "Release"
  close         | :recheck   | "Close it"
  reopen        | :recheck   | "Reopen"
}

test "whichever save one waits behind, it counts from its own press" {
  set_time_limit(2m)
  other = each(OtherSave.all)
  play(() => {
    crew = gather_crew()
    tab = open_form(crew, other.form, sender: :officer_for_bo)
    fill_in(tab, other.form, Entries {})
    if other is :claim_section | :give { crew.release(crew.mill) }
    if other is :reopen { crew.close_spot() }
    wait(5s)
    match other {
      :claim_section | :reopen => {}
      :give => {
        tab.click("Give Mill")
        tab.type("Who will patrol it?", "bo")
      }
      :release => tab.click("Release Mill")
      :close => tab.click("Close spot")
    }

    size = log_size(crew.officer)
    tab.set_network(:lost_reply(1))
    tab.click(other.button)
    tab.set_network(:offline)

    // A dialog can only be left once its save has waited for 30 seconds.
    if other is :give | :close {
      wait(31s)
      tab.click("Cancel")
    }

    press_offline(tab, other.form, 5m)
    expect tab.value("Minutes ago") == "5" and is_counting(tab)
    expect log_size(crew.officer) == size + 1
  })
}

fn buttons_in(tabs: [BrowserTab]) -> List<Text> {
  wait(5s)
  tabs.flat_map(tab => tab.texts(css("main button")))
}

// If a new one saves something, add it to `other_saves` in site/src/sending.stet, and to OtherSave.
test "the screens that have one of these forms have gained no button" {
  play(() => {
    crew = gather_crew()
    section = open_form(crew, :walk, sender: :officer)
    submit(section, :walk, Entries {})
    (report, spot) = (crew.officer.open_tab("/report"), crew.officer.open_tab("/spots/1"))
    _ = crew.officer.send(Server.own_time.update(1, calls.Edit.of(none, 30)))
    tabs = [section, report, spot]
    var buttons = buttons_in(tabs)
    crew.release(crew.mill)
    crew.close_spot()
    buttons += buttons_in(tabs)
    crew.bo.send(Server.patrol.claim_section(crew.mill))
    buttons += buttons_in(tabs)

    saves: List<Text> = [
      "I'm OK", "Heard from", "Claim", "Give", "Release", "Take back", "Save time", "Clear time",
      "Close spot", "Reopen",
    ]

    // A photo goes in the background, and holds nothing up.
    harmless: List<Text> = ["Whole section", "Add photos"]
    expect Set.of(buttons).into_list().sorted()
      == (saves + harmless + Form.all.map(it => Text(it.button))).sorted()
  })
}

// ## However it fails

type Loss = no_loss | every_request | every_reply
type Pause = Int where 1 <= it <= 3  // minutes

// `is_cut_off` takes the signal away just after the press. `typed` goes in "Minutes ago" first.
data Try { typed: Pause?, loss: Loss, is_cut_off: Bool, ends_session: Bool, pause: Pause }
type Tries = List<Try> where 1 <= it.size <= 3

fn is_filled_in(tab: BrowserTab, form: Form) -> Bool {
  tab.is_visible(form.button)
    and if form is :walk { tab.value("To") == "400" } else { tab.is_checked("Critical") }
}

fn press_badly(tab: BrowserTab, form: Form, attempt: Try) {
  match attempt.loss {
    :no_loss => tab.set_network(:offline)
    :every_request => tab.set_network(:lost_request(test_server.every_time))
    :every_reply => tab.set_network(:lost_reply(test_server.every_time))
  }

  tab.click(form.button)
  if attempt.is_cut_off { tab.set_network(:offline) }
  if attempt.ends_session { end_session("ann") }
  wait(1m * attempt.pause)
  tab.set_network(:ok)
  wait(40s)
  if attempt.ends_session { sign_in_by_form(tab, "ann", "a-password") }
  wait(1s)
}

test "however often it fails, an entry is saved once, and is as old as its sender said" (
  form: Form,
  tries: Tries,
) {
  set_time_limit(2m)
  play(() => {
    crew = gather_crew()
    tab = ready_to_send(crew, form)
    var seen = Clock.now()
    for attempt in tries {
      if not is_filled_in(tab, form) { break }
      if attempt.typed is some(minutes) {
        tab.type("Minutes ago", "{minutes}")
        if logged(crew.officer, by: "ann").is_empty() { seen = Clock.now() - 1m * minutes }
      }

      press_badly(tab, form, attempt)
    }

    // A press may only be told what became of an earlier one.
    for _ in 0..2 {
      if is_filled_in(tab, form) { tab.click(form.button) }
      wait(2s)
    }

    expect not is_filled_in(tab, form) and not is_counting(tab)
    lines = crew.bo.send(Server.logbook.latest()).lines.filter(it => it.author == "ann")
    [seen_at] = lines.filter_map(it => it.seen_at) else panic("one entry")

    // Only whole minutes are counted, and the count may be a second behind.
    expect seen.ms() <= seen_at.ms() < seen.ms() + 61_000
  })
}
