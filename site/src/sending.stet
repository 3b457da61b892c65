// Sending a walk, a report or a recheck, and sending it again if that fails.
//
// Stet holds back a form that reads a missing field or a blank choice while any query is loading,
// as one may be for a whole outage. Nothing would count up then, so these forms read neither.
import calls { CallError, Seen }
import widgets/toasts
import ../../share/seen { MinutesAgo }
import ../../share/span { Meter }
import ../../share/trouble { Kind, Severity }
import ../../src/follow_up { Rechecked }
import ../../src/news { SeenSpot }
import ../../src/own_time
import ../../src/patrol
import ../../src/records { Note }
import ../../src/sightings { Filed }
import ../../src/silence
import ../../src/walks
import ./layout { NumberField }

// Each has all of a form's fields but its minutes, so changing any other makes it a new entry.
pub data NewWalk { from: Meter, to: Meter, for_id: Text }
pub data NewReport { position: Meter, kind: Kind, severity: Severity, note: Note, for_id: Text? }
pub data Finding { severity: Severity, note: Note, for_id: Text? }
type Entry = walk(NewWalk) | report(NewReport) | recheck(Finding)

pub data Press { minutes_ago: MinutesAgo, at: Moment, ticks: MonotonicTime }

// The wall clock can be put back, and the other stops while a phone sleeps.
fn Press.age(self) -> Duration { max(Clock.now() - @at, Clock.monotonic() - @ticks) }

// Whether the server has read the call and said no. Any other failure is the line's or the
// session's.
fn is_refusal(error: CallError) -> Bool {
  error.status is not none and error.kind is :invalid | :forbidden | :not_found
}

// Stet can only say which calls of one export are pending, so these are all the other saves on the
// screens that have such a form. src/resending.tests fails if one of those gains a button.
fn other_saves() -> Int {
  [
    Server.silence.check_in.pending.size,
    Server.patrol.claim_section.pending.size,
    Server.patrol.give.pending.size,
    Server.patrol.release.pending.size,
    Server.walks.take_back.pending.size,
    Server.own_time.update.pending.size,
    Server.follow_up.close.pending.size,
    Server.follow_up.reopen.pending.size,
  ].sum()
}

// A call waits behind the tab's earlier ones for as long as an outage lasts, and would then be sent
// with the minutes that it had at the press. So one that has to wait is given only a minute. Any
// other is left to find out by itself whether it was saved.
fn in_time<T: Owned>(call: fn() -> T fails CallError) -> T {
  if other_saves() == 0 { await call() } else { await calls.with_timeout(1m, () => await call()) }
}

// Sends a form's entries, and remembers the press that "Minutes ago" counts up from.
pub helper sender() {
  // Typing only changes these flags. If it changed a record, a reload wouldn't put the form back.
  pub var has_minutes = false
  pub var is_counting = false
  pub var first_failed: Press? = none
  var send_ids = Map<Entry, Int>()  // of the entries that have failed, and may have been saved

  pub fn note_minutes(typed: Str) { @has_minutes = not typed.is_blank() }
  pub fn stop_counting() { @is_counting = false }

  pub fn clear() {
    stop_counting()
    @send_ids.clear()
  }

  // A form passes `form` to one of these three. Each returns none if an earlier try was saved.

  pub fn record_walk(section_id: Text, walk: NewWalk, minutes_ago: MinutesAgo?) -> ()? {
    await send(:walk(walk), minutes_ago, (minutes, id) => {
      await Server.walks.record(section_id, walk.from, walk.to, minutes, walk.for_id, id)
    })
  }

  pub fn report(entered: NewReport, minutes_ago: MinutesAgo?) -> Filed? {
    NewReport { position, kind, severity, note, for_id } = entered
    await send(:report(entered), minutes_ago, (minutes, id) => {
      await Server.sightings.report(position, kind, severity, note, minutes, for_id, id)
    })
  }

  // One that's urgent goes by the export that Stet doesn't hold back for a photo.
  pub fn recheck(
    seen: Seen<SeenSpot>,
    is_urgent: Bool,
    finding: Finding,
    minutes_ago: MinutesAgo?,
  ) -> Rechecked? {
    Finding { severity, note, for_id } = finding
    await send(:recheck(finding), minutes_ago, (minutes, id) => match is_urgent {
      true =>
        await Server.follow_up.recheck_at_once(seen.value, severity, note, minutes, for_id, id)
      false => await Server.follow_up.recheck(seen, severity, note, minutes, for_id, id)
    })
  }

  // `save` is given the minutes and the send_id.
  fn send<T: Owned>(
    entry: Entry,
    minutes_ago: MinutesAgo?,
    save: fn(MinutesAgo, Int) -> T fails CallError,
  ) -> T? {
    press = Press { minutes_ago: minutes_ago else 0, at: Clock.now(), ticks: Clock.monotonic() }
    send_id = @send_ids.get(entry) else Random.below(1 << 50)
    reply = await in_time(() => await save(press.minutes_ago, send_id)) catch error {
      if error.code == "already_saved" {
        clear()
        toasts.show(error.message, kind: :success)
        return none
      }

      if not is_refusal(error) { note_failure(entry, send_id, press) }
      fail error
    }

    clear()
    reply
  }

  action note_failure(entry: Entry, send_id: Int, press: Press) {
    overlap if running

    // If the press itself changed a var, a reload wouldn't put back what's in the form.
    await sleep(1ms)
    @send_ids[entry] = send_id
    if not @is_counting { (@is_counting, @first_failed) = (true, press) }
  }
}

// It starts blank, since a form that's left by a link only gets its entries back if no field began
// with a value. `form.reset()` blanks it again, and forgets what has failed.
pub view MinutesAgoField(sending: sender) {
  var typed = ""

  task follow_typing {
    restart on @typed

    sending.note_minutes(@typed)
  }

  // It looks every second, since a sleeping phone's timers stop too.
  task count_up {
    run while sending.is_counting and sending.first_failed is some(press)

    loop {
      age = press.age()
      if age >= 1m { @typed = "{press.minutes_ago + age.ms() / 60_000}" }
      await sleep(1s - Duration.from_ms(age.ms() % 1_000))
    }
  }

  <NumberField
    label="Minutes ago"
    unit="min"
    name="minutes_ago"
    placeholder="0"
    is_required={false}
    value={edit @typed}
    on.input={sending.stop_counting()}
    on.reset={
      @typed = ""
      sending.clear()
    }
  />
}

pub view CountingNotice(sending: sender) {
  if sending.is_counting {
    <p class="alert warning counting" role="status">
      "Sending this didn't go through, so “Minutes ago” is counting up from your first try. Type over it if that's wrong."
    </p>
  }
}
