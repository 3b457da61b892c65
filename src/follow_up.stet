// What happens to a spot once it's known: the crew rechecks it, and an officer closes it.
import calls { Seen }
import server/backend { Tx, User }
import ../share/seen { MinutesAgo }
import ../share/trouble { Outcome, Severity }
import ./access
import ./change_rules
import ./news { SeenSpot }
import ./records { Deed, Note }
import ./resending
import ./row_rules
import ./sections
import ./sightings { Filed }
import ./source { Source }
import ./spot { Report, Spot, Timing }
import ./state { State }

// What became of a recheck. If its spot has been closed, it's filed as a report.
pub type Rechecked = counted | old_news | reported(Filed)

export mutation recheck(
  user: User,
  edit db: State,
  edit tx: Tx,
  seen: Seen<SeenSpot>,
  severity: Severity,
  note: Note,
  minutes_ago: MinutesAgo = 0,
  for_id: Text? = none,
  send_id: Int? = none,
) -> Rechecked {
  spec known = old db.spots.row(seen.value.number)
  spec sent = Source { minutes_ago, for_id, send_id }
  spec may_send = resending.may_send(old db, user, old tx, sent)
  spec timed = sightings.timing_of(old db, seen.value.number, (old tx).now, minutes_ago)
  claim if succeeds and result is not :reported(_) {
    known is some(was)
      and was.outcome is none
      and db.spots.differs_only_at(old db.spots, seen.value.number)
      and db.spots.row(seen.value.number) == was.with_recheck(severity, timed, db.plan.rechecks)
      and (result is :old_news) == (timed.is_overtaken and not severity.is_worse_than(was.severity))
  }

  // A finding of a closed spot is a report at its middle, of the kind that was first seen there.
  claim if succeeds and result is :reported(filed) and row_rules.are_numbered(old db) {
    known is some(was)
      and was.outcome is not none
      and db.spots.row(seen.value.number) == was
      and sightings.is_filed(
        Report { position: (was.from + was.to) / 2, kind: was.kinds[0], severity },
        filed,
        old db,
        db,
        tx.now,
        minutes_ago,
      )
  }

  claim if succeeds { logs_finding(old db, db, tx, seen.value.number, sent) }

  // Bad news always gets through.
  claim if may_send and known is some(was) and was.outcome is none {
    if severity.is_worse_than(was.severity) { succeeds }
  }

  // Closing a spot on the dike never loses a finding of it.
  claim if may_send and known is some(was) and is_closed_on_dike(old db, was) {
    succeeds and is_followed_up(old db, db, was, severity, tx.now, minutes_ago)
  }

  source = Source { minutes_ago, for_id, send_id }
  take_finding(user, edit db, edit tx, seen.value, severity, note, source)
}

// The page holds back a call that has a `Seen` while a photo is uploading. So it sends a finding
// this way if it's worse or its spot is closed.
export mutation recheck_at_once(
  user: User,
  edit db: State,
  edit tx: Tx,
  seen: SeenSpot,
  severity: Severity,
  note: Note,
  minutes_ago: MinutesAgo = 0,
  for_id: Text? = none,
  send_id: Int? = none,
) -> Rechecked {
  spec known = old db.spots.row(seen.number)
  spec sent = Source { minutes_ago, for_id, send_id }
  spec may_send = resending.may_send(old db, user, old tx, sent)
  spec timed = sightings.timing_of(old db, seen.number, (old tx).now, minutes_ago)
  claim if may_send and known is some(was) and was.outcome is none {
    if severity.is_worse_than(was.severity) {
      succeeds and db.spots.row(seen.number) == was.with_recheck(severity, timed, db.plan.rechecks)
    }
  }

  claim if may_send and known is some(was) and is_closed_on_dike(old db, was) {
    succeeds and is_followed_up(old db, db, was, severity, tx.now, minutes_ago)
  }

  claim if succeeds { logs_finding(old db, db, tx, seen.number, sent) }

  source = Source { minutes_ago, for_id, send_id }
  take_finding(user, edit db, edit tx, seen, severity, note, source)
}

fn take_finding(
  user: User,
  edit db: State,
  edit tx: Tx,
  seen: SeenSpot,
  found: Severity,
  note: Note,
  source: Source,
) -> Rechecked {
  resending.check_may_send(db, user, tx, source)
  saved = access.one_spot(db, user, seen.number)
  if not saved.is_open() {
    return :reported(sightings.file(user, edit db, edit tx, as_report(saved, found), note, source))
  }

  // A finding that's no worse mustn't undo a sighting that it didn't know of.
  if not found.is_worse_than(saved.severity) { news.check_no_news(db, user, seen) }

  timing = sightings.timing_of(db, seen.number, tx.now, source.minutes_ago)
  db.spots.put(seen.number, saved.with_recheck(found, timing, db.plan.rechecks))
  db.add_to_log(
    edit tx,
    :rechecked,
    describe(saved, found, timing),
    spot_number: seen.number,
    severity: found,
    note: note,
    source: source,
  )
  if saved.is_old_news(found, timing) { :old_news } else { :counted }
}

fn as_report(closed: Spot, found: Severity) -> Report {
  Report { position: (closed.from + closed.to) / 2, kind: closed.kinds[0], severity: found }
}

fn describe(was: Spot, found: Severity, timing: Timing) -> Text {
  if found.is_worse_than(was.severity) {
    "Rechecked it, and found it worse"
  } else if was.is_old_news(found, timing) {
    "Rechecked it, but someone has seen it since"
  } else if found == was.severity {
    "Rechecked it, and found it no worse"
  } else {
    "Rechecked it, and found it milder"
  }
}

export mutation close(
  user: User,
  edit db: State,
  edit tx: Tx,
  seen: Seen<SeenSpot>,
  outcome: Outcome,
  note: Note,
) {
  claim if succeeds {
    db.spots.differs_only_at(old db.spots, seen.value.number)
      and db.spots.row(seen.value.number)?.outcome == outcome
  }

  access.check_is_officer(user, "close a trouble spot")
  number = seen.value.number
  saved = access.one_spot(db, user, number)
  if not saved.is_open() { fail calls.invalid("Spot {number} has already been closed.") }
  news.check_no_news(db, user, seen.value)

  db.spots.put(number, Spot { ..saved, outcome })
  text: Text = "Closed it: {outcome.label.lower_ascii()}"
  db.add_to_log(edit tx, :closed, text, spot_number: number, note: note)
}

// Nobody has looked at it meanwhile, so it's due no later than it was.
export mutation reopen(user: User, edit db: State, edit tx: Tx, seen: Seen<SeenSpot>) {
  access.check_is_officer(user, "reopen a trouble spot")
  number = seen.value.number
  saved = access.one_spot(db, user, number)
  if saved.is_open() { return }
  news.check_unchanged(db, seen)

  db.spots.put(number, Spot { ..saved.with_plan(db.plan.rechecks), outcome: none })
  db.add_to_log(edit tx, :reopened, "Reopened it", spot_number: number)
}

// ## What the claims say

spec fn logs_finding(before: State, after: State, tx: Tx, number: Int, source: Source) -> Bool {
  was = before.spots.row(number) else return false
  deed: Deed = if was.outcome is none { :rechecked } else { :reported((was.from + was.to) / 2) }
  change_rules.logs_as_sent(before, after, tx, deed, source)
}

spec fn is_closed_on_dike(db: State, was: Spot) -> Bool {
  row_rules.are_numbered(db)
    and was.outcome is not none
    and sections.is_on_dike(db, was.from)
    and sections.is_on_dike(db, was.to)
}

// There's an open spot where `was` is. It's at least as bad as what was found, and due in time,
// unless it has been seen since.
spec fn is_followed_up(
  before: State,
  after: State,
  was: Spot,
  found: Severity,
  now: Moment,
  minutes_ago: MinutesAgo,
) -> Bool {
  any number, saved in after.spots.contents() {
    saved.outcome is none
      and saved.from <= was.to
      and was.from <= saved.to
      and not found.is_worse_than(saved.severity)
      and (saved.due <= now - 1m * minutes_ago + after.plan.rechecks.interval(found)
        or sightings.adds_nothing(before, number, found, now, minutes_ago))
  }
}
