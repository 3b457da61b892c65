// Reporting trouble, and where a sighting falls among its spot's others.
import calls
import server/backend { Tx, User }
import ../share/seen { MinutesAgo, seen_time }
import ../share/span { Meter, meters, range_text }
import ../share/trouble { Kind, Severity }
import ./access
import ./change_rules
import ./records { Named, Note }
import ./resending
import ./roles { Role }
import ./row_rules
import ./sections
import ./source { Source }
import ./spot { Report, Spot, Timing }
import ./state { State }

// The spot that a report went to. Old news is no worse than that spot, which has been seen since.
pub data Filed { number: Int, is_new: Bool, is_old_news: Bool = false }

// Anyone in the crew can report trouble anywhere, whoever holds the section.
export mutation report(
  user: User,
  edit db: State,
  edit tx: Tx,
  position: Meter,
  kind: Kind,
  severity: Severity,
  note: Note,
  minutes_ago: MinutesAgo = 0,
  for_id: Text? = none,
  send_id: Int? = none,
) -> Filed {
  spec was_numbered = row_rules.are_numbered(old db)
  claim if was_numbered and succeeds {
    is_filed(Report { position, kind, severity }, result, old db, db, tx.now, minutes_ago)
  }

  claim if succeeds {
    change_rules.logs_as_sent(old db, db, tx, :reported(position), Source {
      minutes_ago,
      for_id,
      send_id,
    })
  }

  // The crew's reports are refused just if they're off the dike, and in no open spot, or have
  // been saved already.
  claim if was_numbered and access.may_act_for(user, old tx, for_id) {
    succeeds
      == ((sections.is_on_dike(old db, position) or is_in_open_spot(old db, position))
        and not resending.has_sent(old db, (old tx).user_id, send_id))
  }

  source = Source { minutes_ago, for_id, send_id }
  resending.check_may_send(db, user, tx, source)
  file(user, edit db, edit tx, Report { position, kind, severity }, note, source)
}

// Saves a report, once its sender has been checked.
pub fn file(
  user: User,
  edit db: State,
  edit tx: Tx,
  sighting: Report,
  note: Note,
  source: Source,
) -> Filed {
  claim if row_rules.are_numbered(old db) and succeeds {
    is_filed(sighting, result, old db, db, tx.now, source.minutes_ago)
  }

  Report { position, kind, severity } = sighting
  joined = spot_to_join(db, user, position)
  if joined is none { check_is_on_dike(db, user, position) }

  number = joined?.number else (db.spots.size() + 1)
  timing = timing_of(db, number, tx.now, source.minutes_ago)
  var is_old_news = false
  if joined is none {
    db.spots.insert(number, spot.first_sighted(number, sighting, timing.seen, db.plan.rechecks))
  } else {
    known = access.one_spot(db, user, number)
    is_old_news = known.is_old_news(severity, timing)
    db.spots.put(number, known.with_report(sighting, timing, db.plan.rechecks))
  }

  text: Text = "Reported a {kind.name} at {meters(position)}"
  db.add_to_log(
    edit tx,
    :reported(position),
    text,
    spot_number: number,
    severity: severity,
    note: note,
    source: source,
  )
  Filed { number, is_new: joined is none, is_old_news }
}

// Whom an officer can act for, as in "Radioed in by" or when giving a section. A volunteer gets
// none, and no refusal, so screens can await it.
export query radio_sources(user: User) -> List<Named> {
  claim succeeds == (user.role >= Role.volunteer.rank())
  claim if succeeds and user.role < Role.officer.rank() { result.is_empty() }

  access.others_to_act_for(user)
}

pub fn spot_to_join(db: State, user: User, position: Meter) -> Spot? {
  claim if succeeds { is_nearest_to_join(result, db, position) }
  claim if succeeds and row_rules.are_numbered(db) and result is some(joined) {
    db.spots.row(joined.number) == joined
  }

  spots = access.open_spots(db, user)

  // Beyond the dike's ends, no spot reaches any further than its own.
  spot.nearest(spots, position, if sections.is_on_dike(db, position) { db.plan.reach } else { 0 })
}

fn check_is_on_dike(db: State, user: User, position: Meter) {
  if sections.is_on_dike(db, position) { return }
  spans = access.sections(db, user).map(((_, section)) => section.span)
  (some(first), some(last)) = (spans.first(), spans.last())
    else fail calls.invalid("A duty officer has to enter the dike's sections first.")

  fail calls.invalid("The dike is {range_text(first.from, last.to)}.", field: "position")
}

// Nothing was seen later than now, even if the clock has been put back since it was logged.
pub fn timing_of(db: State, number: Int, now: Moment, minutes_ago: MinutesAgo) -> Timing {
  claim result.saved == now and result.seen == now - 1m * minutes_ago
  claim result.is_overtaken
    == (minutes_ago > 0 and any _, entry in db.log.contents() {
      entry.is_sighting()
        and entry.spot_number == number
        and entry.at - 1m * entry.minutes_ago > result.seen
    })

  seen = seen_time(now, minutes_ago)
  is_overtaken = minutes_ago > 0 and last_seen(db, number) is some(last) and last > seen
  Timing { seen, saved: now, is_overtaken }
}

// The latest seen time of a spot's reports and rechecks.
pub fn last_seen(db: State, number: Int) -> Moment? {
  claim every _, entry in db.log.contents() {
    if entry.is_sighting() and entry.spot_number == number {
      result is some(last) and entry.seen_at() <= last
    }
  }

  claim if result is some(last) {
    any _, entry in db.log.contents() {
      entry.is_sighting() and entry.spot_number == number and entry.seen_at() == last
    }
  }

  latest = db.log.all_by(it => it.sighting).under(number).reversed().limit(1).values()
  latest.first().map(entry => entry.seen_at())
}

// ## What the claims say

spec fn is_in_open_spot(db: State, position: Meter) -> Bool {
  any _, saved in db.spots.contents() {
    saved.outcome is none and saved.from <= position <= saved.to
  }
}

pub spec fn is_filed(
  sighting: Report,
  filed: Filed,
  before: State,
  after: State,
  now: Moment,
  minutes_ago: MinutesAgo,
) -> Bool {
  is_nearest(filed, before, sighting.position)
    and after.spots.differs_only_at(before.spots, filed.number)
    and after.spots.row(filed.number) is some(saved)
    and tells_of(saved, sighting)
    and adds_no_more(before.spots.row(filed.number), saved, sighting)
    and filed.is_old_news == adds_nothing(before, filed.number, sighting.severity, now, minutes_ago)
    and if filed.is_old_news {
      before.spots.row(filed.number) is some(was)
        and (saved.severity, saved.due, saved.worsened_at)
          == (was.severity, was.due, was.worsened_at)
    } else {
      saved.due <= now - 1m * minutes_ago + after.plan.rechecks.interval(sighting.severity)
    }
}

pub spec fn adds_nothing(
  db: State,
  number: Int,
  found: Severity,
  now: Moment,
  minutes_ago: MinutesAgo,
) -> Bool {
  db.spots.row(number) is some(was)
    and not found.is_worse_than(was.severity)
    and timing_of(db, number, now, minutes_ago).is_overtaken
}

// It went to the nearest spot that could take it, or else to a new one if there was none.
spec fn is_nearest(filed: Filed, db: State, position: Meter) -> Bool {
  filed.is_new == (db.spots.row(filed.number) is none)
    and is_nearest_to_join(db.spots.row(filed.number), db, position)
}

spec fn is_nearest_to_join(chosen: Spot?, db: State, position: Meter) -> Bool {
  match chosen {
    none => every _, other in db.spots.contents() { not may_join(db, other, position) }
    some(joined) => may_join(db, joined, position) and every _, other in db.spots.contents() {
      not may_join(db, other, position)
        or other.distance_to(position) >= joined.distance_to(position)
    }
  }
}

spec fn may_join(db: State, saved: Spot, position: Meter) -> Bool {
  may_widen = sections.is_on_dike(db, position)
    and saved.distance_to(position) <= db.plan.reach
    and max(saved.to, position) - min(saved.from, position) <= 4 * db.plan.reach

  saved.outcome is none and (saved.from <= position <= saved.to or may_widen)
}

spec fn tells_of(saved: Spot, sighting: Report) -> Bool {
  saved.outcome is none
    and saved.from <= sighting.position <= saved.to
    and saved.kinds.has(sighting.kind)
    and not sighting.severity.is_worse_than(saved.severity)
}

spec fn adds_no_more(was: Spot?, saved: Spot, sighting: Report) -> Bool {
  (saved.from == sighting.position or saved.from == was?.from)
    and (saved.to == sighting.position or saved.to == was?.to)
    and (saved.severity == sighting.severity or saved.severity == was?.severity)
    and every kind in saved.kinds {
      kind == sighting.kind or (was is some(earlier) and earlier.kinds.has(kind))
    }
}
