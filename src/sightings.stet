// Reporting trouble.
import calls
import server/backend { Tx, User }
import ../share/span { Meter, meters, range_text }
import ../share/trouble { Kind, Severity }
import ./access
import ./records { Note }
import ./roles
import ./row_rules
import ./spot { Report, Spot }
import ./state { State }

// The spot that a report went to.
pub data Filed { number: Int, is_new: Bool }

// Anyone in the crew can report trouble anywhere, whoever holds the section.
export mutation report(
  user: User,
  edit db: State,
  edit tx: Tx,
  position: Meter,
  kind: Kind,
  severity: Severity,
  note: Note,
) -> Filed {
  spec was_numbered = row_rules.are_numbered(old db)
  claim if was_numbered and succeeds {
    is_filed(Report { position, kind, severity }, result, old db, db, tx.now)
  }

  // The crew's reports are never refused in a section, or in a gap between two.
  claim if was_numbered and row_rules.are_apart(old db) and roles.is_crew(user.role) {
    if is_on_dike(old db, position) { succeeds }
  }

  joined = spot.nearest(access.open_spots(db, user), position, db.plan.reach)
  if joined is none { check_is_on_dike(db, user, position) }

  sighting = Report { position, kind, severity }
  number = joined?.number else (db.spots.size() + 1)
  if joined is none {
    db.spots.insert(number, spot.first_sighted(number, sighting, tx.now, db.plan.rechecks))
  } else {
    known = access.one_spot(db, user, number)
    db.spots.put(number, known.with_report(sighting, tx.now, db.plan.rechecks))
  }

  text: Text = "Reported a {kind.name} at {meters(position)}"
  db.add_to_log(
    edit tx,
    :reported(position),
    text,
    spot_number: number,
    severity: severity,
    note: note,
  )
  Filed { number, is_new: joined is none }
}

// A position in a gap between sections is on the dike too.
fn check_is_on_dike(db: State, user: User, position: Meter) {
  spans = access.sections(db, user).map(((_, section)) => section.span)
  (some(first), some(last)) = (spans.first(), spans.last())
    else fail calls.invalid("A duty officer has to enter the dike's sections first.")

  if position < first.from or position > last.to {
    fail calls.invalid("The dike is {range_text(first.from, last.to)}.", field: "position")
  }
}

// ## What the claims say

pub spec fn is_on_dike(db: State, position: Meter) -> Bool {
  (any _, section in db.sections.contents() { section.span.from <= position })
    and any _, section in db.sections.contents() { position <= section.span.to }
}

pub spec fn is_filed(
  sighting: Report,
  filed: Filed,
  before: State,
  after: State,
  now: Moment,
) -> Bool {
  is_nearest(filed, before, sighting.position)
    and after.spots.differs_only_at(before.spots, filed.number)
    and after.spots.row(filed.number) is some(saved)
    and tells_of(saved, sighting)
    and adds_no_more(before.spots.row(filed.number), saved, sighting)
    and saved.due <= now + after.plan.rechecks.interval(sighting.severity)
}

// It went to the nearest open spot within reach, or else to a new one if there was none.
spec fn is_nearest(filed: Filed, db: State, position: Meter) -> Bool {
  match db.spots.row(filed.number) {
    none => filed.is_new and every _, other in db.spots.contents() {
      other.outcome is not none or other.distance_to(position) > db.plan.reach
    }
    some(joined) => not filed.is_new
      and joined.outcome is none
      and joined.distance_to(position) <= db.plan.reach
      and every _, other in db.spots.contents() {
        other.outcome is not none or other.distance_to(position) >= joined.distance_to(position)
      }
  }
}

spec fn tells_of(saved: Spot, sighting: Report) -> Bool {
  saved.outcome is none
    and saved.from <= sighting.position <= saved.to
    and saved.kinds.has(sighting.kind)
    and not sighting.severity.is_worse_than(saved.severity)
}

spec fn adds_no_more(was: Spot?, saved: Spot, sighting: Report) -> Bool {
  (saved.from == sighting.position or saved.from == was?.from)
    and (saved.to == sighting.position or saved.to == was?.to)
    and (saved.severity == sighting.severity or saved.severity == was?.severity)
    and every kind in saved.kinds {
      kind == sighting.kind or (was is some(earlier) and earlier.kinds.has(kind))
    }
}
