// Reporting trouble.
import calls
import server/backend { Tx, User }
import ../share/span { Meter, meters, range_text }
import ../share/trouble { Kind, Severity }
import ./access
import ./records { Note }
import ./spot { Report }
import ./state { State }

// The spot that a report went to.
pub data Filed { number: Int, is_new: Bool }

// Anyone in the crew can report trouble anywhere, whoever holds the section.
export mutation report(
  user: User,
  edit db: State,
  edit tx: Tx,
  position: Meter,
  kind: Kind,
  severity: Severity,
  note: Note,
) -> Filed {
  joined = spot.nearest(access.open_spots(db, user), position, db.plan.reach)
  if joined is none { check_is_on_dike(db, user, position) }

  sighting = Report { position, kind, severity }
  number = joined?.number else (db.spots.size() + 1)
  if joined is none {
    db.spots.insert(number, spot.first_sighted(number, sighting, tx.now, db.plan.rechecks))
  } else {
    known = access.one_spot(db, user, number)
    db.spots.put(number, known.with_report(sighting, tx.now, db.plan.rechecks))
  }

  text: Text = "Reported a {kind.name} at {meters(position)}"
  db.add_to_log(
    edit tx,
    :reported(position),
    text,
    spot_number: number,
    severity: severity,
    note: note,
  )
  Filed { number, is_new: joined is none }
}

// A position in a gap between sections is on the dike too.
fn check_is_on_dike(db: State, user: User, position: Meter) {
  spans = access.sections(db, user).map(((_, section)) => section.span)
  (some(first), some(last)) = (spans.first(), spans.last())
    else fail calls.invalid("A duty officer has to enter the dike's sections first.")

  if position < first.from or position > last.to {
    fail calls.invalid("The dike is {range_text(first.from, last.to)}.", field: "position")
  }
}
