// What's true of the saved rows at all times. `State.invariants` runs these on every change, and on
// all the rows when a new release starts.
//
// Each rule has a spec function, which is about every row, and a plain one, which reads only what
// has changed. It's proved that the second keeps the first true.
import ../share/plan { Rechecks }
import ./sections
import ./spot { Spot }
import ./state { State }

pub proof fn new_state_is_valid() {
  claim are_apart(State {}) and are_numbered(State {}) and are_due_in_time(State {})
}

pub spec fn are_apart(db: State) -> Bool {
  every id: Text {
    every other_id: Text {
      if id != other_id
          and db.sections.row(id) is some(one)
          and db.sections.row(other_id) is some(other) {
        one.span.to <= other.span.from or other.span.to <= one.span.from
      }
    }
  }
}

pub fn sections_stay_apart(before: State, after: State) -> Bool {
  if before.sections.size() == 0 { return all_are_apart(after) }  // as at a start

  after.sections.all_changes(before.sections, (id, was, now) => {
    section = now else return true
    was?.span == section.span or sections.one_in_the_way(after, id, section.span) is none
  })
}

fn all_are_apart(db: State) -> Bool {
  claim result == are_apart(db)

  sections = db.sections.all().to_map()
  sections.all(
    (id, one) => sections.all(
      (other_id, other) => id == other_id or not one.span.overlaps(other.span)
    )
  )
}

// So a new spot can take the next number, and never lands on an old one.
pub spec fn are_numbered(db: State) -> Bool {
  every number: Int {
    if db.spots.row(number) is some(saved) {
      saved.number == number and 1 <= number <= db.spots.size()
    }
  }
}

pub fn spots_stay_numbered(before: State, after: State) -> Bool {
  after.spots.size() >= before.spots.size()
    and after.spots.all_changes(before.spots, (number, was, now) => {
      saved = now else return false
      if was is some(earlier) { return saved.number == earlier.number }
      saved.number == number and 1 <= number <= after.spots.size()
    })
}

pub spec fn are_due_in_time(db: State) -> Bool {
  every number: Int {
    if db.spots.row(number) is some(saved) { is_due_in_time(saved, db.plan.rechecks) }
  }
}

pub fn spots_stay_due_in_time(before: State, after: State) -> Bool {
  rechecks = after.plan.rechecks
  if rechecks != before.plan.rechecks { return all_are_due_in_time(after) }

  // No saved spot is late, but a rule's proof starts from any rows at all.
  after.spots.all_changes(before.spots, (_, was, now) => {
    was_late = was is some(earlier) and not is_due_in_time(earlier, rechecks)
    was_late or now is not some(saved) or is_due_in_time(saved, rechecks)
  })
}

fn all_are_due_in_time(db: State) -> Bool {
  claim result == are_due_in_time(db)

  db.spots.all().values().all(saved => is_due_in_time(saved, db.plan.rechecks))
}

pub fn is_due_in_time(saved: Spot, rechecks: Rechecks) -> Bool {
  if saved.outcome is not none { return true }
  saved.due <= saved.rated_at + rechecks.interval(saved.severity)
    and saved.outgrown.all(rating => saved.due <= rating.at + rechecks.interval(rating.severity))
    and is_due_in_own_time(saved)
}

fn is_due_in_own_time(saved: Spot) -> Bool {
  own = saved.own_minutes else return true
  saved.due <= saved.rated_at + 1m * own
    and saved.outgrown.all(rating => saved.due <= rating.at + 1m * own)
}
