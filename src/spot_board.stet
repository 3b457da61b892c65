// What the crew sees of the trouble spots.
import fields
import server/backend { Now, User }
import ../share/plan { Minutes, Rechecks }
import ../share/span { Meter, Span }
import ../share/trouble { Kind, Outcome, Severity }
import ./access
import ./logbook { Line }
import ./news { SeenSpot }
import ./records { Section }
import ./roles
import ./sightings
import ./spot { Spot }
import ./state { State }

pub data SpotView {
  key number: Int,
  from: Meter,
  to: Meter,
  sections: List<Text>,  // The names of those that it's in, or at the end of.
  kinds: List<Kind>,
  severity: Severity,
  is_worsening: Bool,
  is_overdue: Bool,
  // The server counts these, so a phone whose clock is wrong still shows the right time. They're
  // zero or less once it's overdue.
  minutes_left: Int,
  due: Moment,
  every_minutes: Minutes?,  // How often it's rechecked, if it's open and has its own time.
  sightings: Int,
  outcome: Outcome?,
}

pub SpotView is fields.Fields

export query all(user: User, db: State, now: Now) -> List<SpotView> {
  sections = access.sections(db, user)
  closed =
    access.closed_spots(db, user).map(saved => spot_view(saved, sections, db.plan.rechecks, now))
  urgent_first(db, user, now) + closed
}

// `history` has the latest entries, and `seen` counts them all.
pub data SpotDetail {
  spot: SpotView,
  own_minutes: Minutes?,
  seen: SeenSpot,
  history: List<Line>,
  may_close: Bool,
}

export query one(user: User, db: State, now: Now, number: Int) -> SpotDetail {
  claim succeeds == (roles.is_crew(user.role) and db.spots.row(number) is not none)
  claim if succeeds {
    db.spots.row(number) is some(saved)
      and shows(result.spot, saved, db.plan.rechecks, now)
      and result.own_minutes == saved.own_minutes
  }

  found = access.one_spot(db, user, number)
  SpotDetail {
    spot: spot_view(found, access.sections(db, user), db.plan.rechecks, now),
    own_minutes: found.own_minutes,
    seen: SeenSpot(db, number),
    history: logbook.lines(access.history(db, user, number, logbook.most_shown)),
    may_close: access.may_close_spots(user),
  }
}

// The open spot that a report at this position would join.
export query nearby(user: User, db: State, now: Now, position: Meter?) -> SpotView? {
  access.check_is_crew(user)
  found = try sightings.spot_to_join(db, user, try position)
  spot_view(found, access.sections(db, user), db.plan.rechecks, now)
}

// The open spots that touch `span`, or else all of them, with the most urgent first.
pub fn urgent_first(db: State, user: User, now: Moment, span: Span? = none) -> List<SpotView> {
  claim if succeeds {
    lists_open_spots(result, db, now, span) and is_urgent_first(result)
  }

  spots = access.open_spots(db, user).filter(it => span is not some(part) or it.touches(part))
  sections = access.sections(db, user)
  spot.by_urgency(spots, now).map(saved => spot_view(saved, sections, db.plan.rechecks, now))
}

fn spot_view(
  saved: Spot,
  sections: [(Text, Section)],
  rechecks: Rechecks,
  now: Moment,
) -> SpotView {
  claim shows(result, saved, rechecks, now)

  touched = sections.filter(((_, section)) => saved.touches(section.span))
  has_own_time = saved.is_open() and saved.own_minutes is not none
  SpotView {
    number: saved.number,
    from: saved.from,
    to: saved.to,
    sections: touched.map(((_, section)) => section.name),
    kinds: saved.kinds,
    severity: saved.severity,
    is_worsening: saved.is_open() and saved.worsened_at is not none,
    is_overdue: saved.is_overdue(now),
    minutes_left: if saved.is_open() { (saved.due - now).ms().ceil_div(60_000) } else { 0 },
    due: saved.due,
    every_minutes: if has_own_time { some(saved.minutes(saved.severity, rechecks)) } else { none },
    sightings: saved.sightings,
    outcome: saved.outcome,
  }
}

// ## What the claims say

// What the officer acts on is true of the saved spot. It's overdue from the moment that it's due.
spec fn shows(shown: SpotView, saved: Spot, rechecks: Rechecks, now: Moment) -> Bool {
  is_open = saved.outcome is none
  (shown.number, shown.from, shown.to) == (saved.number, saved.from, saved.to)
    and shown.kinds == saved.kinds
    and (shown.severity, shown.due, shown.outcome) == (saved.severity, saved.due, saved.outcome)
    and shown.is_overdue == (is_open and now >= saved.due)
    and shown.is_worsening == (is_open and saved.worsened_at is not none)
    and match saved.own_minutes {
      some(own) if is_open => shown.every_minutes == min(own, rechecks.minutes(saved.severity))
      else => shown.every_minutes is none
    }
    and if is_open {
      0 <= shown.minutes_left * 60_000 - (saved.due - now).ms() < 60_000
    }
}

spec fn is_wanted(saved: Spot, span: Span?) -> Bool {
  saved.outcome is none
    and if span is some(part) { saved.from <= part.to and saved.to >= part.from }
}

// No open spot is left out, and nothing else is listed.
pub spec fn lists_open_spots(listed: [SpotView], db: State, now: Moment, span: Span?) -> Bool {
  (every _, saved in db.spots.contents() {
    if is_wanted(saved, span) {
      any shown in listed { shows(shown, saved, db.plan.rechecks, now) }
    }
  })
    and every shown in listed {
      any _, saved in db.spots.contents() {
        is_wanted(saved, span) and shows(shown, saved, db.plan.rechecks, now)
      }
    }
}

pub spec fn is_urgent_first(listed: [SpotView]) -> Bool {
  every j in 0..listed.size {
    every i in 0..j { may_come_before(listed[i], listed[j]) }
  }
}

// The overdue spots come first, from the worst down, and then by how long they've waited. The rest
// follow in the order that they're due.
spec fn may_come_before(first: SpotView, second: SpotView) -> Bool {
  match (first.is_overdue, second.is_overdue) {
    (true, true) => first.severity.is_worse_than(second.severity)
      or (first.severity == second.severity and first.due <= second.due)
    (true, false) => true
    (false, true) => false
    (false, false) => first.due <= second.due
  }
}
