// What the crew sees of the trouble spots.
import fields
import server/backend { Now, User }
import ../share/span { Meter, Span }
import ../share/trouble { Kind, Outcome, Severity }
import ./access
import ./follow_up { SeenSpot }
import ./logbook { Line }
import ./records { Section }
import ./spot { Spot }
import ./state { State }

pub data SpotView {
  key number: Int,
  from: Meter,
  to: Meter,
  sections: List<Text>,  // The names of those that it's in, or at the end of.
  kinds: List<Kind>,
  severity: Severity,
  is_worsening: Bool,
  is_overdue: Bool,
  // The server counts these, so a phone whose clock is wrong still shows the right time. They're
  // zero or less once it's overdue.
  minutes_left: Int,
  due: Moment,
  sightings: Int,
  outcome: Outcome?,
}

pub SpotView is fields.Fields

export query all(user: User, db: State, now: Now) -> List<SpotView> {
  sections = access.sections(db, user)
  closed = access.closed_spots(db, user).map(saved => spot_view(saved, sections, now))
  urgent_first(db, user, now) + closed
}

pub data SpotDetail { spot: SpotView, seen: SeenSpot, history: List<Line>, may_close: Bool }

export query one(user: User, db: State, now: Now, number: Int) -> SpotDetail {
  SpotDetail {
    spot: spot_view(access.one_spot(db, user, number), access.sections(db, user), now),
    seen: SeenSpot(db, number),
    history: logbook.lines(access.history(db, user, number)),
    may_close: access.may_close_spots(user),
  }
}

// The open spot that a report at this position would join.
export query nearby(user: User, db: State, now: Now, position: Meter?) -> SpotView? {
  spots = access.open_spots(db, user)
  found = try spot.nearest(spots, try position, db.plan.reach)
  spot_view(found, access.sections(db, user), now)
}

// The open spots that touch `span`, or else all of them, with the most urgent first.
pub fn urgent_first(db: State, user: User, now: Moment, span: Span? = none) -> List<SpotView> {
  spots = access.open_spots(db, user).filter(it => span is not some(part) or it.touches(part))
  sections = access.sections(db, user)
  spot.by_urgency(spots, now).map(saved => spot_view(saved, sections, now))
}

fn spot_view(saved: Spot, sections: [(Text, Section)], now: Moment) -> SpotView {
  touched = sections.filter(((_, section)) => saved.touches(section.span))
  SpotView {
    number: saved.number,
    from: saved.from,
    to: saved.to,
    sections: touched.map(((_, section)) => section.name),
    kinds: saved.kinds,
    severity: saved.severity,
    is_worsening: saved.is_open() and saved.worsened_at is not none,
    is_overdue: saved.is_overdue(now),
    minutes_left: if saved.is_open() { (saved.due - now).ms().ceil_div(60_000) } else { 0 },
    due: saved.due,
    sightings: saved.sightings,
    outcome: saved.outcome,
  }
}
