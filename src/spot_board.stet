// What the crew sees of the trouble spots.
import server/backend { Now, User }
import ../share/span { Meter, Span }
import ../share/trouble { Kind, Outcome, Severity }
import ./access
import ./spot { Spot }
import ./state { State }

pub data SpotView {
  key number: Int,
  from: Meter,
  to: Meter,
  sections: List<Text>,  // The names of those that it's in, or at the end of.
  kinds: List<Kind>,
  severity: Severity,
  is_worsening: Bool,
  is_overdue: Bool,
  // The server counts these, so a phone whose clock is wrong still shows the right time. They're
  // zero or less once it's overdue.
  minutes_left: Int,
  due: Moment,
  sightings: Int,
  outcome: Outcome?,
}

// The open spot that a report at this position would join.
export query nearby(user: User, db: State, now: Now, position: Meter?) -> SpotView? {
  spots = access.open_spots(db, user)
  found = try spot.nearest(spots, try position, db.plan.reach)
  views(db, user, now, [found]).first()
}

// The open spots that touch `span`, or else all of them, with the most urgent first.
pub fn urgent_first(db: State, user: User, now: Moment, span: Span? = none) -> List<SpotView> {
  spots = access.open_spots(db, user).filter(it => span is not some(part) or it.touches(part))
  views(db, user, now, spot.by_urgency(spots, now))
}

fn views(db: State, user: User, now: Moment, spots: [Spot]) -> List<SpotView> {
  sections = access.sections(db, user).map(((_, section)) => section)
  spots.map(saved => SpotView {
    number: saved.number,
    from: saved.from,
    to: saved.to,
    sections: sections.filter(section => saved.touches(section.span)).map(section => section.name),
    kinds: saved.kinds,
    severity: saved.severity,
    is_worsening: saved.is_open() and saved.worsened_at is not none,
    is_overdue: saved.is_overdue(now),
    minutes_left: if saved.is_open() { (saved.due - now).ms().ceil_div(60_000) } else { 0 },
    due: saved.due,
    sightings: saved.sightings,
    outcome: saved.outcome,
  })
}
