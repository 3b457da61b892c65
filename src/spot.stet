// A trouble spot, and what each sighting does to it. A *report* is a sighting at a position, by
// someone who may not know of any spot there. A *recheck* is a look at one whole spot.
import ../share/plan { Minutes, Reach, Rechecks }
import ../share/span { Meter, Span }
import ../share/trouble { Kind, Outcome, Severity }

pub data Spot {
  number: Int,  // What the crew calls it on the radio.
  from: Meter,  // The first and the last position that was reported.
  to: Meter,
  kinds: List<Kind>,
  severity: Severity,
  rated_at: Moment,             // The seen time of what opened it, rechecked it or made it worse.
  due: Moment,                  // When it has to be rechecked.
  worsened_at: Moment? = none,  // It's marked as worsening for as long as this is set.
  sightings: Int = 1,
  outcome: Outcome? = none,  // It's open for as long as this is none.
  // The milder ratings that it has had since it was opened, or since a recheck last found it no
  // worse. Their clocks keep running, so that a new plan finds it due as soon as they'd have been.
  outgrown: List<Rating> = [],
  own_minutes: Minutes? = none,  // Its own time between rechecks, if an officer has given it one.
} where from <= to

pub data Rating { severity: Severity, at: Moment }

pub data Report { position: Meter, kind: Kind, severity: Severity }

// A sighting is overtaken if its spot has a report or a recheck that was seen later.
pub data Timing { seen: Moment, saved: Moment, is_overtaken: Bool }

pub fn Spot.is_open(self) -> Bool { @outcome is none }
pub fn Spot.is_overdue(self, now: Moment) -> Bool { @is_open() and @due <= now }

// How often it's rechecked while it's this bad. A time that was chosen for a damp patch mustn't
// hold back the rechecks of the boil that it becomes, so the plan's still applies if that's
// shorter.
pub fn Spot.minutes(self, severity: Severity, rechecks: Rechecks) -> Minutes {
  planned = rechecks.minutes(severity)
  min(@own_minutes else planned, planned)
}

pub fn Spot.interval(self, severity: Severity, rechecks: Rechecks) -> Duration {
  // The other claims get their intervals this way too, so only this would notice a slip in it.
  claim result == match @own_minutes {
    some(own) if 1m * own <= rechecks.interval(severity) => 1m * own
    else => rechecks.interval(severity)
  }

  1m * @minutes(severity, rechecks)
}

// A spot where two sections meet is in both.
pub fn Spot.touches(self, span: Span) -> Bool { @from <= span.to and span.from <= @to }

pub fn Spot.distance_to(self, position: Meter) -> Int {
  claim result == (position.clamp(@from, @to) - position).abs()

  max(0, max(@from - position, position - @to))
}

// One recheck eases all of a spot, so a report doesn't widen it beyond four times the reach.
fn Spot.can_take(self, position: Meter, reach: Reach) -> Bool {
  distance = @distance_to(position)
  @is_open() and distance <= reach and (distance == 0 or @to - @from + distance <= 4 * reach)
}

// Such a sighting only goes in the history.
pub fn Spot.is_old_news(self, found: Severity, timing: Timing) -> Bool {
  timing.is_overtaken and not found.is_worse_than(@severity)
}

pub fn first_sighted(number: Int, report: Report, seen: Moment, rechecks: Rechecks) -> Spot {
  claim result.due == seen + rechecks.interval(report.severity)
  claim result.severity == report.severity and result.worsened_at is none

  Report { position, kind, severity } = report
  due = seen + rechecks.interval(severity)
  Spot { number, from: position, to: position, kinds: [kind], severity, rated_at: seen, due }
}

// A report may be of a damp patch beside a boil that the reporter hasn't noticed. So it can only
// make the spot more urgent.
pub fn Spot.with_report(self, report: Report, timing: Timing, rechecks: Rechecks) -> Spot {
  claim result.due <= @due and not @severity.is_worse_than(result.severity)
  claim if timing.is_overtaken and not report.severity.is_worse_than(@severity) {
    (result.due, result.rated_at, result.outgrown) == (@due, @rated_at, @outgrown)
  } else {
    result.due == min(@due, timing.seen + @interval(report.severity, rechecks))
  }

  claim not report.severity.is_worse_than(result.severity)
  claim result.from <= report.position <= result.to and result.from <= @from and @to <= result.to
  claim result.worsened_at
    == if report.severity.is_worse_than(@severity) { some(timing.saved) } else { @worsened_at }

  var spot = @with_sighting(report.severity, timing, rechecks)
  spot.from = min(@from, report.position)
  spot.to = max(@to, report.position)
  if not @kinds.has(report.kind) { spot.kinds.push(report.kind) }
  spot
}

pub fn Spot.with_recheck(self, found: Severity, timing: Timing, rechecks: Rechecks) -> Spot {
  spec next_look = timing.seen + @interval(found, rechecks)
  claim if found.is_worse_than(@severity) {
    result.severity == found
      and result.due == min(@due, next_look)
      and result.worsened_at == timing.saved
  } else if timing.is_overtaken {
    result == Spot { ..self, sightings: result.sightings }
  } else {
    result.severity == found and result.due == next_look
  }

  claim if not timing.is_overtaken and @severity.is_worse_than(found) { result.worsened_at is none }
  claim if not timing.is_overtaken and found == @severity {
    result.worsened_at == match @worsened_at {
      some(at) if timing.seen < at + rechecks.interval(found) => some(at)
      else => none
    }
  }

  if timing.is_overtaken or found.is_worse_than(@severity) {
    return @with_sighting(found, timing, rechecks)
  }

  // A spot that got worse has to hold steady for the plan's whole interval before it loses its
  // mark.
  steady_for = rechecks.interval(found)
  is_unsettled = found == @severity and @worsened_at is some(at) and timing.seen < at + steady_for
  Spot {
    ..self,
    severity: found,
    rated_at: timing.seen,
    due: timing.seen + @interval(found, rechecks),
    worsened_at: if is_unsettled { @worsened_at } else { none },
    sightings: @sightings + 1,
    outgrown: [],
  }
}

// Counts a sighting that may raise the severity and bring the recheck forward, but never the
// reverse.
fn Spot.with_sighting(self, found: Severity, timing: Timing, rechecks: Rechecks) -> Spot {
  counted = Spot { ..self, sightings: @sightings + 1 }
  if @is_old_news(found, timing) { return counted }
  spot = Spot { ..counted, due: min(@due, timing.seen + @interval(found, rechecks)) }
  if not found.is_worse_than(@severity) { return spot }
  outgrown = @outgrown + [Rating { severity: @severity, at: @rated_at }]
  Spot { ..spot, severity: found, rated_at: timing.seen, worsened_at: timing.saved, outgrown }
}

// When the plan changes, a shorter interval applies at once, and a longer one waits for the next
// recheck.
pub fn Spot.with_plan(self, rechecks: Rechecks) -> Spot {
  claim identical(result, Spot { ..self, due: result.due })
  claim result.due <= @due and result.due <= @rated_at + @interval(@severity, rechecks)
  claim every rating in @outgrown {
    result.due <= rating.at + @interval(rating.severity, rechecks)
  }

  claim result.due == @due
    or result.due == @rated_at + @interval(@severity, rechecks)
    or any rating in @outgrown {
      result.due == rating.at + @interval(rating.severity, rechecks)
    }

  var due = min(@due, @rated_at + @interval(@severity, rechecks))
  for rating in @outgrown {
    due = min(due, rating.at + @interval(rating.severity, rechecks))
  }

  Spot { ..self, due }
}

// A change to its own time applies as a change of plan does.
pub fn Spot.with_own_time(self, own_minutes: Minutes?, rechecks: Rechecks) -> Spot {
  claim identical(result, Spot { ..self, own_minutes, due: result.due }) and result.due <= @due
  claim result.due == Spot { ..self, own_minutes }.with_plan(rechecks).due

  Spot { ..self, own_minutes }.with_plan(rechecks)
}

// Nobody ever buys time by saying that things are worse: whatever a spot is like, the worse of two
// possible sightings doesn't leave it with the later recheck.
pub proof fn worse_is_never_later(
  spot: Spot,
  mild: Report,
  bad: Report,
  timing: Timing,
  rechecks: Rechecks,
) {
  require bad.severity.is_worse_than(mild.severity)
  claim spot.with_report(bad, timing, rechecks).due <= spot.with_report(mild, timing, rechecks).due
  claim spot.with_recheck(bad.severity, timing, rechecks).due
    <= spot.with_recheck(mild.severity, timing, rechecks).due
}

// Nor do they if the officer changes the plan afterward.
pub proof fn worse_is_never_later_under_a_new_plan(
  spot: Spot,
  mild: Report,
  bad: Report,
  timing: Timing,
  rechecks: Rechecks,
  next: Rechecks,
) {
  require bad.severity.is_worse_than(mild.severity)
  claim spot.with_report(bad, timing, rechecks).with_plan(next).due <= spot.with_plan(next).due
  claim spot.with_report(bad, timing, rechecks).with_plan(next).due
    <= spot.with_report(mild, timing, rechecks).with_plan(next).due
  claim spot.with_recheck(bad.severity, timing, rechecks).with_plan(next).due
    <= spot.with_recheck(mild.severity, timing, rechecks).with_plan(next).due
}

// Or if the officer gives the spot its own time afterward.
pub proof fn worse_is_never_later_under_its_own_time(
  spot: Spot,
  mild: Report,
  bad: Report,
  timing: Timing,
  rechecks: Rechecks,
  own: Minutes?,
) {
  require bad.severity.is_worse_than(mild.severity)
  claim spot.with_report(bad, timing, rechecks).with_own_time(own, rechecks).due
    <= spot.with_own_time(own, rechecks).due
  claim spot.with_report(bad, timing, rechecks).with_own_time(own, rechecks).due
    <= spot.with_report(mild, timing, rechecks).with_own_time(own, rechecks).due
  claim spot.with_recheck(bad.severity, timing, rechecks).with_own_time(own, rechecks).due
    <= spot.with_recheck(mild.severity, timing, rechecks).with_own_time(own, rechecks).due
}

// The nearest spot that can take a report there. Of two that are as near, it's the first.
pub fn nearest(spots: [Spot], position: Meter, reach: Reach) -> Spot? {
  claim (result is none) == every spot in spots { not spot.can_take(position, reach) }
  claim if result is some(found) {
    spots.has(found) and found.can_take(position, reach) and every spot in spots {
      not spot.can_take(position, reach)
        or found.distance_to(position) <= spot.distance_to(position)
    }
  }

  near = spots.filter(spot => spot.can_take(position, reach))
  near.min_by(spot => spot.distance_to(position))
}

// The overdue spots come first, from the worst down, and then by how long they've waited. The rest
// follow in the order that they're due. spot_board.stet claims that of the lists that are sent.
pub fn by_urgency(spots: [Spot], now: Moment) -> List<Spot> {
  claim is_permutation(result, spots)
  claim every i in 1..result.size {
    result[i - 1].is_overdue(now) or not result[i].is_overdue(now)
  }

  spots.sorted_by(spot => (if spot.is_overdue(now) { -Int(spot.severity) } else { 1 }, spot.due))
}
