// Minor trouble is rechecked every 240 minutes, serious every 60, and critical every 20.
const usual = Rechecks {}

fn minute(count: Int) -> Moment { Moment.epoch() + 1m * count }

// A sighting that's saved as it's seen.
fn live_at(count: Int) -> Timing {
  Timing { seen: minute(count), saved: minute(count), is_overtaken: false }
}

fn leak(severity: Severity, position: Meter = 500) -> Report {
  Report { position, kind: :leak, severity }
}

fn spot_of(report: Report, at: Int = 0, number: Int = 1) -> Spot {
  first_sighted(number, report, minute(at), usual)
}

test "a worse sighting brings the recheck forward, unless it's due sooner already" {
  minor = spot_of(leak(:minor))
  expect minor.due == minute(240)
  expect minor.with_report(leak(:serious), live_at(30), usual).due == minute(90)
  expect minor.with_report(leak(:serious), live_at(230), usual).due == minute(240)
  expect minor.with_recheck(:critical, live_at(30), usual).due == minute(50)
  expect minor.with_recheck(:critical, live_at(300), usual).is_overdue(minute(300))
}

test "a milder report beside a spot widens it, and changes neither its severity nor its recheck" {
  crack = Report { position: 480, kind: :crack, severity: :minor }
  critical = spot_of(leak(:critical))
  expect critical.with_report(crack, live_at(15), usual)
    == Spot { ..critical, from: 480, kinds: [:leak, :crack], sightings: 2 }
}

test "a recheck that's no worse restarts the clock" {
  serious = spot_of(leak(:serious))
  expect serious.with_recheck(:serious, live_at(70), usual).due == minute(130)
  expect serious.with_recheck(:minor, live_at(70), usual).due == minute(310)
}

test "a spot is worsening until it eases, or has held steady for a whole interval" {
  worse = spot_of(leak(:minor)).with_report(leak(:serious), live_at(10), usual)
  confirmed = worse.with_recheck(:serious, live_at(69), usual)
  expect confirmed.worsened_at == minute(10)
  expect confirmed.with_report(leak(:minor), live_at(70), usual).worsened_at == minute(10)
  expect confirmed.with_recheck(:serious, live_at(70), usual).worsened_at is none
  expect worse.with_recheck(:minor, live_at(11), usual).worsened_at is none
}

test "a new plan counts from when the spot was last rated, and never puts off its recheck" {
  spot = spot_of(leak(:minor)).with_report(leak(:serious), live_at(10), usual)
  expect spot.with_plan(Rechecks { serious: 30 }).due == minute(40)
  expect spot.with_plan(Rechecks { serious: 120 }).due == minute(70)
}

test "a spot that got worse is due under a new plan as soon as if it hadn't" {
  serious = spot_of(leak(:minor)).with_report(leak(:serious), live_at(50), usual)
  critical = serious.with_recheck(:critical, live_at(55), usual)
  expect each(copy serious, copy critical).with_plan(Rechecks { minor: 60 }).due == minute(60)

  // A recheck that finds it no worse restarts every clock.
  confirmed = serious.with_recheck(:serious, live_at(55), usual)
  expect confirmed.with_plan(Rechecks { minor: 60 }).due == minute(115)
}

test "a spot's own time applies at once if it brings the recheck forward, and otherwise waits" {
  watched = spot_of(leak(:serious)).with_own_time(15, usual)
  expect watched.due == minute(15)

  (next, due) = each((some(Minutes(40)), 55), (none, 75))
  changed = watched.with_own_time(next, usual)
  expect changed.due == minute(15)
  expect changed.with_recheck(:serious, live_at(15), usual).due == minute(due)
}

test "a spot's own time never makes its rechecks rarer than the plan's" {
  minor = spot_of(leak(:minor)).with_own_time(120, usual)
  expect minor.due == minute(120)
  expect minor.with_plan(Rechecks { minor: 90 }).due == minute(90)

  critical = minor.with_report(leak(:critical), live_at(10), usual)
  expect critical.due == minute(30)
  expect critical.with_recheck(:critical, live_at(30), usual).due == minute(50)
  expect critical.with_recheck(:minor, live_at(30), usual).due == minute(150)
}

test "a spot that got worse is due under its own time as soon as if it hadn't" {
  serious = spot_of(leak(:minor)).with_report(leak(:serious), live_at(20), usual)
  expect serious.with_own_time(30, usual).due == minute(30)

  confirmed = serious.with_recheck(:serious, live_at(25), usual)
  expect confirmed.with_own_time(30, usual).due == minute(55)
}

test "a spot with its own time has to hold steady for the plan's interval" {
  watched = spot_of(leak(:minor)).with_own_time(15, usual)
  worse = watched.with_report(leak(:serious), live_at(10), usual)
  expect worse.with_recheck(:serious, live_at(69), usual).worsened_at == minute(10)
  expect worse.with_recheck(:serious, live_at(70), usual).worsened_at is none
}

test "a report joins the nearest open spot within reach, and the first of two that are as near" {
  closed = Spot { ..spot_of(leak(:minor, 520), number: 3), outcome: :fixed }
  spots = [spot_of(leak(:minor, 500)), spot_of(leak(:minor, 540), number: 2), closed]
  joined =
    [474, 475, 520, 521, 565, 566].map(position => nearest(spots, position, 25)?.number else 0)
  expect joined == [0, 1, 1, 2, 2, 0]
}

test "overdue spots come first, from the worst down, and the rest by when they're due" {
  spots = [
    spot_of(leak(:critical), at: 295, number: 1),  // due at 315
    spot_of(leak(:minor), at: 0, number: 2),       // due at 240
    spot_of(leak(:minor), at: 61, number: 3),      // due at 301
    spot_of(leak(:critical), at: 280, number: 4),  // due at 300
    spot_of(leak(:critical), at: 270, number: 5),  // due at 290
  ]

  expect by_urgency(spots, minute(300)).map(spot => spot.number) == [5, 4, 2, 3, 1]
}
