fn minute(count: Int) -> Moment { Moment.epoch() + 1m * count }

fn pass(from: Meter, to: Meter, at: Int) -> Pass {
  Pass { span: Span { from, to }, at: minute(at) }
}

const section = Span { from: 100, to: 200 }

test "a section that nobody has walked is one unseen stretch" {
  whole = Stretch { span: section, last_walked: none, is_walked: false }
  expect survey(section, [], minute(0)) == Coverage { stretches: [whole], walked: 0, unseen: 100 }
}

test "meters that are walked twice count once, and those outside the section not at all" {
  passes = [pass(130, 160, 2), pass(50, 140, 1), pass(135, 138, 3), pass(190, 300, 1)]
  coverage = survey(section, passes, minute(0))
  expect (coverage.walked, coverage.unseen) == (70, 30)
  expect coverage.stretches.map(it => it.span.to) == [130, 135, 138, 160, 190, 200]
}

test "a walk that has lapsed leaves its meters unseen, but says when they were last walked" {
  lapsed = Stretch { span: section, last_walked: minute(5), is_walked: false }
  expect survey(section, [pass(100, 200, 5)], minute(5)).stretches == [lapsed]
}

type Near = Int where 0 <= it <= 30
data Drawn { from: Near, extra: Near, at: Near }

test "each meter matches a count that goes meter by meter" (drawn: List<Drawn>, cutoff: Near) {
  passes = drawn.map(it => pass(it.from, it.from + it.extra + 1, it.at))
  coverage = survey(Span { from: 5, to: 45 }, passes, minute(cutoff))
  var walked = 0
  for meter in 5..45 {
    newest = drawn.filter(it => it.from <= meter <= it.from + it.extra).map(it => it.at).max()
    [stretch] = coverage.stretches.filter(it => it.span.has(meter)) else panic("not in one stretch")
    expect stretch.last_walked == newest.map(at => minute(at))
    if (newest else 0) > cutoff { walked += 1 }
  }

  expect (coverage.walked, coverage.unseen) == (walked, 40 - walked)
  for i in 1..coverage.stretches.size {
    expect coverage.stretches[i - 1].last_walked != coverage.stretches[i].last_walked
  }
}

// A survey that compared each pass with every other would run out of time here.
type Layout = apart | staggered | nested | all_alike | under_one

test "100,000 passes are surveyed in time, however they lie and whichever is the newest" {
  (layout, direction) =
    (each(Layout.apart, :staggered, :nested, :all_alike, :under_one), each(1, -1))
  count = 100_000
  passes = List.filled_by(count, i => {
    (from, to) = match layout {
      :apart => (2 * i, 2 * i + 1)
      :staggered => (i, count + i)
      :nested => (i, 2 * count - i)
      :all_alike => (1, count)
      :under_one => if i == 0 { (0, 2 * count) } else { (2 * i, 2 * i + 1) }
    }

    pass(from, to, count + direction * i)
  })

  coverage = survey(Span { from: 0, to: 2 * count }, passes, minute(0))
  expect coverage.unseen == match layout {
    :apart => count
    :staggered => 1
    :nested | :under_one => 0
    :all_alike => count + 1
  }
}
