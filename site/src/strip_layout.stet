// Where things go on a strip. Places and widths are in percent of the strip's width.
import ../../share/span { Span }

pub fn place(extent: Span, meter: Int) -> F64 { width(extent, meter - extent.from) }
pub fn width(extent: Span, length: Int) -> F64 { 100.0 * F64(length) / F64(extent.length()) }

const most_sections_per_row = 8

// Shares the sections evenly among as few rows as will hold them.
pub fn sections_per_row(count: Int) -> Int {
  require count > 0

  count.ceil_div(count.ceil_div(most_sections_per_row))
}

// The row that a position is drawn in, given where each starts. One that's before them all goes in
// the first.
pub fn row_of(starts: [Int], meter: Int) -> Int {
  starts.find_last_where(start => start <= meter) else 0
}

// Round positions to label the ruler with. There are at most nine.
pub fn ticks(extent: Span) -> List<Int> {
  step = round_step(extent.length().ceil_div(8))
  var found = List<Int>()
  for count in extent.from.ceil_div(step)..=extent.to / step { found.push(count * step) }
  found
}

// The first of 1, 2, 5, 10, 20, 50 and so on that's at least `least`.
fn round_step(least: Int) -> Int {
  var power = 1
  while 5 * power < least { power *= 10 }
  if least <= power { power } else if least <= 2 * power { 2 * power } else { 5 * power }
}

// Gives each pin a lane, so that no two in one lane are less than `gap` apart. Earlier pins get the
// lower lanes, which are nearer to the dike.
pub fn lanes(places: [F64], gap: F64) -> List<Int> {
  var given = List<Int>()
  for here in places {
    var taken = Set<Int>(), lane = 0
    for i, other_lane in given {
      if (places[i] - here).abs() < gap { taken.add(other_lane) }
    }

    while taken.has(lane) { lane += 1 }
    given.push(lane)
  }

  given
}

expect [1, 8, 9, 60].map(sections_per_row) == [1, 8, 5, 8]
expect [0, 100, 499, 500, 9_000].map(meter => row_of([100, 500], meter)) == [0, 0, 0, 1, 1]
expect place(Span { from: 1_000, to: 1_600 }, 1_150) == 25.0
expect ticks(Span { from: 0, to: 1_600 }) == [0, 200, 400, 600, 800, 1_000, 1_200, 1_400, 1_600]
expect ticks(Span { from: 1_250, to: 4_100 }) == [1_500, 2_000, 2_500, 3_000, 3_500, 4_000]
expect ticks(Span { from: 7, to: 8 }) == [7, 8]
expect lanes([50.0, 52.0, 10.0, 48.5, 54.5], 4.0) == [0, 1, 0, 2, 0]
