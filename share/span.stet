// Positions on the dike. Each is a whole number of meters from the dike's start.
import json { Json }

// The upper limit is longer than any dike, and only keeps a typing mistake from being saved.
pub type Meter = Int where 0 <= it <= 9_999_999, "Enter whole meters, from 0 to 9,999,999."

// The meters from `from` up to, but not including, `to`.
pub data Span { from: Meter, to: Meter } where from < to

pub Span is Json

pub fn Span.length(self) -> Int { @to - @from }
pub fn Span.has(self, meter: Int) -> Bool { @from <= meter < @to }

pub fn Span.contains(self, other: Span) -> Bool { @from <= other.from and other.to <= @to }

pub fn Span.overlaps(self, other: Span) -> Bool {
  claim result == any meter: Int { @has(meter) and other.has(meter) }

  @from < other.to and other.from < @to
}

pub fn Span.text(self) -> Text { range_text(@from, @to) }

pub fn range_text(from: Int, to: Int) -> Text {
  if from == to { meters(from) } else { "{from.with_commas()}–{meters(to)}" }
}

pub fn meters(count: Int) -> Text { "{count.with_commas()} m" }

expect Span { from: 800, to: 1_250 }.text() == "800–1,250 m"
expect not Span { from: 0, to: 800 }.overlaps(Span { from: 800, to: 900 })
