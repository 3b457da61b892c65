// The words for trouble.

pub table Kind | label: Str {
  leak         | "Leak"
  crack        | "Crack"
}

// From the mildest to the worst.
pub table Severity | label: Str {
  minor            | "Minor"
  serious          | "Serious"
  critical         | "Critical"
}

pub fn Severity.is_worse_than(self, other: Severity) -> Bool { Int(self) > Int(other) }

// The rules and the code both compare severities this way, so only this would notice a slip in it.
claim every one: Severity {
  every other: Severity {
    one.is_worse_than(other)
      == ((one, other) is (:serious, :minor) | (:critical, :minor) | (:critical, :serious))
  }
}

// Why an officer closed a spot.
pub table Outcome | label: Str {
  fixed           | "Fixed"
  false_alarm     | "False alarm"
}
