// The words for trouble.

pub table Kind | label: Str {
  leak         | "Leak"
  crack        | "Crack"
}

// From the mildest to the worst.
pub table Severity | label: Str {
  minor            | "Minor"
  serious          | "Serious"
  critical         | "Critical"
}

pub fn Severity.is_worse_than(self, other: Severity) -> Bool { Int(self) > Int(other) }

claim Severity.critical.is_worse_than(:serious) and Severity.serious.is_worse_than(:minor)

// Why an officer closed a spot.
pub table Outcome | label: Str {
  fixed           | "Fixed"
  false_alarm     | "False alarm"
}
