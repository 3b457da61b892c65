// The officer's plan for how often the dike and its trouble are looked at.
import json { Json }
import ./phone { Phone }
import ./trouble { Severity }

pub type DikeName = Text
  where not it.is_blank() and it.char_count() <= 80, "Enter a name of up to 80 characters."

pub type Minutes = Int where 1 <= it <= 1_440, "Enter from 1 to 1,440 minutes, which is a day."
pub type Reach = Int where 0 <= it <= 500, "Enter from 0 to 500 meters."

// The minutes between rechecks of a spot, for each severity.
pub data Rechecks { minor: Minutes = 240, serious: Minutes = 60, critical: Minutes = 20 }
  where critical <= serious <= minor,
    "Worse trouble has to be rechecked at least as often as milder trouble."

pub fn Rechecks.minutes(self, severity: Severity) -> Minutes {
  match severity {
    :minor => @minor
    :serious => @serious
    :critical => @critical
  }
}

pub fn Rechecks.interval(self, severity: Severity) -> Duration { 1m * @minutes(severity) }

// The rules and the code both get their intervals this way, so only this would notice a slip in it.
pub proof fn intervals_are_as_entered(rechecks: Rechecks) {
  claim rechecks.interval(:minor).ms() == rechecks.minor * 60_000
  claim rechecks.interval(:serious).ms() == rechecks.serious * 60_000
  claim rechecks.interval(:critical).ms() == rechecks.critical * 60_000
}

pub proof fn worse_is_rechecked_as_often(rechecks: Rechecks, one: Severity, other: Severity) {
  claim if one.is_worse_than(other) { rechecks.interval(one) <= rechecks.interval(other) }
}

pub data Plan {
  dike: DikeName = "The dike",
  duty_phone: Phone = "",
  rechecks: Rechecks = Rechecks {},
  walk_minutes: Minutes = 240,  // How long a walk counts, before its meters are unseen again.
  reach: Reach = 25,  // A report joins an open spot that's no more meters away than this.
  check_in_minutes: Minutes = 60,  // A holder is silent once there's been no word for this long.
}

// A walk that was seen by this time has lapsed.
pub fn Plan.walks_count_since(self, now: Moment) -> Moment { now - 1m * @walk_minutes }

pub Plan is Json
pub Rechecks is Json

expect Severity.all.map(severity => Rechecks {}.interval(severity)) == [4h, 1h, 20m]
