// News comes late, so each walk, report and recheck says how long ago it was seen.

pub type MinutesAgo = Int where 0 <= it <= 720, "Enter whole minutes, from 0 to 720."

pub fn seen_time(saved_at: Moment, minutes_ago: MinutesAgo) -> Moment {
  saved_at - 1m * minutes_ago
}
