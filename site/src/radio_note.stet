// What the log and a spot's history add to an entry that came late, or by radio.
import locale
import ../../src/logbook { Line }

pub fn radio_note(line: Line) -> Text? {
  seen = if line.seen_at is some(at) and at < line.at { some(locale.date_time(at)) } else { none }

  match (line.acted_for, seen) {
    (some(name), some(time)) => "For {name}, seen {time}"
    (some(name), none) => "For {name}"
    (none, some(time)) => "Seen {time}"
    (none, none) => none
  }
}

pub view RadioNote(line: Line) {
  if radio_note(line) is some(note) { <p class="radio-note">{note}</p> }
}
