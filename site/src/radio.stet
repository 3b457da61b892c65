// What the forms and the log add for news that comes late, or by radio.
import locale
import ../../src/logbook { Line }
import ./layout { NumberField }

pub view MinutesAgoField(...NumberField) {
  <NumberField label="Minutes ago" unit="min" name="minutes_ago" .../>
}

pub view RadioNote(line: Line) {
  if line.seen_at is some(at) and at < line.at {
    <p class="note radio-note">"Seen {locale.date_time(at)}"</p>
  }
}
