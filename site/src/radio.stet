// What the forms and the log add for news that comes late, or by radio.
import locale
import ../../src/logbook { Line }
import ./layout { NumberField }

// It starts blank, since a form that's left by a link only gets its entries back if no field began
// with a value. While it's blank it shows 0 and has no name, so the call takes its default of 0.
pub view MinutesAgoField(edit typed: Text) {
  <NumberField
    label="Minutes ago"
    unit="min"
    name={if not @typed.is_blank() { "minutes_ago" }}
    placeholder="0"
    is_required={false}
    value={edit @typed}
  />
}

pub view RadioNote(line: Line) {
  if line.seen_at is some(at) and at < line.at {
    <p class="radio-note">"Seen {locale.date_time(at)}"</p>
  }
}
