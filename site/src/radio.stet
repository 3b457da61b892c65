// What the forms and the log add for news that comes late, or by radio.
import locale
import ../../src/logbook { Line }
import ../../src/records { Named }
import ./sending { CountingNotice, MinutesAgoField, sender }

// `chosen` is someone's id, or is empty for the option that's labeled `blank`.
pub view CrewChoice(label: Str, blank: Str, others: [Named], edit chosen: Text, ...select) {
  <div>
    <label>
      {label}
      <select value={edit @chosen} ...>
        <option value="">{blank}</option>
        for person in others { <option value={person.id}>{person.name}</option> }

        // Otherwise their news would be saved as the officer's own.
        if @chosen != "" and not others.any(person => person.id == @chosen) {
          <option value={@chosen}>"Someone who has left the crew"</option>
        }
      </select>
    </label>
  </div>
}

// When a report or a recheck was seen, and who by.
pub view SightingSource(
  is_officer: Bool,
  others: [Named],
  edit minutes_ago: Text,
  edit for_id: Text,
  sending: sender,
) {
  <div class="fields">
    <MinutesAgoField typed={edit @minutes_ago} sending={sending}/>
    if is_officer {
      <CrewChoice label="Radioed in by" blank="Myself" others={others} chosen={edit @for_id}/>
    }
  </div>

  // The form reads this, since the select would be a missing field or a blank choice.
  <input type="hidden" name="for_id" value={if is_officer { @for_id } else { "" }}/>
  <CountingNotice sending={sending}/>
}

pub fn radio_note(line: Line) -> Text? {
  seen = if line.seen_at is some(at) and at < line.at { some(locale.date_time(at)) } else { none }

  match (line.acted_for, seen) {
    (some(name), some(time)) => "For {name}, seen {time}"
    (some(name), none) => "For {name}"
    (none, some(time)) => "Seen {time}"
    (none, none) => none
  }
}

pub view RadioNote(line: Line) {
  if radio_note(line) is some(note) { <p class="radio-note">{note}</p> }
}
