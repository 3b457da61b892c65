// The fields that a report and a recheck share. Their screens await all that these show, since
// the signal may have gone by the time that it's needed.
import icons { Icon }
import ../../share/trouble { Kind, Severity }
import ../../src/records { Named }
import ./crew_choice { CrewChoice }
import ./sending { CountingNotice, MinutesAgoField, sender }

// What each severity looks like, so that two volunteers rate the same trouble alike.
table signs(kind: Kind, severity: Severity) -> Str {
  :leak  | :minor    => "A damp patch, or a clear trickle."
  :leak  | :serious  => "A steady flow of clear water, or soft ground."
  :leak  | :critical => "Muddy water, or sand welling up."
  :crack | :minor    => "Narrow, dry and shallow."
  :crack | :serious  => "Wider than a finger, or growing."
  :crack | :critical => "Wet, or with one side sinking or sliding."
}

pub view SeverityChoice(legend: Str, kinds: [Kind], duty_phone: Str, edit chosen: Severity?) {
  <fieldset class="choices stacked">
    <legend>{legend}</legend>
    for severity in Severity.all {
      <label class="choice {severity.name}">
        <input
          type="radio"
          name="severity"
          value={severity.name}
          aria-label={severity.label}
          required
          checked={@chosen == severity}
          on.change={@chosen = severity}
        />
        <span>
          <strong>{severity.label}</strong>
          for kind in kinds { <small>{signs(kind, severity)}</small> }
        </span>
      </label>
    }
  </fieldset>
  if @chosen is some(:critical) { <CallForHelp duty_phone={duty_phone}/> }
}

view CallForHelp(duty_phone: Str) {
  <p class="alert danger">
    <Icon name={icons.triangle_alert}/>
    <span>
      "Get to safe ground first, and tell the duty officer yourself. Don't rely on this app alone. "
      if not duty_phone.is_blank() {
        <a href="tel:{duty_phone}">"Call {duty_phone}"</a>
      }
    </span>
  </p>
}

// When a report or a recheck was seen, and who by. `form.reset()` clears both.
pub view SightingSource(is_officer: Bool, others: [Named], sending: sender) {
  var for_id = ""

  <div class="fields">
    <MinutesAgoField sending={sending}/>
    if is_officer {
      <CrewChoice label="Radioed in by" blank="Myself" others={others} chosen={edit @for_id}/>
    }
  </div>

  // The form reads this, since the select would be a missing field or a blank choice.
  <input
    type="hidden"
    name="for_id"
    value={if is_officer { @for_id } else { "" }}
    on.reset={@for_id = ""}
  />
  <CountingNotice sending={sending}/>
}

pub view NoteField(...textarea) {
  <div><label>"Note (optional)" <textarea name="note" rows="2" ...></textarea></label></div>
}
