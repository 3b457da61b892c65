// What the forms for a report and a recheck share. Their screens await all that these show, since
// the signal may have gone by the time that it's needed.
import icons { Icon }
import router
import tab
import widgets/toasts
import ../../share/trouble { Kind, Severity }
import ../../src/sightings { Filed }

// What each severity looks like, so that two volunteers rate the same trouble alike.
table signs(kind: Kind, severity: Severity) -> Str {
  :leak  | :minor    => "A damp patch, or a clear trickle."
  :leak  | :serious  => "A steady flow of clear water, or soft ground."
  :leak  | :critical => "Muddy water, or sand welling up."
  :crack | :minor    => "Narrow, dry and shallow."
  :crack | :serious  => "Wider than a finger, or growing."
  :crack | :critical => "Wet, or with one side sinking or sliding."
}

pub view SeverityChoice(legend: Str, kinds: [Kind], duty_phone: Str, edit chosen: Severity?) {
  // A hidden tab doesn't follow changes, and may have no signal by the time that it's shown.
  task keep_duty_phone_current {
    run while not tab.visible

    loop {
      await sleep(30s)
      Server.refresh()
    }
  }

  <fieldset class="choices stacked">
    <legend>{legend}</legend>
    for severity in Severity.all {
      <label class="choice {severity.name}">
        <input
          type="radio"
          name="severity"
          value={severity.name}
          aria-label={severity.label}
          required
          checked={@chosen == severity}
          on.change={@chosen = severity}
        />
        <span>
          <strong>{severity.label}</strong>
          for kind in kinds { <small>{signs(kind, severity)}</small> }
        </span>
      </label>
    }
  </fieldset>
  if @chosen is some(:critical) { <CallForHelp duty_phone={duty_phone}/> }
}

view CallForHelp(duty_phone: Str) {
  <p class="alert danger">
    <Icon name={icons.triangle_alert}/>
    <span>
      "Get to safe ground first, and tell the duty officer yourself. Don't rely on this app alone. "
      if not duty_phone.is_blank() {
        <a href="tel:{duty_phone}">"Call {duty_phone}"</a>
      }
    </span>
  </p>
}

pub view NoteField(...textarea) {
  <div><label>"Note (optional)" <textarea name="note" rows="2" ...></textarea></label></div>
}

pub fn show_saved(news: Str, is_old_news: Bool) {
  if is_old_news {
    toasts.show(
      "{news}, but someone has seen it since. Its severity and due time stay as they are."
    )
  } else {
    toasts.show("{news}.", kind: :success)
  }
}

// Tells a report's sender which spot it went to, and takes them there.
pub fn show_filed(filed: Filed) {
  news = if filed.is_new { "opened" } else { "was added to" }
  show_saved("Your report {news} spot {filed.number}", filed.is_old_news)
  router.push("/spots/{filed.number}")
}
