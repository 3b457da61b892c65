// Warns the crew of the holders who haven't been heard from.
import icons { Icon }
import ../../src/silence { Silent }
import ./check_in { HeardFromButton }
import ./holding { CallButton }
import ./spot_parts { minutes_text }

// When someone leaves the warning, all that's below them moves up, and a second tap would land on
// another person's check-in. So those are paused for a moment.
pub helper check_in_pause(silent: [Silent]) {
  live ids = silent.map(person => person.id)
  var last_ids = @ids
  pub live is_on = pause.running

  action pause() {
    restart if running

    await sleep(2s)
  }

  task follow_warning {
    restart on @ids

    if @last_ids.any(id => not @ids.has(id)) { pause() }
    @last_ids = @ids
  }
}

pub view SilenceWarning(silent: [Silent], is_officer: Bool, is_paused: Bool) {
  if not silent.is_empty() {
    <div class="alert danger silence">
      <h2 role="alert">
        <Icon name={icons.radio}/>
        "{silent.size.with_noun("person has", "people have")} gone silent"
      </h2>
      <ul>
        for person in silent {
          <li>
            <p>
              <strong>{person.name}</strong>
              " in {person.sections.join(", ")}: no word for {minutes_text(person.minutes)}"
            </p>
            if is_officer and not person.is_me {
              if person.phone is some(phone) { <CallButton name={person.name} phone={phone}/> }
              <HeardFromButton person_id={person.id} name={person.name} is_paused={is_paused}/>
            }
          </li>
        }
      </ul>
    </div>
  }
}
