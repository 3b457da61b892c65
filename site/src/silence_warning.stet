// Warns the crew of the holders who haven't been heard from.
import icons { Icon }
import ../../src/silence { Silent }
import ./check_in { HeardFromButton }
import ./holding { CallButton }
import ./spot_parts { minutes_text }

pub view SilenceWarning(silent: [Silent], is_officer: Bool) {
  if not silent.is_empty() {
    <div class="alert danger silence">
      <h2 role="alert">
        <Icon name={icons.radio}/>
        "{silent.size.with_noun("person has", "people have")} gone silent"
      </h2>
      <ul>
        for person in silent {
          <li>
            <p>
              <strong>{person.name}</strong>
              " in {person.sections.join(", ")}: no word for {minutes_text(person.minutes)}"
            </p>
            if is_officer and not person.is_me {
              if person.phone is some(phone) { <CallButton name={person.name} phone={phone}/> }
              <HeardFromButton person_id={person.id} name={person.name}/>
            }
          </li>
        }
      </ul>
    </div>
  }
}
