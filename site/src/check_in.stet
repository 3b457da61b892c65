// The buttons that say that a section's holder is all right.
import widgets/toasts
import ../../src/silence

pub view OkButton(is_paused: Bool = false) {
  <button
    disabled={is_paused}
    on.click={
      await Server.silence.check_in()
      toasts.show("Your check-in is logged.", kind: :success)
    }
  >
    "I'm OK"
  </button>
}

// `place` tells it from any other button for the same person.
pub view HeardFromButton(person_id: Text, name: Str, is_paused: Bool, place: Str = "") {
  <button
    disabled={is_paused}
    aria-label={if place == "" { "Heard from {name}" } else { "Heard from {name} in {place}" }}
    on.click={
      await Server.silence.check_in(for_id: person_id)
      toasts.show("{name}'s check-in is logged.", kind: :success)
    }
  >
    "Heard from"
  </button>
}
