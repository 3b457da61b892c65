// Where an officer gives one spot its own time between rechecks.
import editing { Draft }
import widgets/toasts
import ../../share/plan { Minutes }
import ../../src/own_time
import ../../src/spot_board { SpotView }
import ./layout { NumberField }

pub view OwnTimeForm(spot: SpotView, own_minutes: Minutes?) {
  var draft = Draft.of(own_minutes)

  <form
    class="own-time-form"
    edits={edit @draft}
    key={spot.number}
    on.submit={
      await Server.own_time.update(spot.number, form)
      toasts.show("The recheck time is saved.", kind: :success)
    }
  >
    <NumberField
      label="Recheck every"
      unit="min"
      placeholder="As planned"
      is_required={false}
      value={edit @draft}
    />
    <button>"Save time"</button>
    if own_minutes is not none { <button on.click={@draft.set(none)}>"Clear time"</button> }
    if spot.every_minutes is some(minutes) and minutes != own_minutes {
      <p class="alert warning">
        "The plan has {spot.severity.name} trouble rechecked every {minutes} min. That's shorter, so it applies for now."
      </p>
    }
    <p class="muted">
      "A shorter time applies at once. A longer one, or clearing it, waits for the next recheck."
    </p>
  </form>
}
