// Recording another look at a spot.
import ../../share/trouble { Severity }
import ../../src/news { SeenSpot }
import ../../src/records { Named }
import ../../src/spot_board { SpotView }
import ./known_spot { known_spot }
import ./layout { RefreshWhileHidden }
import ./receipts { show_filed, show_saved }
import ./sending { sender }
import ./sighting_fields { NoteField, SeverityChoice, SightingSource }

pub view RecheckForm(
  spot: SpotView,
  seen: SeenSpot,
  is_officer: Bool,
  others: [Named],
  duty_phone: Str,
  edit is_begun: Bool,
) {
  live known = known_spot(seen)
  var found: Severity? = none
  var note = ""
  live sending = sender()
  live is_closed = spot.outcome is not none
  live is_worse = @found is some(severity) and severity.is_worse_than(spot.severity)

  // After a reload or Back, `known` starts afresh, and the page puts back what was entered if
  // the form has the same key. With this one, a finding from before any news is only quoted.
  var first_seen = seen

  // This stops at a closing, so that erasing a note to write another doesn't take the form away.
  task follow_entries {
    run while not @is_closed
    restart on @found, @note

    @is_begun = @found is not none or not @note.is_empty()
  }

  // The duty phone has to be current, since the signal may have gone by the time the tab is shown.
  <RefreshWhileHidden/>

  // allow(unchecked-edit): the fields start blank, and the server checks `seen` either way.
  <form
    key={@first_seen}
    on.reset={(@found, @note, @is_begun) = (none, "", false)}
    on.submit={
      rechecked = await @sending.recheck(@known.seen, @is_worse or @is_closed, form) catch error {
        @known.note_refusal(error)
        fail error
      }

      form.reset()
      match rechecked {
        none => {}
        some(:reported(filed)) => show_filed(filed)
        some(:counted) => show_saved("Your recheck is recorded", false)
        some(:old_news) => show_saved("Your recheck is in the spot's history", true)
      }
    }
  >
    if @is_closed {
      <p class="alert warning" role="alert">
        "This spot has been closed, so what you found will now be sent as a report."
      </p>
    }
    <SeverityChoice
      legend="How bad is the worst of it now?"
      kinds={spot.kinds}
      duty_phone={duty_phone}
      chosen={edit @found}
    />
    if @is_worse and not @is_closed {
      <p class="muted">
        "Finding it worse never puts off a recheck. The clock restarts once a later look finds it no worse."
      </p>
    }
    <SightingSource is_officer={is_officer} others={others} sending={@sending}/>
    <NoteField placeholder="What has changed?" value={edit @note}/>
    <footer><button class="primary">"Record recheck"</button></footer>
  </form>
}
