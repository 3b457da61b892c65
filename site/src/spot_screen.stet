// One trouble spot, with its history and the form for a recheck.
import calls { CallError, Seen }
import icons { Icon }
import locale
import ../../share/seen { MinutesAgo }
import ../../share/trouble { Outcome, Severity }
import ../../src/follow_up { Rechecked }
import ../../src/news { SeenSpot }
import ../../src/planning
import ../../src/records { Named, Note }
import ../../src/sightings
import ../../src/spot_board { SpotView }
import ./history { History }
import ./layout { FormButtons, FormDialog, Shell }
import ./own_time_form { OwnTimeForm }
import ./radio { SightingSource }
import ./sending { sender }
import ./sighting_fields { NoteField, SeverityChoice, show_filed, show_saved }
import ./spot_parts { SpotBadges, due_text, spot_place, spot_title }

view SpotScreen(number: Int) at "/spots/{number}" in Shell {
  live detail = await Server.spot_board.one(number)
  live duty_phone = await Server.planning.duty_phone()
  live others = await Server.sightings.radio_sources()
  live spot = @detail.spot
  live is_officer = @detail.may_close  // Nobody else may.
  var is_begun = false                 // A recheck that has been begun stays if the spot is closed.

  <title>"Spot {number}"</title>
  <header>
    <hgroup>
      <h1>"Spot {number}: {spot_title(@spot)}"</h1>
      <p class="tags"><SpotBadges spot={@spot}/><span>{spot_place(@spot)}</span></p>
    </hgroup>
    if @is_officer { <OfficerButtons spot={@spot} seen={@detail.seen}/> }
  </header>
  <DueNotice spot={@spot}/>
  if @is_officer and @spot.outcome is none {
    <OwnTimeForm spot={@spot} own_minutes={@detail.own_minutes}/>
  }
  <div class="columns halves">
    if @spot.outcome is none or @is_begun {
      <section>
        <h2>"Recheck"</h2>
        <RecheckForm
          key={number}
          spot={@spot}
          seen={@detail.seen}
          is_officer={@is_officer}
          others={@others}
          duty_phone={@duty_phone}
          is_begun={edit @is_begun}
        />
      </section>
    }
    <section>
      <History spot_number={number} lines={@detail.history} total={@detail.seen.history_size}/>
    </section>
  </div>
}

view DueNotice(spot: SpotView) {
  if spot.outcome is some(outcome) {
    <p class="alert success due-notice">
      <Icon name={icons.check}/>"Closed: {outcome.label.lower_ascii()}"
    </p>
  } else {
    <p class="alert due-notice" class.danger={spot.is_overdue}>
      <Icon name={icons.clock}/>
      <span>
        <strong>{due_text(spot)}</strong>" · recheck set for {locale.date_time(spot.due)}"
      </span>
    </p>
  }
}

// The spot as a person is known to have seen it, from which the server tells whether there's news.
// What's drawn may not have been read, so this only moves on once they've been refused for news.
// `calls.deciding_on(shown)` won't do, since it misses whatever comes with a save or a sign-in.
helper known_spot(shown: SeenSpot) {
  var known = shown
  var refusals = 0

  // allow(unchecked-edit): a refresh doesn't change it.
  pub live seen = Seen.of(@known)

  pub fn note_refusal(error: CallError) {
    if error.code == "news" { @refusals += 1 }
  }

  // The news may have come with the refusal, and a handler only has `shown` as it was at the press.
  task catch_up {
    restart on @refusals

    @known = shown
  }
}

view RecheckForm(
  spot: SpotView,
  seen: SeenSpot,
  is_officer: Bool,
  others: [Named],
  duty_phone: Str,
  edit is_begun: Bool,
) {
  live known = known_spot(seen)
  var found: Severity? = none
  var note = ""
  var minutes_ago = ""
  var for_id = ""
  live sending = sender()
  live is_closed = spot.outcome is not none
  live is_worse = @found is some(severity) and severity.is_worse_than(spot.severity)

  // After a reload or Back, `known` starts afresh, and the page puts back what was entered if
  // the form has the same key. With this one, a finding from before any news is only quoted.
  var first_seen = seen

  // This stops at a closing, so that erasing a note to write another doesn't take the form away.
  task follow_entries {
    run while not @is_closed
    restart on @found, @note

    @is_begun = @found is not none or not @note.is_empty()
  }

  fn send(severity: Severity, note: Note, minutes_ago: MinutesAgo?, for_id: Text?) -> Rechecked? {
    await @sending.send("{severity.name} {for_id else ""} {note}", minutes_ago, (minutes, id) => {
      if @is_worse or @is_closed {
        await Server.follow_up.recheck_at_once(
          @known.seen.value,
          severity,
          note,
          minutes_ago: minutes,
          for_id: for_id,
          send_id: id,
        )
      } else {
        await Server.follow_up.recheck(
          @known.seen,
          severity,
          note,
          minutes_ago: minutes,
          for_id: for_id,
          send_id: id,
        )
      }
    }) catch error {
      @known.note_refusal(error)
      fail error
    }
  }

  // allow(unchecked-edit): the fields start blank, and the server checks `seen` either way.
  <form
    key={@first_seen}
    on.submit={
      rechecked = await send(form)
      form.reset()
      @found = none
      @note = ""
      @minutes_ago = ""
      @for_id = ""
      @is_begun = false
      match rechecked {
        none => {}
        some(:reported(filed)) => show_filed(filed)
        some(:counted) => show_saved("Your recheck is recorded", false)
        some(:old_news) => show_saved("Your recheck is in the spot's history", true)
      }
    }
  >
    if @is_closed {
      <p class="alert warning" role="alert">
        "This spot has been closed, so what you found will now be sent as a report."
      </p>
    }
    <SeverityChoice
      legend="How bad is the worst of it now?"
      kinds={spot.kinds}
      duty_phone={duty_phone}
      chosen={edit @found}
    />
    if @is_worse and not @is_closed {
      <p class="muted">
        "Finding it worse never puts off a recheck. The clock restarts once a later look finds it no worse."
      </p>
    }
    <SightingSource
      is_officer={is_officer}
      others={others}
      minutes_ago={edit @minutes_ago}
      for_id={edit @for_id}
      sending={@sending}
    />
    <NoteField placeholder="What has changed?" value={edit @note}/>
    <footer><button class="primary">"Record recheck"</button></footer>
  </form>
}

view OfficerButtons(spot: SpotView, seen: SeenSpot) {
  // A reopening can't bury a warning, so it doesn't need `known_spot`. src/news.stet says more.
  live decision = calls.deciding_on(seen)
  var is_closing = false

  if spot.outcome is not none {
    <button on.click={await Server.follow_up.reopen(@decision.seen)}>"Reopen"</button>
  }
  if spot.outcome is none or @is_closing {
    <CloseButton key={spot.number} spot={spot} seen={seen} is_closing={edit @is_closing}/>
  }
}

view CloseButton(spot: SpotView, seen: SeenSpot, edit is_closing: Bool) {
  live known = known_spot(seen)

  if spot.outcome is none {
    <button on.click={@is_closing = true}><Icon name={icons.check}/>"Close spot"</button>
  }
  if @is_closing {
    <FormDialog title="Close spot {spot.number}" on.close={@is_closing = false}>
      <form
        on.submit={
          await Server.follow_up.close(@known.seen, form) catch error {
            @known.note_refusal(error)
            fail error
          }

          @is_closing = false
        }
      >
        <p>
          "{spot_title(spot)} is rated {spot.severity.name}. Once it's closed, nobody will be asked to recheck it."
        </p>
        <label>
          "Why?"
          <select name="outcome">
            for outcome in Outcome.all { <option value={outcome}>{outcome.label}</option> }
          </select>
        </label>
        <div>
          <label>"What was done? (optional)" <textarea name="note" rows="2"></textarea></label>
        </div>
        <FormButtons submit="Close it" on.cancel={@is_closing = false}/>
      </form>
    </FormDialog>
  }
}
