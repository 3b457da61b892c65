// One trouble spot, with its history and the form for a recheck.
import calls
import icons { Icon }
import locale
import ../../share/trouble { Outcome }
import ../../src/follow_up
import ../../src/news { SeenSpot }
import ../../src/planning
import ../../src/sightings
import ../../src/spot_board { SpotView }
import ./history { History }
import ./known_spot { known_spot }
import ./layout { FormButtons, FormDialog, Shell }
import ./own_time_form { OwnTimeForm }
import ./recheck_form { RecheckForm }
import ./spot_parts { SpotBadges, due_text, spot_place, spot_title }

view SpotScreen(number: Int) at "/spots/{number}" in Shell {
  // None of these is in `routes.drawn_queries`, so the form never shows before its script has come.
  live detail = await Server.spot_board.one(number)
  live duty_phone = await Server.planning.duty_phone()
  live others = await Server.sightings.radio_sources()

  live spot = @detail.spot
  live is_officer = @detail.may_close  // Nobody else may.
  var is_begun = false                 // A recheck that has been begun stays if the spot is closed.

  <title>"Spot {number}"</title>
  <header>
    <hgroup>
      <h1>"Spot {number}: {spot_title(@spot)}"</h1>
      <p class="tags"><SpotBadges spot={@spot}/><span>{spot_place(@spot)}</span></p>
    </hgroup>
    if @is_officer { <OfficerButtons spot={@spot} seen={@detail.seen}/> }
  </header>
  <DueNotice spot={@spot}/>
  if @is_officer and @spot.outcome is none {
    <OwnTimeForm spot={@spot} own_minutes={@detail.own_minutes}/>
  }
  <div class="columns halves">
    if @spot.outcome is none or @is_begun {
      <section>
        <h2>"Recheck"</h2>
        <RecheckForm
          key={number}
          spot={@spot}
          seen={@detail.seen}
          is_officer={@is_officer}
          others={@others}
          duty_phone={@duty_phone}
          is_begun={edit @is_begun}
        />
      </section>
    }
    <section>
      <History spot_number={number} lines={@detail.history} total={@detail.seen.history_size}/>
    </section>
  </div>
}

view DueNotice(spot: SpotView) {
  if spot.outcome is some(outcome) {
    <p class="alert success due-notice">
      <Icon name={icons.check}/>"Closed: {outcome.label.lower_ascii()}"
    </p>
  } else {
    <p class="alert due-notice" class.danger={spot.is_overdue}>
      <Icon name={icons.clock}/>
      <span>
        <strong>{due_text(spot)}</strong>" · recheck set for {locale.date_time(spot.due)}"
      </span>
    </p>
  }
}

view OfficerButtons(spot: SpotView, seen: SeenSpot) {
  // A reopening can't bury a warning, so it doesn't need `known_spot`. src/news.stet says more.
  live decision = calls.deciding_on(seen)
  var is_closing = false

  if spot.outcome is not none {
    <button on.click={await Server.follow_up.reopen(@decision.seen)}>"Reopen"</button>
  }
  if spot.outcome is none or @is_closing {
    <CloseButton key={spot.number} spot={spot} seen={seen} is_closing={edit @is_closing}/>
  }
}

view CloseButton(spot: SpotView, seen: SeenSpot, edit is_closing: Bool) {
  live known = known_spot(seen)

  if spot.outcome is none {
    <button on.click={@is_closing = true}><Icon name={icons.check}/>"Close spot"</button>
  }
  if @is_closing {
    <FormDialog title="Close spot {spot.number}" on.close={@is_closing = false}>
      <form
        on.submit={
          await Server.follow_up.close(@known.seen, form) catch error {
            @known.note_refusal(error)
            fail error
          }

          @is_closing = false
        }
      >
        <p>
          "{spot_title(spot)} is rated {spot.severity.name}. Once it's closed, nobody will be asked to recheck it."
        </p>
        <label>
          "Why?"
          <select name="outcome">
            for outcome in Outcome.all { <option value={outcome}>{outcome.label}</option> }
          </select>
        </label>
        <div>
          <label>"What was done? (optional)" <textarea name="note" rows="2"></textarea></label>
        </div>
        <FormButtons submit="Close it" on.cancel={@is_closing = false}/>
      </form>
    </FormDialog>
  }
}
