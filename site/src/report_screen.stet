// Reporting a leak or a crack.
import router
import ../../share/span { Meter, range_text }
import ../../share/trouble { Kind, Severity }
import ../../src/account
import ../../src/planning
import ../../src/sections
import ../../src/sightings
import ../../src/spot_board { SpotView }
import ./layout { NumberField, RefreshWhileHidden, Shell }
import ./receipts { show_filed }
import ./sending { sender }
import ./sighting_fields { NoteField, SeverityChoice, SightingSource }
import ./spot_parts { spot_title }

view ReportScreen() at "/report" in Shell {
  live listed = await Server.sections.list()
  live me = await Server.account.me()

  // These two aren't in `routes.drawn_queries`, so the form never shows before its script has come.
  live duty_phone = await Server.planning.duty_phone()
  live others = await Server.sightings.radio_sources()

  var position: Meter? = none
  var kind = Kind.leak
  var severity: Severity? = none
  live sending = sender()
  live section = @listed.first_where(
    it => @position is some(meter) and it.details.from <= meter <= it.details.to
  )
  live nearby = Server.spot_board.nearby(@position)

  <title>"Report trouble"</title>

  // The duty phone has to be current, since the signal may have gone by the time the tab is shown.
  <RefreshWhileHidden/>

  // allow(unchecked-edit): a report is always new, and replaces nothing.
  <form
    class="report-form"
    key={1}
    on.submit={
      if await @sending.report(form) is some(filed) {
        show_filed(filed)
      } else {
        router.push("/spots")
      }
    }
  >
    <h1>"Report trouble"</h1>
    <NumberField label="Position on the dike" unit="m" name="position" value={edit @position}/>
    if @section?.details is some(found) {
      <p class="muted">"That's in {found.name}, {range_text(found.from, found.to)}."</p>
    }
    if @nearby is some(some(spot)) { <JoinNotice spot={spot}/> }
    <fieldset class="choices">
      <legend>"What is it?"</legend>
      for choice in Kind.all {
        <label class="choice">
          <input
            type="radio"
            name="kind"
            value={choice.name}
            checked={@kind == choice}
            on.change={@kind = choice}
          />
          <strong>{choice.label}</strong>
        </label>
      }
    </fieldset>
    <SeverityChoice
      legend="How bad is it?"
      kinds={[@kind]}
      duty_phone={@duty_phone}
      chosen={edit @severity}
    />
    <SightingSource is_officer={@me.is_officer} others={@others} sending={@sending}/>
    <NoteField placeholder="Which side of the dike? How large?"/>
    <footer><button class="primary">"Send report"</button></footer>
  </form>
}

view JoinNotice(spot: SpotView) {
  <p class="alert join-notice">
    <span>
      "This will join " <a href="/spots/{spot.number}">"spot {spot.number}: {spot_title(spot)}"</a>
      ". If you came to look at that spot, record a recheck there instead."
    </span>
  </p>
}
