// The form for the officer's plan.
import editing { Draft }
import widgets/toasts
import ../../share/plan { Plan }
import ../../src/planning
import ./layout { Field, NumberField }

pub view PlanForm(plan: Plan) {
  var draft = Draft.of(plan)

  <form
    edits={edit @draft}
    key={1}
    on.submit={
      await Server.planning.update(form)
      toasts.show("The plan is saved.", kind: :success)
    }
  >
    <Field label="Name of the dike" value={edit @draft.dike} required/>
    <Field
      label="Duty phone"
      type="tel"
      value={edit @draft.duty_phone}
      placeholder="For volunteers to call about critical trouble"
    />
    <fieldset>
      <legend>"Recheck trouble every"</legend>
      <div class="fields">
        <NumberField label="Minor" unit="min" value={edit @draft.rechecks.minor}/>
        <NumberField label="Serious" unit="min" value={edit @draft.rechecks.serious}/>
        <NumberField label="Critical" unit="min" value={edit @draft.rechecks.critical}/>
      </div>
    </fieldset>
    <div class="fields">
      <NumberField label="A walk counts for" unit="min" value={edit @draft.walk_minutes}/>
      <NumberField label="Join reports within" unit="m" value={edit @draft.reach}/>
      <NumberField label="Check in every" unit="min" value={edit @draft.check_in_minutes}/>
    </div>
    <p class="muted">
      "A shorter recheck time applies to the open spots at once. A longer one waits for each spot's next recheck."
    </p>
    <footer><button>"Save the plan"</button></footer>
  </form>
}
