// Where the officer enters the dike's sections and the patrol plan.
import calls
import editing { Draft }
import icons { Icon }
import widgets/dialog
import ../../share/span { meters, range_text }
import ../../src/planning
import ../../src/sections { Details, ListedSection }
import ./layout { Field, FormButtons, FormDialog, NumberField, Shell }
import ./plan_form { PlanForm }

view SetupScreen() at "/setup" in Shell {
  live listed = await Server.sections.list()
  live plan = await Server.planning.current()

  <title>"Setup"</title>
  <header>
    <hgroup>
      <h1>"Setup"</h1>
      <p>"Every position is in meters from the start of the dike, as on its marker posts."</p>
    </hgroup>
  </header>
  <div class="columns halves">
    <section>
      <h2>"Sections"</h2>
      if @listed.is_empty() {
        <p class="empty">"Divide the dike into sections that one patrol can walk."</p>
      }
      <ul class="list">
        for i, section in @listed {
          gap = section.details.from - (@listed.get(i - 1)?.details.to else section.details.from)
          <SectionRow section={section} gap={gap}/>
        }
      </ul>
      <NewSectionForm start={@listed.last()?.details.to else 0}/>
    </section>
    <section><h2>"Patrol plan"</h2><PlanForm plan={@plan}/></section>
  </div>
}

// `gap` is how many meters lie between this section and the one before it.
view SectionRow(section: ListedSection, gap: Int) {
  live details = section.details
  live decision = calls.deciding_on(section)
  var is_editing = false

  <li>
    <div>
      <strong>{@details.name}</strong>
      <small>
        "{range_text(@details.from, @details.to)} · {meters(@details.to - @details.from)} long"
      </small>
    </div>
    if gap > 0 {
      <span class="badge warning">"{meters(gap)} gap before it"</span>
    }
    <button class="ghost icon" aria-label="Edit {@details.name}" on.click={@is_editing = true}>
      <Icon name={icons.pencil}/>
    </button>
    <button
      class="ghost icon"
      aria-label="Remove {@details.name}"
      on.click={
        detail = "Its trouble spots stay open, and the log keeps its walks."
        if await dialog.confirm(
          "Remove {@details.name}?",
          detail: detail,
          accept: "Remove",
          is_destructive: true,
        ) {
          await Server.sections.remove(@decision.seen)
        }
      }
    >
      <Icon name={icons.trash_2}/>
    </button>
    if @is_editing {
      <SectionEditor section={section} on.close={@is_editing = false}/>
    }
  </li>
}

// `start` is where the last section ends, which is where the next one usually starts.
view NewSectionForm(start: Int) {
  // allow(unchecked-edit): `start` is only a suggestion, and the form replaces nothing.
  <form
    class="card"
    key={1}
    on.submit={
      _ = await Server.sections.add(form)
      form.reset()
    }
  >
    <div class="fields">
      <Field label="Name" name="name" required autocomplete="off"/>
      <NumberField label="Starts at" unit="m" name="from" value={start}/>
      <NumberField label="Ends at" unit="m" name="to"/>
    </div>
    <footer><button class="primary">"Add section"</button></footer>
  </form>
}

view SectionEditor(section: ListedSection, on.close) {
  var draft = Draft.of(section.details)

  <FormDialog title="Edit {section.details.name}" on.close={on.close()}>
    <form
      edits={edit @draft}
      key={section.id}
      on.submit={
        await Server.sections.update(section.id, form)
        on.close()
      }
    >
      <Field label="New name" value={edit @draft.name} required/>
      <div class="fields">
        <NumberField label="New start" unit="m" value={edit @draft.from}/>
        <NumberField label="New end" unit="m" value={edit @draft.to}/>
      </div>
      <FormButtons submit="Save" on.cancel={on.close()}/>
    </form>
  </FormDialog>
}
