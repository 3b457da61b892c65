// Where the officer enters the dike's sections.
import ../../src/sections
import ./layout { Field, Shell }

view SetupScreen() at "/" in Shell {
  live listed = await Server.sections.list()

  <h1>"Sections"</h1>
  <ul class="list">
    for section in @listed {
      <li>"{section.details.name}: {section.details.from}–{section.details.to}"</li>
    }
  </ul>
  <form
    on.submit={
      _ = await Server.sections.add(form)
      form.reset()
    }
  >
    <Field label="Name" name="name" required/>
    <Field label="Starts at (m)" name="from" inputmode="numeric" required/>
    <Field label="Ends at (m)" name="to" inputmode="numeric" required/>
    <button class="primary">"Add section"</button>
  </form>
}
