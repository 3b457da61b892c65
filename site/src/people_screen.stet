// The officers' list of accounts. For anyone else the query is refused, and they get the error
// page.
import fields
import icons { Icon }
import extra/data_table
import widgets/menus
import ../../src/people { Person }
import ../../src/roles { Role }
import ./layout { Field, FormButtons, FormDialog, Shell }

pub table role_label(role: Role) -> Str {
  :newcomer  => "Waiting to be let in"
  :volunteer => "Volunteer"
  :officer   => "Duty officer"
}

fn badge_text(person: Person) -> Text {
  if person.is_disabled { return "Disabled" }
  "{role_label(person.role)}{if person.is_invited { ", invited" } else { "" }}"
}

// The table's search only reads a row's fields.
data PersonRow { person: Person, badge: Text }

PersonRow is fields.Fields

view PeopleScreen() at "/people" in Shell {
  live everyone = await Server.people.list()
  live rows = @everyone.map(person => PersonRow { person, badge: badge_text(person) })
  live columns = [
    data_table.column("person.name", "Name"),
    data_table.column("person.email", "Email"),
    data_table.column("person.phone", "Phone", sortable: false),
    data_table.column("person.role", "Role", also_shows: ["badge"]),
    data_table.actions_column("Manage", width: 150),
  ]
  live table =
    data_table.table(@rows, row => row.person.id, @columns, default_sort: "person.role,person.name")
  var is_inviting = false

  <title>"People"</title>
  <header>
    <hgroup>
      <h1>"People"</h1>
      <p>"Anyone can create an account, but sees nothing until an officer lets them in."</p>
    </hgroup>
    <button class="primary" on.click={@is_inviting = true}>"Invite someone"</button>
  </header>
  <data_table.DataTable table={@table} label="People">
    view cell(row, field) {
      person = row.person
      match field {
        "person.phone" => if person.phone is some(phone) { <a href="tel:{phone}">{phone}</a> }
        "person.role" => <RoleBadge person={person}/>
        "actions" => if person.may_change { <PersonActions person={person}/> }
        else => "{@table.cell_text(row, field)}"
      }
    }
  </data_table.DataTable>
  if @is_inviting { <InviteDialog on.close={@is_inviting = false}/> }
}

view RoleBadge(person: Person) {
  <span
    class="badge"
    class.warning={person.role is :newcomer and not person.is_disabled}
    class.primary={person.role is :officer and not person.is_disabled}
  >
    {badge_text(person)}
  </span>
}

view PersonActions(person: Person) {
  <div class="row actions">
    if person.role is :newcomer and not person.is_disabled {
      <button
        class="small"
        aria-label="Let in {person.email}"
        on.click={await Server.people.set_role(person.id, :volunteer)}
      >
        "Let in"
      </button>
    }
    <menus.Menu class="ghost icon small" aria-label="Manage {person.email}">
      view label() { <Icon name={icons.ellipsis}/> }
      for role in [Role.volunteer, Role.officer] if role != person.role key role {
        <menus.MenuItem on.click={await Server.people.set_role(person.id, role)}>
          "Make {role.name}"
        </menus.MenuItem>
      }
      <menus.MenuItem
        on.click={await Server.people.set_disabled(person.id, not person.is_disabled)}
      >
        if person.is_disabled { "Enable" } else { "Disable" }
      </menus.MenuItem>
      if person.is_invited {
        <menus.MenuItem on.click={await Server.people.withdraw(person.id)}>
          "Withdraw the invitation"
        </menus.MenuItem>
      }
    </menus.Menu>
  </div>
}

view InviteDialog(on.close) {
  <FormDialog title="Invite someone" on.close={on.close()}>
    <form
      on.submit={
        await Server.people.invite(form)
        on.close()
      }
    >
      <Field label="Their name" name="name" required autocomplete="off"/>
      <Field label="Their email" name="email" type="email" required autocomplete="off"/>
      <label>
        "Their role"
        <select name="role">
          for role in [Role.volunteer, Role.officer] key role {
            <option value={role}>{role_label(role)}</option>
          }
        </select>
      </label>
      <p class="muted">"An officer can demote or disable any other officer, including you."</p>
      <FormButtons submit="Invite" on.cancel={on.close()}/>
    </form>
  </FormDialog>
}
