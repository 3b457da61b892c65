// The officers' list of accounts. For anyone else the query is refused, and they get the error
// page.
import icons { Icon }
import extra/data_table
import widgets/menus
import ../../src/people { Person }
import ../../src/roles { Role }
import ./layout { Field, FormButtons, FormDialog, Shell }

pub table role_label(role: Role) -> Str {
  :newcomer  => "Waiting to be let in"
  :volunteer => "Volunteer"
  :officer   => "Duty officer"
}

view PeopleScreen() at "/people" in Shell {
  live everyone = await Server.people.list()
  live columns = [
    data_table.column("name", "Name"),
    data_table.column("email", "Email"),
    data_table.column("phone", "Phone", sortable: false),
    data_table.column("role", "Role"),
    data_table.actions_column("Manage", width: 150),
  ]
  live table = data_table.table(@everyone, person => person.id, @columns, default_sort: "role,name")
  var is_inviting = false

  <title>"People"</title>
  <header>
    <hgroup>
      <h1>"People"</h1>
      <p>"Anyone can create an account, but sees nothing until an officer lets them in."</p>
    </hgroup>
    <button class="primary" on.click={@is_inviting = true}>"Invite someone"</button>
  </header>
  <data_table.DataTable table={@table} label="People">
    view cell(person, field) {
      match field {
        "phone" => if person.phone is some(phone) { <a href="tel:{phone}">{phone}</a> }
        "role" => <RoleBadge person={person}/>
        "actions" => if person.may_change { <PersonActions person={person}/> }
        else => "{@table.cell_text(person, field)}"
      }
    }
  </data_table.DataTable>
  if @is_inviting { <InviteDialog on.close={@is_inviting = false}/> }
}

view RoleBadge(person: Person) {
  if person.is_disabled {
    <span class="badge">"Disabled"</span>
  } else {
    <span
      class="badge"
      class.warning={person.role is :newcomer}
      class.primary={person.role is :officer}
    >
      {role_label(person.role)}
      if person.is_invited { ", invited" }
    </span>
  }
}

view PersonActions(person: Person) {
  <div class="row actions">
    if person.role is :newcomer and not person.is_disabled {
      <button
        class="small"
        aria-label="Let in {person.email}"
        on.click={await Server.people.set_role(person.id, :volunteer)}
      >
        "Let in"
      </button>
    }
    <menus.Menu class="ghost icon small" aria-label="Manage {person.email}">
      view label() { <Icon name={icons.ellipsis}/> }
      for role in [Role.volunteer, Role.officer] if role != person.role key role {
        <menus.MenuItem on.click={await Server.people.set_role(person.id, role)}>
          "Make {role.name}"
        </menus.MenuItem>
      }
      <menus.MenuItem
        on.click={await Server.people.set_disabled(person.id, not person.is_disabled)}
      >
        if person.is_disabled { "Enable" } else { "Disable" }
      </menus.MenuItem>
      if person.is_invited {
        <menus.MenuItem on.click={await Server.people.withdraw(person.id)}>
          "Withdraw the invitation"
        </menus.MenuItem>
      }
    </menus.Menu>
  </div>
}

view InviteDialog(on.close) {
  <FormDialog title="Invite someone" on.close={on.close()}>
    <form
      on.submit={
        await Server.people.invite(form)
        on.close()
      }
    >
      <Field label="Their name" name="name" required autocomplete="off"/>
      <Field label="Their email" name="email" type="email" required autocomplete="off"/>
      <label>
        "Their role"
        <select name="role">
          for role in [Role.volunteer, Role.officer] key role {
            <option value={role}>{role_label(role)}</option>
          }
        </select>
      </label>
      <p class="muted">"An officer can demote or disable any other officer, including you."</p>
      <FormButtons submit="Invite" on.cancel={on.close()}/>
    </form>
  </FormDialog>
}
