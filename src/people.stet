// What duty officers do to other people's accounts. Officers can demote or disable each other, but
// nobody can change their own account, so one is always left.
//
// Nothing here sets a password or an address, since whoever can do that can sign in as anyone, and
// read what's private to them. People choose their own passwords, by a link that's mailed to them.
import calls
import fields
import server/backend { After, Staff, Tx, User }
import server/members
import server/password_reset
import ./access
import ./account
import ./account_mail
import ./names
import ./patrol
import ./records { UserName }
import ./roles
import ./roles { Role }
import ./state { database, State }

// If the role went to whoever joined first, a stranger could take over a new server. If no officer
// can sign in, a new ADMIN_EMAIL adds another, who can then disable the old ones.
pub fn add_first_officer() {
  members.add_admin_from_env_with(
    "ADMIN_EMAIL",
    "ADMIN_PASSWORD",
    database,
    Role.officer.rank(),
    (draft, officer) => { draft.state.names.insert(officer.id, "Duty officer") },
  )
}

pub data Person {
  key id: Text,
  name: Text,
  email: Text,
  phone: Text?,
  role: Role,
  is_invited: Bool,
  is_disabled: Bool,
  may_change: Bool,
}

pub Person is fields.Fields

export query list(staff: Staff) -> List<Person> {
  database.members().list().items.map(member => Person {
    id: member.id,
    name: account.name_of(database.state(), member.id),
    email: member.name,
    phone: access.phone_of(database.state(), User.of_staff(staff), member.id),
    role: roles.with_rank(member.role),
    is_invited: member.invited,
    is_disabled: member.disabled,
    may_change: member.id != staff.id,
  })
}

export query waiting_count(_: Staff) -> Int {
  database.members()
    .list().items
    .count(member => not roles.is_crew(member.role) and not member.disabled)
}

// Adds a member, and mails them a link. Until they've used it, inviting them again sends a new one.
// Checking the mail settings needs a port, which a transaction can't use. So this returns `After`,
// and Invitation's `save` is the transaction.
export mutation invite(_: Staff, name: UserName, email: Text, role: Role) -> After<Invitation, ()> {
  account_mail.check_can_send()
  After(Invitation { name, email, role })
}

data Invitation { name: UserName, email: Text, role: Role }

Invitation is backend.Change {
  fn save(self, staff: Staff, edit db: State, edit tx: Tx) {
    member = password_reset.invite(edit tx, @email, members.as_staff(staff), database)
    members.set_role(edit tx, member.id, @role.rank(), members.as_staff(staff), database)
    if @role is :newcomer { patrol.release_all_of(edit db, edit tx, member.id) }
    if db.names.has(member.id) {
      // They've been invited before. If that was as a newcomer, even the same name may be taken.
      if not roles.is_crew(member.role) { names.check_is_free(db, tx, member.id, @name) }
      names.rename(edit db, edit tx, member.id, @name)
    } else {
      names.check_is_free(db, tx, member.id, @name)
      db.names.put(member.id, @name)
    }

    db.add_to_log(edit tx, :invited(member.id), "Invited {@name} as {title(@role)}")
  }
}

// Removes someone who hasn't accepted, which ends their link and frees their address.
export mutation withdraw(staff: Staff, edit db: State, edit tx: Tx, id: Text) {
  members.withdraw_invitation(edit tx, id, members.as_staff(staff), database)
  patrol.release_all_of(edit db, edit tx, id)
  db.add_to_log(edit tx, :withdrew(id), "Withdrew the invitation of {account.name_of(db, id)}")
  db.names.remove(id)
}

export mutation set_role(staff: Staff, edit db: State, edit tx: Tx, id: Text, role: Role) {
  was = tx.members.get(id)?.role else fail calls.not_found()
  if was == role.rank() { return }

  members.set_role(edit tx, id, role.rank(), members.as_staff(staff), database)
  if role is :newcomer { patrol.release_all_of(edit db, edit tx, id) }
  name = account.name_of(db, id)
  if roles.is_crew(was) {
    db.add_to_log(edit tx, :set_role(id), "Made {name} {title(role)}")
  } else {
    names.check_is_free(db, tx, id, name)
    db.add_to_log(edit tx, :let_in(id), "Let in {name} as {title(role)}")
  }
}

table title(role: Role) -> Str {
  :newcomer  => "a newcomer"
  :volunteer => "a volunteer"
  :officer   => "a duty officer"
}

// For someone who has left. They're signed out and can't sign in, and their rows stay.
export mutation set_disabled(
  staff: Staff,
  edit db: State,
  edit tx: Tx,
  id: Text,
  is_disabled: Bool,
) {
  is_logged = roles.is_in_crew(tx, id) and tx.members.get(id)?.disabled != is_disabled
  name = account.name_of(db, id)
  if is_disabled {
    members.disable(edit tx, id, members.as_staff(staff), database)
    patrol.release_all_of(edit db, edit tx, id)
    if is_logged { db.add_to_log(edit tx, :disabled(id), "Disabled {name}") }
  } else {
    members.enable(edit tx, id, members.as_staff(staff), database)
    if is_logged { db.add_to_log(edit tx, :enabled(id), "Enabled {name}") }
  }
}
