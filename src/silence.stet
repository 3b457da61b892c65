// Hearing from the people who hold a section.
import server/backend { Tx, User }
import ./access
import ./account
import ./state { State }

export mutation check_in(user: User, edit db: State, edit tx: Tx, for_id: Text? = none) {
  claim succeeds == access.may_act_for(user, old tx, for_id)

  access.check_may_act_for(user, tx, for_id)
  text: Text = if for_id is some(id) and id != user.id {
    "Heard from {account.name_of(db, id)}"
  } else {
    "Checked in: I'm OK"
  }

  db.add_to_log(edit tx, :checked_in, text, for_id: for_id)
}
