// Saving a walk, a report or a recheck once, however often it's sent.
import calls
import server/backend { Tx, User }
import ./access
import ./source { Source }
import ./state { State }

// Each walk, report and recheck begins with this.
pub fn check_may_send(db: State, user: User, tx: Tx, source: Source) {
  claim succeeds == may_send(db, user, tx, source)

  access.check_may_act_for(user, tx, source.for_id)
  check_is_unsent(db, tx, source.send_id)
}

pub spec fn may_send(db: State, user: User, tx: Tx, source: Source) -> Bool {
  access.may_act_for(user, tx, source.for_id) and not has_sent(db, tx.user_id, source.send_id)
}

// The library only knows a second try by its arguments, and a resend's minutes have gone up.
fn check_is_unsent(db: State, tx: Tx, send_id: Int?) {
  claim fails == has_sent(db, tx.user_id, send_id)

  if has_sent(db, tx.user_id, send_id) {
    fail calls.invalid("Your earlier try was saved.").with_code("already_saved")
  }
}

// Whether this person has already added an entry that has this send_id.
pub fn has_sent(db: State, person_id: Text, send_id: Int?) -> Bool {
  claim result
    == (send_id is not none and any _, entry in db.log.contents() {
      entry.author_id == person_id and entry.send_id == send_id
    })

  id = send_id else return false
  not db.log.all_with_key(it => it.sent, (person_id, id)).values().is_empty()
}
