// The crew's names, which are all that the log shows of who did something.
import calls
import server/backend { Tx }
import ./account
import ./records { UserName }
import ./state { State }

// The refusal tells its reader who is in the crew, so it's never for a newcomer's own request.
pub fn check_is_free(db: State, tx: Tx, id: Str, name: Str) {
  if db.is_name_taken(tx, id, name) {
    fail calls.invalid("The name {name} is taken by someone else in the crew.", field: "name")
  }
}

// Someone who already shares a name may keep it.
pub fn rename(edit db: State, edit tx: Tx, id: Str, name: UserName) {
  was = account.name_of(db, id)
  if name == was { return }
  check_is_free(db, tx, id, name)

  // The entry comes first, so that someone who renames themselves signs it with their old name.
  db.add_to_log(edit tx, :renamed(id), "Renamed {was} to {name}")
  db.names.put(id, name)
}
