// The crew's names, which are all that the log shows of who did something.
import calls
import unicode
import server/backend { Tx }
import ./account
import ./records { UserName }
import ./roles { Role }
import ./state { State }

// Whether anyone in the crew has this name, other than the person who has this id.
pub fn is_taken(db: State, tx: Tx, id: Str, name: Str) -> Bool {
  claim result == any other_id, other in db.names.contents() {
    other_id != id
      and unicode.name_key(other) == unicode.name_key(name)
      and (tx.members.get(other_id)?.role else 0) >= Role.volunteer.rank()
  }

  key = unicode.name_key(name)
  db.names.all().to_map().any((other_id, other) => {
    other_id != id and roles.is_in_crew(tx, other_id) and unicode.name_key(other) == key
  })
}

// The refusal tells its reader who is in the crew, so it's never for a newcomer's own request.
pub fn check_is_free(db: State, tx: Tx, id: Str, name: Str) {
  if is_taken(db, tx, id, name) {
    fail calls.invalid("The name {name} is taken by someone else in the crew.", field: "name")
  }
}

// Someone who already shares a name may keep it.
pub fn rename(edit db: State, edit tx: Tx, id: Str, name: UserName) {
  was = account.name_of(db, id)
  if name == was { return }
  check_is_free(db, tx, id, name)

  // The entry comes first, so that someone who renames themselves signs it with their old name.
  db.add_to_log(edit tx, :renamed(id), "Renamed {was} to {name}")
  db.names.put(id, name)
}
