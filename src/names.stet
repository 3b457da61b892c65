// The crew's names, which are all that the log shows of who did something.
import server/backend { Tx }
import ./account
import ./records { UserName }
import ./state { State }

pub fn rename(edit db: State, edit tx: Tx, id: Str, name: UserName) {
  was = account.name_of(db, id)
  if name == was { return }

  // The entry comes first, so that someone who renames themselves signs it with their old name.
  db.add_to_log(edit tx, :renamed(id), "Renamed {was} to {name}")
  db.names.put(id, name)
}
