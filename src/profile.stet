// Each person's own name, and the phone number at which the officers can reach them.
import calls { Edit }
import server/backend { Tx, User }
import server/private_rows { Private }
import ../share/phone { Phone }
import ./access
import ./names
import ./records { UserName }
import ./roles
import ./state { State }

pub data Profile { name: UserName, phone: Phone }

export query mine(user: User, db: State) -> Profile {
  name = db.names.get(user.id) else panic("joining saves a name")
  Profile { name, phone: access.phone_of(db, user, user.id) else "" }
}

export mutation update(user: User, edit db: State, edit tx: Tx, change: Edit<Profile>) -> Profile {
  profile = change.over(mine(user, db))
  if roles.is_in_crew(tx, user.id) {
    names.rename(edit db, edit tx, user.id, profile.name)
  } else {
    db.names.put(user.id, profile.name)
  }

  if profile.phone.is_blank() {
    db.phones.remove(user.id)
    return Profile { ..profile, phone: "" }
  }

  db.phones.put(user.id, Private(user.id, profile.phone))
  profile
}
