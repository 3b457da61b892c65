// Who may see and do what. Queries and mutations get their rows from these functions, and don't
// test the user themselves.
import calls
import unicode
import server/backend { Tx, User }
import server/backend_uploads { SavedFile }
import server/private_rows
import ../share/phone { Phone }
import ../share/plan { Plan }
import ./account
import ./records { Entry, Hold, Named, Section, Walk }
import ./roles
import ./spot { Spot }
import ./state { database, State }

pub fn check_is_crew(user: User) {
  if not roles.is_crew(user.role) {
    fail calls.forbidden("A duty officer has to let you in first.").with_code("waiting")
  }
}

// `deed` finishes the sentence that anyone else is refused with.
pub fn check_is_officer(user: User, deed: Str) {
  if not roles.is_officer(user.role) { fail calls.forbidden("Only a duty officer can {deed}.") }
}

// `for_id` is none for something that's one's own.
pub fn check_may_act_for(user: User, tx: Tx, for_id: Text?) {
  claim succeeds == may_act_for(user, tx, for_id)

  check_is_crew(user)
  id = for_id else return
  if id == user.id { return }
  check_is_officer(user, "act for someone else")
  if not roles.is_active_in_crew(tx, id) {
    fail calls.invalid("That person isn't in the crew, or has been disabled.")
  }
}

pub spec fn may_act_for(user: User, tx: Tx, for_id: Text?) -> Bool {
  if for_id is some(id) and id != user.id {
    user.role >= roles.Role.officer.rank()
      and tx.members.get(id) is some(other)
      and other.role >= roles.Role.volunteer.rank()
      and not other.disabled
  } else {
    user.role >= roles.Role.volunteer.rank()
  }
}

// The people whom `user` can act for, by name.
pub fn others_to_act_for(user: User) -> List<Named> {
  check_is_crew(user)
  if not roles.is_officer(user.role) { return [] }
  database.members()
    .list().items
    .filter(member => roles.is_crew(member.role) and not member.disabled and member.id != user.id)
    .map(member => Named { id: member.id, name: account.name_of(database.state(), member.id) })
    .sorted_by(person => unicode.name_key(person.name))
}

// Returns none if they haven't given a number, or if `user` may not see it.
pub fn phone_of(db: State, user: User, person_id: Str) -> Phone? {
  claim if result is not none {
    person_id == user.id or user.role >= roles.Role.officer.rank()
  }

  if person_id != user.id and not roles.is_officer(user.role) { return none }
  stored = try db.phones.get(person_id)
  copy try stored.read(private_rows.read_as(person_id))
}

pub fn plan(db: State, user: User) -> Plan {
  check_is_crew(user)
  db.plan
}

pub fn section(db: State, user: User, id: Str) -> Section {
  check_is_crew(user)
  db.sections.get(id) else fail calls.not_found("That section has been removed.")
}

// Each section and its id, in order along the dike.
pub fn sections(db: State, user: User) -> List<(Text, Section)> {
  claim if succeeds { is_permutation(result, db.sections.entries()) }

  check_is_crew(user)
  db.sections.all().to_list().sorted_by(((_, section)) => section.span.from)
}

pub fn held_section(db: State, user: User, id: Str, walker_id: Str) -> Section {
  found = section(db, user, id)
  if found.is_held_by(walker_id) { return found }
  if walker_id == user.id {
    fail calls.forbidden("Claim {found.name} before you record a walk in it.")
  }

  fail calls.invalid("{account.name_of(db, walker_id)} no longer holds {found.name}.")
}

pub fn may_release(user: User, hold: Hold) -> Bool {
  hold.volunteer_id == user.id or roles.is_officer(user.role)
}

pub fn check_may_release(user: User, hold: Hold) {
  if not may_release(user, hold) {
    fail calls.forbidden(
      "Someone else holds that section. Only they or a duty officer can release it."
    )
  }
}

// Each walk and its id, oldest first.
pub fn walks_since(db: State, user: User, since: Moment) -> List<(Text, Walk)> {
  claim if succeeds {
    every id, walk in db.walks.contents() {
      if walk.at >= since { result.has((id, walk)) }
    }
  }

  claim if succeeds {
    every found in result { db.walks.row(found.0) == found.1 }
  }

  check_is_crew(user)
  db.walks.all_by(it => it.at).from(since).to_list()
}

pub fn may_take_back(user: User, walk: Walk) -> Bool {
  walk.walker_id == user.id or roles.is_officer(user.role)
}

pub fn walk_to_take_back(db: State, user: User, id: Str) -> Walk {
  check_is_crew(user)
  walk = db.walks.get(id) else fail calls.not_found("That walk has already been taken back.")
  if not may_take_back(user, walk) {
    fail calls.forbidden("Only its walker or a duty officer can take back a walk.")
  }

  walk
}

// The oldest is first.
pub fn open_spots(db: State, user: User) -> List<Spot> {
  claim if succeeds {
    every _, saved in db.spots.contents() {
      if saved.outcome is none { result.has(saved) }
    }
  }

  claim if succeeds {
    every found in result {
      found.outcome is none and any _, saved in db.spots.contents() { saved == found }
    }
  }

  check_is_crew(user)
  db.spots.all_by(it => it.open).values()
}

// The newest is first.
pub fn closed_spots(db: State, user: User) -> List<Spot> {
  check_is_crew(user)
  db.spots.all().reversed().values().filter(it => not it.is_open())
}

pub fn one_spot(db: State, user: User, number: Int) -> Spot {
  check_is_crew(user)
  db.spots.get(number) else fail calls.not_found("There's no spot {number}.")
}

pub fn may_close_spots(user: User) -> Bool { roles.is_officer(user.role) }

// The log's latest entries about one spot, newest first.
pub fn history(db: State, user: User, number: Int, count: Int) -> List<(Text, Entry)> {
  check_is_crew(user)
  db.log.all_with_key(it => it.spot, number).reversed().limit(count).to_list()
}

pub fn newest_entries(db: State, user: User, count: Int) -> List<(Text, Entry)> {
  check_is_crew(user)
  db.log.all().reversed().limit(count).to_list()
}

// The entries that follow the one with this id, or else the first ones. The oldest is first.
pub fn entries_after(db: State, user: User, id: Text?, count: Int) -> List<(Text, Entry)> {
  check_is_crew(user)
  db.log.all().after(id).limit(count).to_list()
}

pub fn photo(db: State, user: User, entry_id: Str) -> SavedFile {
  check_is_crew(user)
  db.log.get(entry_id)?.photo else fail calls.not_found()
}
