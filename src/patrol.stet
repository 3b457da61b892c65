// Claiming a section or being given one, and giving it back.
import calls { Seen }
import server/backend { Tx, User }
import ./access
import ./account
import ./change_rules
import ./records { Deed, Hold, Section }
import ./roles
import ./source { Source }
import ./state { State }

// A hold as someone saw it, so that a late press can't release whoever holds the section by then.
pub data SeenHold { section_id: Text, volunteer_id: Text, since: Moment }

pub fn SeenHold.new(section_id: Str, hold: Hold) -> SeenHold {
  SeenHold { section_id, volunteer_id: hold.volunteer_id, since: hold.since }
}

export mutation claim_section(user: User, edit db: State, edit tx: Tx, id: Text) {
  claim succeeds
    == (roles.is_crew(user.role)
      and old db.sections.row(id) is some(was)
      and (was.hold is not some(hold) or hold.volunteer_id == user.id))
  claim if succeeds { db.sections.row(id)?.hold?.volunteer_id == user.id }

  section = access.section(db, user, id)
  if section.is_held_by(user.id) { return }
  if section.hold is some(hold) {
    holder = account.name_of(db, hold.volunteer_id)
    fail calls.invalid("{holder} has already claimed {section.name}.")
  }

  begin_hold(edit db, edit tx, id, section, user.id)
}

export mutation give(user: User, edit db: State, edit tx: Tx, id: Text, for_id: Text) {
  claim succeeds
    == (roles.is_officer(user.role)
      and access.may_act_for(user, old tx, for_id)
      and old db.sections.row(id) is some(was)
      and was.hold is none)
  claim if succeeds { db.sections.row(id)?.hold?.volunteer_id == for_id }

  access.check_is_officer(user, "give someone a section")
  access.check_may_act_for(user, tx, for_id)
  section = access.section(db, user, id)
  if section.hold is some(hold) {
    fail calls.invalid("{account.name_of(db, hold.volunteer_id)} already holds {section.name}.")
  }

  begin_hold(edit db, edit tx, id, section, for_id)
}

fn begin_hold(edit db: State, edit tx: Tx, id: Str, section: Section, volunteer_id: Text) {
  on_patrol_since = records.patrol_start(db.sections.all().values(), volunteer_id)
  db.sections.put(id, Section {
    ..section,
    hold: Hold { volunteer_id, since: tx.now, on_patrol_since },
  })

  text: Text = if volunteer_id == tx.user_id {
    "Claimed {section.name}"
  } else {
    "Gave {section.name} to {account.name_of(db, volunteer_id)}"
  }

  db.add_to_log(edit tx, :claimed(id), text, source: Source { for_id: volunteer_id })
}

export mutation release(user: User, edit db: State, edit tx: Tx, seen: Seen<SeenHold>) {
  id = seen.value.section_id
  section = access.section(db, user, id)
  hold = section.hold else return
  access.check_may_release(user, hold)
  seen.check_unchanged(SeenHold(id, hold), message: "{section.name} has changed hands meanwhile.")
  end_hold(edit db, edit tx, id, section, hold)
}

// Frees the sections of someone who has left the crew, since they can't give them back themselves.
pub fn release_all_of(edit db: State, edit tx: Tx, volunteer_id: Str) {
  claim every _, section in db.sections.contents() { not section.is_held_by(volunteer_id) }
  claim only_releases(old db, db) and only_logs_releases(old db, db, tx)

  ids = db.sections.all().keys()
  for at, id in ids {
    invariant only_releases(old db, db) and only_logs_releases(old db, db, tx)
    invariant every done in ids[..at] { db.sections.row(done)?.hold?.volunteer_id != volunteer_id }

    section = db.sections.get(id) else continue
    if section.hold is some(hold) and hold.volunteer_id == volunteer_id {
      end_hold(edit db, edit tx, id, section, hold)
    }
  }
}

fn end_hold(edit db: State, edit tx: Tx, id: Str, section: Section, hold: Hold) {
  db.sections.put(id, Section { ..section, hold: none })
  text: Text = if hold.volunteer_id == tx.user_id {
    "Released {section.name}"
  } else {
    "Released {section.name} from {account.name_of(db, hold.volunteer_id)}"
  }

  db.add_to_log(edit tx, :released(id), text)
}

// Each section is as it was, or else it has been released, and a new entry says so.
spec fn only_releases(before: State, after: State) -> Bool {
  every id: Text {
    added = change_rules.times_logged(before, after, :released(id), none)
    match (before.sections.row(id), after.sections.row(id)) {
      (some(was), some(now)) =>
        (now == was and added == 0) or (now == Section { ..was, hold: none } and added == 1)
      (was, now) => was is none and now is none
    }
  }
}

spec fn only_logs_releases(before: State, after: State, tx: Tx) -> Bool {
  keeps_others = every deed: Deed {
    if deed is not :released(_) { change_rules.times_logged(before, after, deed, none) == 0 }
  }

  keeps_others and every key: Text {
    match (before.log.row(key), after.log.row(key)) {
      (none, some(entry)) => entry.deed is some(:released(_))
        and (entry.author_id, entry.at) == (tx.user_id, tx.now)
        and entry.acted_for is none
      (was, now) => was == now
    }
  }
}
