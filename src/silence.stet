// Hearing from the people who hold a section, and noticing who has gone quiet.
import server/backend { Now, Tx, User }
import ./access
import ./account
import ./change_rules
import ./records { Section }
import ./roles
import ./source { Source }
import ./state { State }

export mutation check_in(user: User, edit db: State, edit tx: Tx, for_id: Text? = none) {
  claim succeeds == access.may_act_for(user, old tx, for_id)
  claim if succeeds {
    change_rules.logs_as_sent(old db, db, tx, :checked_in, Source { for_id })
  }

  access.check_may_act_for(user, tx, for_id)
  text: Text = if for_id is some(id) and id != user.id {
    "Heard from {account.name_of(db, id)}"
  } else {
    "Checked in: I'm OK"
  }

  db.add_to_log(edit tx, :checked_in, text, source: Source { for_id })
}

// `since` is their latest word, or the start of their patrol if that's later.
pub data Silent {
  key id: Text,
  name: Text,
  phone: Text?,
  is_me: Bool,
  sections: List<Text>,
  since: Moment,
  minutes: Int,  // The server counts these, so a phone whose clock is wrong still shows them right.
}

// The longest silent is first.
export query list(user: User, db: State, now: Now) -> List<Silent> {
  claim succeeds == roles.is_crew(user.role)
  claim if succeeds {
    every _, section in db.sections.contents() {
      if section.hold is some(hold) and is_silent(db, hold.volunteer_id, now) {
        any shown in result { shown.id == hold.volunteer_id }
      }
    }
  }

  claim if succeeds {
    every shown in result {
      is_silent(db, shown.id, now) and tells_how_long(shown, db, now)
    }
  }

  claim if succeeds { has_each_once(result) and is_longest_first(result) }

  sections = access.sections(db, user).map(((_, section)) => section)
  prove are_all(sections, db)
  ids = holder_ids(sections)
  holders = ids.map(id => silence_of(db, user, now, sections, id))
  prove every i in 0..holders.size {
    holders[i].id == ids[i] and tells_how_long(holders[i], db, now)
  }

  prove every id in ids {
    any shown in holders { shown.id == id and tells_how_long(shown, db, now) }
  }

  prove every _, section in db.sections.contents() {
    if section.hold is some(hold) and is_silent(db, hold.volunteer_id, now) {
      any shown in holders {
        shown.id == hold.volunteer_id and shown.minutes >= db.plan.check_in_minutes
      }
    }
  }

  prove has_each_once(holders)
  longest_first(holders, db.plan.check_in_minutes)
}

fn holder_ids(sections: [Section]) -> List<Text> {
  claim every section in sections {
    if section.hold is some(hold) { result.has(hold.volunteer_id) }
  }

  claim every j in 0..result.size {
    every i in 0..j { result[i] != result[j] }
  }

  Set.of(sections.filter_map(it => it.hold?.volunteer_id)).into_list()
}

fn longest_first(holders: [Silent], check_in_minutes: Int) -> List<Silent> {
  claim is_longest_first(result) and if has_each_once(holders) { has_each_once(result) }
  claim every shown in holders {
    if shown.minutes >= check_in_minutes { result.has(shown) }
  }

  holders.filter(it => it.minutes >= check_in_minutes).sorted_by(it => it.since)
}

// How long it has been for a holder, who may not be silent yet.
fn silence_of(db: State, user: User, now: Now, sections: [Section], id: Text) -> Silent {
  claim result.id == id and if are_all(sections, db) { tells_how_long(result, db, now) }

  since = quiet_since(db, sections, id)
  Silent {
    id,
    name: account.name_of(db, id),
    phone: access.phone_of(db, user, id),
    is_me: id == user.id,
    sections: sections.filter(it => it.is_held_by(id)).map(it => it.name),
    since,
    minutes: (now - since).ms().floor_div(60_000),
  }
}

fn quiet_since(db: State, sections: [Section], holder_id: Text) -> Moment {
  claim if are_all(sections, db) {
    every time: Moment { is_quiet_since(db, holder_id, time) == (result <= time) }
  }

  start = records.patrol_start(sections, holder_id) else panic("they hold a section")
  max(
    start,
    max(last_entry_by(db, holder_id) else start, last_heard_from(db, holder_id) else start),
  )
}

// When this person last added to the log.
fn last_entry_by(db: State, person_id: Text) -> Moment? {
  claim every _, entry in db.log.contents() {
    if entry.author_id == person_id { result is some(last) and entry.at <= last }
  }

  claim if result is some(last) {
    any _, entry in db.log.contents() { entry.author_id == person_id and entry.at == last }
  }

  latest = db.log.all_by(it => it.author).under(person_id).reversed().limit(1).values()
  latest.first().map(entry => entry.at)
}

// The latest seen time of the word that an officer has entered for this person.
fn last_heard_from(db: State, person_id: Text) -> Moment? {
  claim every _, entry in db.log.contents() {
    if entry.heard_from() == person_id { result is some(last) and entry.seen_at() <= last }
  }

  claim if result is some(last) {
    any _, entry in db.log.contents() {
      entry.heard_from() == person_id and entry.seen_at() == last
    }
  }

  latest = db.log.all_by(it => it.heard_from).under(person_id).reversed().limit(1).values()
  latest.first().map(entry => entry.seen_at())
}

// ## What the claims say

// They've held some section ever since that time, and no word from them is any later.
spec fn is_quiet_since(db: State, person_id: Str, time: Moment) -> Bool {
  (any _, section in db.sections.contents() {
    section.hold is some(hold) and hold.volunteer_id == person_id and hold.patrol_start() <= time
  })
    and every _, entry in db.log.contents() {
      is_word = entry.deed is some(:checked_in | :walked(_) | :reported(_) | :rechecked)
      (if entry.author_id == person_id { entry.at <= time })
        and if is_word and entry.acted_for?.id == person_id {
          entry.at - 1m * entry.minutes_ago <= time
        }
    }
}

spec fn is_silent(db: State, person_id: Str, now: Moment) -> Bool {
  is_quiet_since(db, person_id, now - 1m * db.plan.check_in_minutes)
}

spec fn tells_how_long(shown: Silent, db: State, now: Moment) -> Bool {
  (every time: Moment { is_quiet_since(db, shown.id, time) == (shown.since <= time) })
    and 0 <= (now - shown.since).ms() - shown.minutes * 60_000 < 60_000
}

spec fn are_all(sections: [Section], db: State) -> Bool {
  (every _, saved in db.sections.contents() { sections.has(saved) }) and every section in sections {
    any _, saved in db.sections.contents() { saved == section }
  }
}

spec fn has_each_once(listed: [Silent]) -> Bool {
  every j in 0..listed.size {
    every i in 0..j { listed[i].id != listed[j].id }
  }
}

spec fn is_longest_first(listed: [Silent]) -> Bool {
  every j in 0..listed.size {
    every i in 0..j { listed[i].since <= listed[j].since }
  }
}
