// Hearing from the people who hold a section, and noticing who has gone quiet.
import server/backend { Now, Tx, User }
import ./access
import ./account
import ./records { Section }
import ./state { State }

export mutation check_in(user: User, edit db: State, edit tx: Tx, for_id: Text? = none) {
  claim succeeds == access.may_act_for(user, old tx, for_id)

  access.check_may_act_for(user, tx, for_id)
  text: Text = if for_id is some(id) and id != user.id {
    "Heard from {account.name_of(db, id)}"
  } else {
    "Checked in: I'm OK"
  }

  db.add_to_log(edit tx, :checked_in, text, for_id: for_id)
}

// `since` is their latest word, or the start of their patrol if that's later.
pub data Silent {
  key id: Text,
  name: Text,
  phone: Text?,
  is_me: Bool,
  sections: List<Text>,
  since: Moment,
  minutes: Int,  // The server counts these, so a phone whose clock is wrong still shows them right.
}

// The longest silent is first.
export query list(user: User, db: State, now: Now) -> List<Silent> {
  sections = access.sections(db, user).map(((_, section)) => section)
  var silent = List<Silent>()
  for id in Set.of(sections.filter_map(it => it.hold?.volunteer_id)) {
    since = quiet_since(db, sections, id)
    if now - since < 1m * db.plan.check_in_minutes { continue }
    silent.push(Silent {
      id,
      name: account.name_of(db, id),
      phone: access.phone_of(db, user, id),
      is_me: id == user.id,
      sections: sections.filter(it => it.is_held_by(id)).map(it => it.name),
      since,
      minutes: (now - since).ms() / 60_000,
    })
  }

  silent.sorted_by(it => it.since)
}

fn quiet_since(db: State, sections: [Section], holder_id: Str) -> Moment {
  start = records.patrol_start(sections, holder_id) else panic("they hold a section")
  max(start, db.last_word(holder_id) else start)
}
