// Recording the meters that someone walked, and taking back a walk that was a mistake.
import calls
import server/backend { Tx, User }
import ../share/seen { MinutesAgo, seen_time }
import ../share/span { Meter, Span }
import ./access
import ./account
import ./change_rules
import ./records { Section, Walk }
import ./resending
import ./source { Source }
import ./state { State }

// A walk can go in either direction. It's the holder's, even if an officer records it for them.
export mutation record(
  user: User,
  edit db: State,
  edit tx: Tx,
  section_id: Text,
  from: Meter,
  to: Meter,
  minutes_ago: MinutesAgo = 0,
  for_id: Text? = none,
  send_id: Int? = none,
) {
  spec sent = Source { minutes_ago, for_id, send_id }
  claim succeeds
    == (resending.may_send(old db, user, old tx, sent)
      and old db.sections.row(section_id) is some(held)
      and held.hold?.volunteer_id == (for_id else user.id)
      and held.span.from <= min(from, to) < max(from, to) <= held.span.to)
  claim if succeeds {
    any key, walk in db.walks.contents() {
      old db.walks.row(key) is none
        and db.walks.differs_only_at(old db.walks, key)
        and (walk.span.from, walk.span.to) == (min(from, to), max(from, to))
        and walk.walker_id == (for_id else user.id)
        and walk.at == tx.now - 1m * minutes_ago
        and change_rules.logs_as_sent(old db, db, tx, :walked(key), sent)
    }
  }

  source = Source { minutes_ago, for_id, send_id }
  resending.check_may_send(db, user, tx, source)
  walker_id = for_id else user.id
  section = access.held_section(db, user, section_id, walker_id)
  check_is_within(section, from, "from")
  check_is_within(section, to, "to")
  if from == to {
    fail calls.invalid("Enter where you started and where you stopped.", field: "to")
  }

  span = Span { from: min(from, to), to: max(from, to) }
  id = tx.new_id()
  db.walks.insert(id, Walk { section_id, walker_id, span, at: seen_time(tx.now, minutes_ago) })
  db.add_to_log(edit tx, :walked(id), "Walked {span.text()} of {section.name}", source: source)
}

fn check_is_within(section: Section, meter: Meter, field: Str) {
  if meter < section.span.from or meter > section.span.to {
    fail calls.invalid("{section.name} is {section.span.text()}.", field: field)
  }
}

export mutation take_back(user: User, edit db: State, edit tx: Tx, id: Text) {
  walk = access.walk_to_take_back(db, user, id)
  db.walks.remove(id)
  walker = account.name_of(db, walk.walker_id)
  db.add_to_log(edit tx, :took_back(id), "Took back {walker}'s walk of {walk.span.text()}")
}
