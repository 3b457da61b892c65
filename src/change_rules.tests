// These tests break each rule on purpose. The mutations never do, so nothing else
// would notice if a rule were weakened or removed.
import server/private_rows { Private }
import ../share/span { Span }
import ./records { Entry, Hold, Section }
import ./roles { Role }
import ./spot { Spot }

// Returns whether the rules let `user_id` make this edit, starting from a State in which Ann
// holds Mill and has walked it, Weir is free, there's a serious leak, and the log has one entry.
fn is_allowed(user_id: Str, role: Int = Role.volunteer.rank(), make_edit: fn(edit State)) -> Bool {
  var before = State {}
  before.sections.insert("mill", Section {
    name: "Mill",
    span: Span { from: 0, to: 1_000 },
    hold: hold_by("ann"),
  })

  before.sections.insert("weir", Section { name: "Weir", span: Span { from: 2_000, to: 3_000 } })
  before.walks.insert("first", walk_by("ann"))
  before.spots.insert(1, leak)
  before.log.insert("first", entry_by("ann"))
  var after = copy before, tx = saved_state.fake_tx(user_id, Moment.epoch(), role)
  make_edit(edit after)
  saved_state.run_rules(before, after, edit tx)
  tx.broken_rule is none  // It's an Error, whose text() is the rule's message, or else its name.
}

const leak = Spot {
  number: 1,
  from: 500,
  to: 500,
  kinds: [:leak],
  severity: :serious,
  rated_at: Moment.epoch(),
  due: Moment.epoch() + 1h,
}

fn hold_by(volunteer_id: Str) -> Hold { Hold { volunteer_id, since: Moment.epoch() } }

fn set_hold(edit current: State, id: Str, hold: Hold?) {
  _ = current.sections.update(id, section => { section.hold = hold })
}

fn walk_by(walker_id: Str) -> Walk {
  Walk { section_id: "mill", walker_id, span: Span { from: 0, to: 1_000 }, at: Moment.epoch() }
}

fn entry_by(author_id: Str) -> Entry {
  Entry { at: Moment.epoch(), author_id, author: "Someone", topic: :patrol, text: "Claimed Mill" }
}

test "only an officer can set someone else's name" {
  expect is_allowed("ann", current => current.names.put("ann", "Ann"))
  expect not is_allowed("bo", current => current.names.put("ann", "Ann"))
  expect is_allowed("bo", Role.officer.rank(), current => current.names.put("ann", "Ann"))
}

test "everyone sets only their own phone number" {
  expect is_allowed("ann", current => current.phones.put("ann", Private("ann", "112")))
  expect not is_allowed("ann", current => current.phones.put("ann", Private("bo", "112")))
  expect not is_allowed(
    "bo",
    Role.officer.rank(),
    current => current.phones.put("ann", Private("ann", "112")),
  )
}

test "only an officer changes the plan" {
  expect is_allowed("ann", Role.officer.rank(), current => current.plan.reach = 10)
  expect not is_allowed("ann", current => current.plan.reach = 10)
}

test "only an officer changes the sections" {
  next = Section { name: "Sluice", span: Span { from: 1_000, to: 1_500 } }
  expect is_allowed("ann", Role.officer.rank(), current => current.sections.put("sluice", next))
  expect not is_allowed("ann", current => current.sections.put("sluice", next))
  expect not is_allowed("ann", current => current.sections.remove("mill"))
}

test "no meter is in two sections" {
  next = Section { name: "Sluice", span: Span { from: 999, to: 1_500 } }
  expect not is_allowed("ann", Role.officer.rank(), current => current.sections.put("sluice", next))
}

test "a section is claimed for oneself, and is never taken over" {
  officer = Role.officer.rank()
  expect is_allowed("bo", current => set_hold(edit current, "weir", hold_by("bo")))
  expect not is_allowed(
    "bo",
    Role.newcomer.rank(),
    current => set_hold(edit current, "weir", hold_by("bo")),
  )
  expect not is_allowed("bo", officer, current => set_hold(edit current, "weir", hold_by("cy")))
  expect not is_allowed("bo", officer, current => set_hold(edit current, "mill", hold_by("bo")))

  expect is_allowed("ann", current => set_hold(edit current, "mill", none))
  expect is_allowed("bo", officer, current => set_hold(edit current, "mill", none))
  expect not is_allowed("bo", current => set_hold(edit current, "mill", none))
}

test "only a section's holder records a walk in it" {
  expect is_allowed("ann", current => current.walks.put("next", walk_by("ann")))
  expect not is_allowed("bo", current => current.walks.put("next", walk_by(each("ann", "bo"))))

  too_far = Walk { ..walk_by("ann"), span: Span { from: 0, to: 1_001 } }
  postdated = Walk { ..walk_by("ann"), at: Moment.epoch() + 1h }
  expect not is_allowed(
    "ann",
    current => current.walks.put("next", each(copy too_far, copy postdated)),
  )
  expect not is_allowed("ann", current => current.walks.put("first", postdated))

  expect is_allowed("ann", current => current.walks.remove("first"))
  expect is_allowed("bo", Role.officer.rank(), current => current.walks.remove("first"))
  expect not is_allowed("bo", current => current.walks.remove("first"))
}

test "only the crew changes a spot, and nobody deletes one" {
  expect is_allowed("bo", current => current.spots.put(2, leak))
  expect not is_allowed("bo", Role.newcomer.rank(), current => current.spots.put(2, leak))
  expect not is_allowed("bo", Role.officer.rank(), current => current.spots.remove(1))
}

test "only an officer closes or reopens a spot" {
  fixed = Spot { ..leak, outcome: :fixed }
  expect is_allowed("bo", Role.officer.rank(), current => current.spots.put(1, fixed))
  expect not is_allowed("bo", current => current.spots.put(each(1, 2), fixed))
}

test "a worse sighting never delays a recheck" {
  worse = Spot { ..leak, severity: :critical }
  later = Spot { ..worse, due: leak.due + 1ms }
  expect is_allowed("bo", current => current.spots.put(1, worse))
  expect not is_allowed("bo", Role.officer.rank(), current => current.spots.put(1, later))
}

test "the log is only added to, in one's own name" {
  officer = Role.officer.rank()
  backdated = Entry { ..entry_by("bo"), at: Moment.epoch() - 1h }
  expect is_allowed("bo", current => current.log.put("next", entry_by("bo")))
  expect not is_allowed("bo", officer, current => current.log.put("next", entry_by("ann")))
  expect not is_allowed("bo", officer, current => current.log.put("next", backdated))
  expect not is_allowed("bo", officer, current => current.log.put("first", entry_by("bo")))
  expect not is_allowed("ann", officer, current => current.log.remove("first"))
}
