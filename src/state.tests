// These tests break each rule in `State.rules` on purpose. The mutations never do, so nothing else
// would notice if a rule were weakened or removed.

// Returns whether the rules let `user_id` make this edit, starting from a State in which the dike
// has one section.
fn is_allowed(user_id: Str, role: Int = Role.volunteer.rank(), make_edit: fn(edit State)) -> Bool {
  var before = State {}
  before.sections.insert("mill", Section { name: "Mill", span: Span { from: 0, to: 1_000 } })
  var after = copy before, tx = saved_state.fake_tx(user_id, Moment.epoch(), role)
  make_edit(edit after)
  saved_state.run_rules(before, after, edit tx)
  tx.broken_rule is none  // It's an Error, whose text() is the rule's message, or else its name.
}

test "only an officer can set someone else's name" {
  expect is_allowed("ann", current => current.names.put("ann", "Ann"))
  expect not is_allowed("bo", current => current.names.put("ann", "Ann"))
  expect is_allowed("bo", Role.officer.rank(), current => current.names.put("ann", "Ann"))
}

test "only an officer changes the plan" {
  expect is_allowed("ann", Role.officer.rank(), current => current.plan.reach = 10)
  expect not is_allowed("ann", current => current.plan.reach = 10)
}

test "only an officer changes the sections" {
  next = Section { name: "Sluice", span: Span { from: 1_000, to: 1_500 } }
  expect is_allowed("ann", Role.officer.rank(), current => current.sections.put("sluice", next))
  expect not is_allowed("ann", current => current.sections.put("sluice", next))
  expect not is_allowed("ann", current => current.sections.remove("mill"))
}

test "no meter is in two sections" {
  next = Section { name: "Sluice", span: Span { from: 999, to: 1_500 } }
  expect not is_allowed("ann", Role.officer.rank(), current => current.sections.put("sluice", next))
}
