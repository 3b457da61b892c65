// These tests break each rule on purpose. The mutations never do, so nothing else
// would notice if a rule were weakened or removed.
import server/members
import server/private_rows { Private }
import ../share/plan { Minutes, Rechecks }
import ../share/span { Span }
import ./records { Entry, Hold, Named, Section }
import ./roles { Role }
import ./row_rules
import ./state { database }

data Person { id: Text, role: Role }

const ann = Person { id: "ann", role: :volunteer }
const bo = Person { id: "bo", role: :volunteer }
const officer = Person { id: "olga", role: :officer }
const newcomer = Person { id: "nia", role: :newcomer }

// The time of each change.
const now = Moment.epoch() + 10h

const allowed = "allowed"

// Ann holds Mill and has walked it, Weir is free, spot 1 is a serious leak, spot 2 has been fixed,
// spots 3 and 4 are worsening, spot 3 has its own time, and the log has one entry.
fn usual_state() -> State {
  var db = State {}
  db.sections.insert("mill", Section {
    name: "Mill",
    span: Span { from: 0, to: 1_000 },
    hold: Hold { volunteer_id: "ann", since: now - 1h },
  })

  db.sections.insert("weir", Section { name: "Weir", span: Span { from: 2_000, to: 3_000 } })
  db.names.insert("bo", "Bo")
  db.walks.insert("first", walk_by("ann"))
  db.spots.insert(1, leak)
  db.spots.insert(2, Spot { ..leak, number: 2, outcome: :fixed })
  db.spots.insert(3, unsettled)
  db.spots.insert(4, steady)
  db.log.insert("first", Entry { ..entry_by("ann"), deed: :claimed("weir") })
  db
}

// Returns the name of the first rule that this edit breaks, so that a test can't pass because some
// other rule refused it. If there's a `deed`, the change logs it too.
fn Person.tries(self, deed: Deed?, make_edit: fn(edit State), spot_number: Int? = none) -> Text {
  before = usual_state()
  var after = copy before, tx = saved_state.fake_tx(@id, now, @role.rank())
  make_edit(edit after)
  if deed is some(done) {
    severity = spot_number.map(number => after.spots.get(number)?.severity else :minor)
    after.add_to_log(edit tx, done, "Did it", spot_number: spot_number, severity: severity)
  }

  verdict(before, after, edit tx)
}

fn verdict(before: State, after: State, edit tx: saved_state.Tx) -> Text {
  saved_state.run_rules(before, after, edit tx)
  if tx.broken_rule is some(broken) { "{broken.text()}" } else { allowed }
}

// Like `tries`, for a change that saves this spot.
fn Person.saves(self, deed: Deed?, saved: Spot) -> Text {
  @tries(deed, db => db.spots.put(saved.number, saved), spot_number: saved.number)
}

const leak = Spot {
  number: 1,
  from: 490,
  to: 510,
  kinds: [:leak],
  severity: :serious,
  rated_at: now - 50m,
  due: now + 10m,
}

// A serious spot has to hold steady for an hour.
const unsettled = Spot { ..leak, number: 3, worsened_at: now - 1h + 1ms, own_minutes: 90 }

const steady = Spot {
  ..leak,
  number: 4,
  worsened_at: now - 1h,
  outgrown: [Rating { severity: :minor, at: now - 2h }],
}

const worse = Spot {
  ..leak,
  severity: :critical,
  rated_at: now,
  worsened_at: now,
  outgrown: [Rating { severity: :serious, at: leak.rated_at }],
}

const new_leak = Spot { ..leak, number: 5, from: 500, to: 500, rated_at: now, due: now + 1h }

fn hold_by(volunteer_id: Str) -> Hold { Hold { volunteer_id, since: now } }

fn set_hold(edit db: State, id: Str, hold: Hold?) {
  _ = db.sections.update(id, section => { section.hold = hold })
}

fn walk_by(walker_id: Str) -> Walk {
  Walk { section_id: "mill", walker_id, span: Span { from: 0, to: 1_000 }, at: now }
}

fn entry_by(author_id: Str) -> Entry {
  Entry { at: now, author_id, author: "Someone", topic: :patrol, text: "Claimed Mill" }
}

fn add_sluice(edit db: State, from: Int = 1_000) {
  db.sections.put("sluice", Section { name: "Sluice", span: Span { from, to: 1_500 } })
}

test "only an officer can set someone else's name" {
  rule = "only an officer can set someone else's name"
  expect ann.tries(none, db => db.names.put("ann", "Ann")) == allowed
  expect bo.tries(none, db => db.names.put("ann", "Ann")) == rule
  expect officer.tries(:invited("ann"), db => db.names.put("ann", "Ann")) == allowed
}

fn add_member(edit tx: saved_state.Tx, address: Str, role: Role) -> Text {
  id = members.add_account(edit tx, address, members.no_password(), database).id
  members.set_role(edit tx, id, role.rank(), members.allowed_by_app(), database)
  id
}

test "nobody in the crew is given a name that's taken" {
  rule = "nobody in the crew is given a name that's taken"
  (first_role, second_name) = each((Role.volunteer, " CY"), (:volunteer, "Di"), (:newcomer, "Cy"))
  var db = usual_state(), tx = saved_state.fake_tx(officer.id, now, officer.role.rank())
  before = copy db
  first = add_member(edit tx, "cy@example.com", first_role)
  second = add_member(edit tx, "di@example.com", :volunteer)
  db.names.put(first, "Cy")
  db.names.put(second, second_name)
  for id in [first, second] { db.add_to_log(edit tx, :invited(id), "Did it") }
  expect verdict(before, db, edit tx) == if second_name == " CY" { rule } else { allowed }
}

test "everyone sets only their own phone number" {
  rule = "everyone sets only their own phone number"
  expect ann.tries(none, db => db.phones.put("ann", Private("ann", "112"))) == allowed
  expect ann.tries(none, db => db.phones.put("ann", Private("bo", "112"))) == rule
  expect officer.tries(none, db => db.phones.put("ann", Private("ann", "112"))) == rule
}

test "only an officer changes the plan or the sections" {
  rule = "only an officer changes the plan or the sections"
  expect officer.tries(:set_plan, db => db.plan.reach = 10) == allowed
  expect ann.tries(:set_plan, db => db.plan.reach = 10) == rule
  expect officer.tries(:set_section("sluice"), db => add_sluice(edit db)) == allowed
  expect ann.tries(:set_section("sluice"), db => add_sluice(edit db)) == rule
  expect officer.tries(:removed_section("weir"), db => db.sections.remove("weir")) == allowed
  expect ann.tries(:removed_section("mill"), db => db.sections.remove("mill")) == rule
}

fn Person.gives(self, section_id: Str, role: Role = :volunteer) -> Text {
  @tries_for(role, (db, tx, id) => {
    set_hold(edit db, section_id, hold_by(id))
    db.add_to_log(edit tx, :claimed(section_id), "Did it", source: Source { for_id: Text(id) })
  })
}

test "a section is claimed for oneself or given by an officer, and is never taken over" {
  rule = "a section is claimed for oneself or given by an officer, and is never taken over"
  expect bo.tries(:claimed("weir"), db => set_hold(edit db, "weir", hold_by("bo"))) == allowed
  expect newcomer.tries(:claimed("weir"), db => set_hold(edit db, "weir", hold_by("nia"))) == rule
  expect officer.tries(:claimed("weir"), db => set_hold(edit db, "weir", hold_by("bo"))) == rule
  expect officer.tries(:claimed("mill"), db => set_hold(edit db, "mill", hold_by("olga"))) == rule
  expect officer.gives("weir") == allowed
  expect officer.gives("mill") == rule

  expect ann.tries(:released("mill"), db => set_hold(edit db, "mill", none)) == allowed
  expect officer.tries(:released("mill"), db => set_hold(edit db, "mill", none)) == allowed
  expect bo.tries(:released("mill"), db => set_hold(edit db, "mill", none)) == rule
}

test "a patrol starts when someone goes from holding nothing to holding a section" {
  rule = "a patrol starts when someone goes from holding nothing to holding a section"
  second = Hold { ..hold_by("ann"), on_patrol_since: now - 1h }
  backdated = Hold { ..second, volunteer_id: "bo" }
  expect ann.tries(:claimed("weir"), db => set_hold(edit db, "weir", second)) == allowed
  expect ann.tries(:claimed("weir"), db => set_hold(edit db, "weir", hold_by("ann"))) == rule
  expect bo.tries(:claimed("weir"), db => set_hold(edit db, "weir", backdated)) == rule
}

fn Person.records_for_cy(self, walk: Walk) -> Text {
  @tries_for(:volunteer, (db, tx, id) => {
    db.walks.put("next", Walk { ..walk, walker_id: id })
    db.add_to_log(edit tx, :walked("next"), "Did it", source: Source { for_id: Text(id) })
  })
}

const on_quay = Walk { section_id: "quay", walker_id: "", span: quay, at: now }

test "a walk is its section's holder's, and only they or an officer record it" {
  rule = "a walk is its section's holder's, and only they or an officer record it"
  expect ann.tries(:walked("next"), db => db.walks.put("next", walk_by("ann"))) == allowed
  expect bo.tries(:walked("next"), db => db.walks.put("next", walk_by(each("ann", "bo")))) == rule

  // An officer has to log whom it's for, and that person has to hold the section.
  expect officer.records_for_cy(on_quay) == allowed
  expect officer.records_for_cy(walk_by("ann")) == rule
  expect officer.tries(:walked("next"), db => db.walks.put("next", walk_by("ann"))) == rule

  too_far = Walk { ..walk_by("ann"), span: Span { from: 0, to: 1_001 } }
  postdated = Walk { ..walk_by("ann"), at: now + 1h }
  expect ann.tries(:walked("next"), db => db.walks.put("next", too_far)) == rule
  expect ann.tries(:walked("next"), db => db.walks.put("next", postdated)) == rule
  expect ann.tries(:walked("first"), db => db.walks.put("first", postdated)) == rule

  oldest = Walk { ..walk_by("ann"), at: now - 12h }
  too_old = Walk { ..oldest, at: oldest.at - 1ms }
  expect ann.tries(:walked("next"), db => db.walks.put("next", oldest)) == allowed
  expect ann.tries(:walked("next"), db => db.walks.put("next", too_old)) == rule

  expect ann.tries(:took_back("first"), db => db.walks.remove("first")) == allowed
  expect officer.tries(:took_back("first"), db => db.walks.remove("first")) == allowed
  expect bo.tries(:took_back("first"), db => db.walks.remove("first")) == rule
}

test "only the crew changes a spot, and nobody deletes one" {
  rule = "only the crew changes a spot, and nobody deletes one"
  expect bo.saves(:reported(500), new_leak) == allowed
  expect newcomer.saves(:reported(500), new_leak) == rule
  expect officer.tries(none, db => db.spots.remove(1)) == rule
}

test "only an officer closes or reopens a spot" {
  rule = "only an officer closes or reopens a spot"
  expect officer.saves(:closed, Spot { ..leak, outcome: :fixed }) == allowed
  expect bo.saves(:closed, Spot { ..leak, outcome: :fixed }) == rule
  expect bo.saves(:reported(500), Spot { ..new_leak, outcome: :fixed }) == rule
  expect officer.saves(:reopened, Spot { ..leak, number: 2 }) == allowed
  expect bo.saves(:reopened, Spot { ..leak, number: 2 }) == rule
}

test "only an officer sets or clears a spot's own time, and the log says so" {
  rule = "only an officer sets or clears a spot's own time, and the log says so"
  changed = each(
    Spot { ..leak, own_minutes: 60 },
    Spot { ..unsettled, own_minutes: 60 },
    Spot { ..unsettled, own_minutes: none },
  )

  deed = Deed.set_own_time(changed.own_minutes)
  expect officer.saves(deed, changed) == allowed
  expect bo.saves(deed, changed) == rule
  expect officer.tries(deed, db => db.spots.put(changed.number, changed), spot_number: 4) == rule
  for other in [Deed.set_own_time(61), :reported(500), :rechecked, :set_plan] {
    expect officer.saves(other, changed) == rule
  }

  // Nor can a spot that's closed or new be given one.
  closed = Spot { ..leak, number: 2, outcome: :fixed, own_minutes: 60 }
  expect officer.saves(:set_own_time(60), closed) == rule
  expect officer.saves(:set_own_time(60), Spot { ..new_leak, own_minutes: 60 }) == rule
}

test "a worse sighting never delays a recheck" {
  rule = "a worse sighting never delays a recheck"
  deed = each(Deed.reported(500), Deed.rechecked)
  expect bo.saves(deed, worse) == allowed
  expect officer.saves(deed, Spot { ..worse, due: leak.due + 1ms }) == rule
  expect officer.saves(deed, Spot { ..worse, outgrown: [] }) == rule
  expect officer.saves(deed, Spot { ..worse, number: steady.number }) == rule
}

test "a spot never shrinks, or loses a kind of trouble" {
  rule = "a spot never shrinks, or loses a kind of trouble"
  wider = Spot { ..leak, from: 489, to: 511, kinds: [:leak, :crack] }
  expect bo.saves(:reported(489), wider) == allowed

  deed = each(Deed.reported(500), Deed.rechecked)
  expect officer.saves(deed, Spot { ..leak, from: 491 }) == rule
  expect officer.saves(deed, Spot { ..leak, to: 509 }) == rule
  expect officer.saves(deed, Spot { ..leak, kinds: [:crack] }) == rule
}

test "no spot grows beyond four times the reach, or past the dike's ends" {
  rule = "no spot grows beyond four times the reach, or past the dike's ends"
  expect bo.saves(:reported(590), Spot { ..leak, to: 590 }) == allowed
  expect bo.saves(:reported(591), Spot { ..leak, to: 591 }) == rule
  expect bo.saves(:reported(409), Spot { ..leak, from: 409 }) == rule
  expect bo.saves(:reported(601), Spot { ..new_leak, to: 601 }) == rule
  expect bo.saves(:reported(1_500), Spot { ..new_leak, from: 1_500, to: 1_500 }) == allowed
  expect bo.saves(:reported(3_000), Spot { ..new_leak, from: 2_990, to: 3_000 }) == allowed
  expect bo.saves(:reported(3_001), Spot { ..new_leak, from: 2_990, to: 3_001 }) == rule

  // Under a shorter reach, or without Mill, spot 1 can be sighted but not widened.
  before = usual_state()
  var after = copy before
  if each(true, false) { after.plan.reach = 1 } else { after.sections.remove("mill") }
  after.spots.put(1, Spot { ..leak, sightings: 2 })
  expect spots_grow_within_bounds(before, after)
  after.spots.put(1, each(Spot { ..leak, from: 489 }, Spot { ..leak, to: 511 }))
  expect not spots_grow_within_bounds(before, after)
}

test "only a recheck of a spot eases it" {
  rule = "only a recheck of a spot eases it"
  eased = each(
    Spot { ..leak, due: leak.due + 1ms },
    Spot { ..leak, severity: :minor },
    Spot { ..steady, worsened_at: none },
    Spot { ..steady, outgrown: [] },
  )

  rated = Spot { ..eased, rated_at: now, worsened_at: none }
  expect bo.saves(:rechecked, rated) == allowed
  expect bo.tries(:rechecked, db => db.spots.put(rated.number, rated), spot_number: 3) == rule
  for deed in [Deed.reported(500), :added_photo, :set_plan, :closed, :set_own_time(none)] {
    expect officer.saves(deed, eased) == rule
  }

  expect officer.saves(:reopened, Spot { ..leak, number: 2, due: leak.due + 1ms }) == rule
  expect officer.saves(:set_plan, Spot { ..leak, due: leak.due - 1ms }) == allowed
}

// Bo logs a recheck that he made ten minutes ago. Ann has sighted the spot too, as `deed` says.
fn rechecks_late(saved: Spot, deed: Deed, seen_by_ann: Moment) -> Text {
  var before = usual_state(), tx = saved_state.fake_tx(bo.id, now, bo.role.rank())
  before.log.insert("second", Entry {
    ..entry_by("ann"),
    at: seen_by_ann,
    deed,
    spot_number: saved.number,
  })

  var after = copy before
  after.spots.put(saved.number, saved)
  after.add_to_log(edit tx, :rechecked, "Did it", spot_number: saved.number, source: Source {
    minutes_ago: 10,
  })

  verdict(before, after, edit tx)
}

test "a sighting never eases a spot that someone has seen since" {
  rule = "a sighting never eases a spot that someone has seen since"
  (deed, seen) = (each(Deed.reported(500), Deed.rechecked), now - 10m)
  eased = each(
    Spot { ..leak, rated_at: seen, due: leak.due + 1ms },
    Spot { ..leak, rated_at: seen, severity: :minor },
    Spot { ..steady, rated_at: seen, outgrown: [] },
  )

  expect rechecks_late(eased, deed, seen) == allowed
  expect rechecks_late(eased, :added_photo, now) == allowed
  expect rechecks_late(eased, deed, seen + 1ms) == rule
  expect rechecks_late(Spot { ..steady, worsened_at: none }, deed, seen + 1ms) == rule
  expect rechecks_late(Spot { ..leak, sightings: 2 }, deed, seen + 1ms) == allowed
  expect rechecks_late(Spot { ..worse, rated_at: seen }, deed, seen + 1ms) == allowed
}

test "a spot is rated just when it's opened, rechecked or found worse" {
  rule = "a spot is rated just when it's opened, rechecked or found worse"
  expect bo.saves(:reported(500), Spot { ..new_leak, rated_at: now + 1ms }) == rule
  expect bo.saves(:reported(500), Spot { ..leak, rated_at: now }) == rule
  expect bo.saves(:reported(500), Spot { ..worse, rated_at: leak.rated_at }) == rule
  expect bo.saves(:rechecked, Spot { ..leak, sightings: 2 }) == rule
  expect bo.saves(:rechecked, Spot { ..leak, rated_at: now + 1ms }) == rule

  // A late recheck rates it from its seen time, unless it's overtaken.
  expect rechecks_late(Spot { ..leak, rated_at: now }, :rechecked, now - 1h) == rule
  expect rechecks_late(Spot { ..leak, rated_at: now - 10m }, :rechecked, now) == rule
}

test "a spot is marked as worsening until it eases or holds steady" {
  rule = "a spot is marked as worsening until it eases or holds steady"
  expect bo.saves(:reported(500), Spot { ..worse, worsened_at: none }) == rule
  expect bo.saves(:reported(500), Spot { ..leak, worsened_at: now }) == rule
  expect bo.saves(:reported(500), Spot { ..new_leak, worsened_at: now }) == rule
  expect bo.saves(:reported(500), Spot { ..steady, sightings: 2 }) == allowed

  confirmed = Spot { ..unsettled, rated_at: now }
  expect bo.saves(:rechecked, confirmed) == allowed
  expect bo.saves(:rechecked, Spot { ..confirmed, worsened_at: none }) == rule
  expect bo.saves(:rechecked, Spot { ..confirmed, severity: :minor }) == rule
  expect bo.saves(:rechecked, Spot { ..confirmed, severity: :minor, worsened_at: none }) == allowed
  expect bo.saves(:rechecked, Spot { ..steady, rated_at: now }) == rule

  // It hadn't held steady for an hour when a late recheck was made.
  unmarked = Spot { ..steady, rated_at: now - 10m, worsened_at: none }
  expect rechecks_late(unmarked, :rechecked, now - 1h) == rule
}

test "the log is only added to, in one's own name" {
  rule = "the log is only added to, in one's own name"
  backdated = Entry { ..entry_by("olga"), at: now - 1h }
  expect bo.tries(none, db => db.log.put("next", entry_by("bo"))) == allowed
  expect newcomer.tries(none, db => db.log.put("next", entry_by("nia"))) == rule
  expect officer.tries(none, db => db.log.put("next", entry_by("ann"))) == rule
  expect officer.tries(none, db => db.log.put("next", backdated)) == rule
  expect officer.tries(none, db => db.log.put("first", entry_by("olga"))) == rule
  expect officer.tries(none, db => db.log.remove("first")) == rule
}

const quay = Span { from: 5_000, to: 6_000 }

// Like `tries`, for an edit that does its own logging. It's given the id of Cy, who has this role
// and holds Quay.
fn Person.tries_for(self, role: Role, make_edit: fn(edit State, edit saved_state.Tx, Str)) -> Text {
  var before = usual_state(), tx = saved_state.fake_tx(@id, now, @role.rank())
  id = add_member(edit tx, "cy@example.com", role)
  before.names.insert(id, "Cy")
  before.sections.insert("quay", Section { name: "Quay", span: quay, hold: hold_by(id) })
  var after = copy before
  after.add_to_log(edit tx, :invited(id), "Did it")
  make_edit(edit after, edit tx, id)
  verdict(before, after, edit tx)
}

fn Person.logs_for(self, role: Role, name: Str = "Cy", author: Str = "") -> Text {
  @tries_for(role, (db, _, id) => {
    db.log.put("next", Entry { ..entry_by(@id), author, acted_for: Named { id, name } })
  })
}

test "only an officer acts for someone else, and the log names both" {
  rule = "only an officer acts for someone else, and the log names both"
  expect officer.logs_for(:volunteer) == allowed
  expect ann.logs_for(:volunteer) == rule
  expect officer.logs_for(:newcomer) == rule
  expect officer.logs_for(:volunteer, name: "Bo") == rule
  expect officer.logs_for(:volunteer, author: "Bo") == rule
  expect ann.gives("weir") == rule
  expect ann.records_for_cy(on_quay) == rule
  expect officer.gives("weir", role: :newcomer) == rule
}

// The tests above have these same changes allowed, when they log the right deed.

test "each change to the plan or a section is logged" {
  rule = "each change to the plan or a section is logged"
  deed = each(none, some(Deed.set_section("mill")))
  expect officer.tries(deed, db => db.plan.reach = 10) == rule
  expect officer.tries(deed, db => add_sluice(edit db)) == rule
  expect officer.tries(deed, db => db.sections.remove("weir")) == rule
}

test "each change to a name is logged, except a newcomer's own" {
  rule = "each change to a name is logged, except a newcomer's own"
  expect officer.tries(:renamed("bo"), db => db.names.put("bo", "Cy")) == allowed
  expect officer.tries(:withdrew("bo"), db => db.names.remove("bo")) == allowed

  deed = each(none, some(Deed.renamed("olga")), some(Deed.set_role("bo")))
  expect officer.tries(deed, db => db.names.put("ann", "Ann")) == rule
  expect officer.tries(deed, db => db.names.put("bo", "Cy")) == rule
  expect officer.tries(deed, db => db.names.remove("bo")) == rule
}

test "each change of role is logged" {
  var db = usual_state(), tx = saved_state.fake_tx(officer.id, now, officer.role.rank())
  before = copy db
  id = add_member(edit tx, "cy@example.com", :volunteer)
  deed = each(Deed.let_in(id), :let_in("bo"), :renamed(id))
  db.add_to_log(edit tx, deed, "Did it")
  expect verdict(before, db, edit tx)
    == if deed == :let_in(id) { allowed } else { "each change of role is logged" }
}

test "each claim, release and walk is logged" {
  rule = "each claim, release and walk is logged"
  deed = each(none, some(Deed.claimed("mill")), some(Deed.walked("first")))
  expect bo.tries(deed, db => set_hold(edit db, "weir", hold_by("bo"))) == rule
  expect ann.tries(deed, db => set_hold(edit db, "mill", none)) == rule
  expect ann.tries(deed, db => db.walks.put("next", walk_by("ann"))) == rule
  expect ann.tries(deed, db => db.walks.remove("first")) == rule
}

test "each report, recheck, closing and reopening is logged" {
  rule = "each report, recheck, closing and reopening is logged"
  deed = each(none, some(Deed.added_photo))
  expect bo.saves(deed, new_leak) == rule
  expect bo.saves(deed, Spot { ..leak, sightings: 2 }) == rule
  expect officer.saves(deed, Spot { ..leak, outcome: :fixed }) == rule
  expect officer.saves(deed, Spot { ..leak, number: 2 }) == rule

  // The entry has to be in that spot's own history.
  expect bo.tries(:reported(500), db => db.spots.put(5, new_leak), spot_number: 1) == rule
  closed = Spot { ..leak, outcome: :fixed }
  expect officer.tries(:closed, db => db.spots.put(1, closed), spot_number: 2) == rule
}

// ## The rules in row_rules.stet

test "no meter is in two sections" {
  rule = "no meter is in two sections"
  expect officer.tries(:set_section("sluice"), db => add_sluice(edit db, from: 999)) == rule
}

test "spots are numbered from 1, with no gaps" {
  rule = "spots are numbered from 1, with no gaps"
  expect bo.saves(:reported(500), Spot { ..new_leak, number: each(0, 6) }) == rule
  misnamed = Spot { ..leak, number: 2 }
  expect bo.tries(:reported(500), db => db.spots.put(1, misnamed), spot_number: 1) == rule
}

fn set_rechecks(edit db: State, rechecks: Rechecks, due: Moment) {
  db.plan.rechecks = rechecks
  for number in [1, 3, 4] {
    _ = db.spots.update(number, saved => { saved.due = due })
  }
}

test "an open spot is due within an interval of its rating" {
  rule = "an open spot is due within an interval of its rating"
  expect bo.saves(:reported(500), Spot { ..new_leak, due: now + 1h + 1ms }) == rule
  expect bo.saves(:rechecked, Spot { ..leak, rated_at: now, due: now + 1h }) == allowed
  expect bo.saves(:rechecked, Spot { ..leak, rated_at: now, due: now + 1h + 1ms }) == rule

  // A shorter plan has to bring the open spots forward, by the ratings they've outgrown too.
  for shorter in [Rechecks { serious: 50 }, Rechecks { minor: 120 }] {
    expect officer.tries(:set_plan, db => db.plan.rechecks = shorter) == rule
    expect officer.tries(:set_plan, db => set_rechecks(edit db, shorter, now + 1ms)) == rule
    expect officer.tries(:set_plan, db => set_rechecks(edit db, shorter, now)) == allowed
  }

  // So does a shorter time of a spot's own.
  for (saved, own) in [(leak, Minutes(50)), (steady, 120)] {
    late = Spot { ..saved, own_minutes: own, due: now + 1ms }
    expect officer.saves(:set_own_time(own), late) == rule
    expect officer.saves(:set_own_time(own), Spot { ..late, due: now }) == allowed
  }

  // A longer one doesn't let it off the plan's.
  rechecked = Spot { ..unsettled, rated_at: now, due: now + 1h + 1ms }
  expect bo.saves(:rechecked, rechecked) == rule
}

test "a release doesn't start on rows that break a rule" {
  var db = usual_state()
  expect passes_a_start(db)
  match each(0, 1, 2, 3) {
    0 => add_sluice(edit db, from: 999)
    1 => db.spots.remove(3)
    2 => db.spots.put(1, Spot { ..leak, own_minutes: 59 })
    else => db.spots.put(1, Spot { ..leak, due: leak.due + 1ms })
  }

  expect not passes_a_start(db)
}

// A start runs the invariants as a change from an empty State.
fn passes_a_start(saved: State) -> Bool {
  before = State {}
  var after = copy before
  for id, section in saved.sections.all().to_map() { after.sections.put(id, section) }
  for number, one in saved.spots.all().to_map() { after.spots.put(number, one) }
  row_rules.sections_stay_apart(before, after)
    and row_rules.spots_stay_numbered(before, after)
    and row_rules.spots_stay_due_in_time(before, after)
}
