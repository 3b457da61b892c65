// Each function says whether a change, from `before` to `after`, keeps one rule. `State.rules` runs
// them all on every change, in this order. A row's `was` is none if it's new, and its `now` if it's
// removed.
import server/saved_state { Tx }
import ./names
import ./records { Deed, Entry, Walk }
import ./resending
import ./roles { is_active_in_crew, is_crew, is_in_crew, is_officer }
import ./sections
import ./sightings
import ./source { Source }
import ./spot { Rating, Spot }
import ./state { State }

// ## People

pub fn names_are_own(before: State, after: State, tx: Tx) -> Bool {
  is_officer(tx.role) or after.names.all_changes(before.names, (id, _, _) => id == tx.user_id)
}

// Names that are already shared stay, and an officer who is added at a start may share one.
pub fn names_are_not_borrowed(before: State, after: State, tx: Tx) -> Bool {
  after.names.all_changes(before.names, (id, was, now) => {
    name = now else return true
    is_exempt = was == now or not is_in_crew(tx, id) or (was is none and id == tx.user_id)
    is_exempt or not names.is_taken(after, tx, id, name)
  })
}

pub fn phones_are_own(before: State, after: State, tx: Tx) -> Bool {
  after.phones.all_changes(before.phones, (id, _, now) => {
    id == tx.user_id and (now is not some(saved) or saved.owner == id)
  })
}

// ## Sections and walks

pub fn setup_is_by_officer(before: State, after: State, tx: Tx) -> Bool {
  same_sections = after.sections.all_changes(before.sections, (_, was, now) => {
    was?.name == now?.name and was?.span == now?.span
  })

  is_officer(tx.role) or (same_sections and after.plan == before.plan)
}

pub fn holds_are_fair(before: State, after: State, tx: Tx) -> Bool {
  after.sections.all_changes(before.sections, (id, was, now) => match (was?.hold, now?.hold) {
    (none, some(claimed)) => is_crew(tx.role)
      and is_own_or_logged_for(before, after, tx, claimed.volunteer_id, :claimed(id))
    (some(released), none) => released.volunteer_id == tx.user_id or is_officer(tx.role)
    (old_hold, new_hold) => old_hold == new_hold
  })
}

// Silence counts from that start, so a false one could hide it.
pub fn patrols_are_dated(before: State, after: State, tx: Tx) -> Bool {
  after.sections.all_changes(before.sections, (_, was, now) => {
    (none, some(hold)) = (was?.hold, now?.hold) else return true
    began = records.patrol_start(before.sections.all().values(), hold.volunteer_id)
    hold.patrol_start() == (began else tx.now)
  })
}

pub fn walks_are_by_holder(before: State, after: State, tx: Tx) -> Bool {
  after.walks.all_changes(before.walks, (id, was, now) => match (was, now) {
    (none, some(walk)) => is_own_or_logged_for(before, after, tx, walk.walker_id, :walked(id))
      and tx.now - 12h <= walk.at <= tx.now
      and is_on_own_section(before, walk)
    (some(walk), none) => walk.walker_id == tx.user_id or is_officer(tx.role)
    else => false
  })
}

fn is_on_own_section(db: State, walk: Walk) -> Bool {
  section = db.sections.get(walk.section_id) else return false
  section.hold?.volunteer_id == walk.walker_id and section.span.contains(walk.span)
}

// ## Spots

pub fn spots_stay(before: State, after: State, tx: Tx) -> Bool {
  after.spots.all_changes(before.spots, (_, _, now) => now is not none and is_crew(tx.role))
}

pub fn closing_is_by_officer(before: State, after: State, tx: Tx) -> Bool {
  is_officer(tx.role)
    or after.spots.all_changes(before.spots, (_, was, now) => was?.outcome == now?.outcome)
}

// It's set only on a spot that's open, and the entry has the new minutes.
pub fn own_time_is_by_officer(before: State, after: State, tx: Tx) -> Bool {
  after.spots.all_changes(before.spots, (number, was, now) => {
    if was?.own_minutes == now?.own_minutes { return true }
    (some(earlier), some(later)) = (was, now) else return false
    is_officer(tx.role)
      and earlier.outcome is none
      and logs(before, after, :set_own_time(later.own_minutes), number)
  })
}

pub fn worse_never_delays(before: State, after: State) -> Bool {
  after.spots.all_changes(before.spots, (_, was, now) => {
    (some(earlier), some(later)) = (was, now) else return true
    if not later.severity.is_worse_than(earlier.severity) { return true }

    // Nor can it under a later plan, since the milder ratings still count.
    later.due <= earlier.due
      and later.outgrown.has(Rating { severity: earlier.severity, at: earlier.rated_at })
      and keeps_outgrown(earlier, later)
  })
}

fn keeps_outgrown(earlier: Spot, later: Spot) -> Bool {
  earlier.outgrown.all(rating => later.outgrown.has(rating))
}

pub fn spots_never_shrink(before: State, after: State) -> Bool {
  after.spots.all_changes(before.spots, (_, was, now) => {
    (some(earlier), some(later)) = (was, now) else return true
    later.from <= earlier.from
      and later.to >= earlier.to
      and earlier.kinds.all(kind => later.kinds.has(kind))
  })
}

// A spot may already be longer, or off the dike, since the plan and the sections can change.
pub fn spots_grow_within_bounds(before: State, after: State) -> Bool {
  after.spots.all_changes(before.spots, (_, was, now) => {
    later = now else return true
    (keeps_from, keeps_to) = (was?.from == later.from, was?.to == later.to)
    if keeps_from and keeps_to { return true }

    later.to - later.from <= 4 * after.plan.reach
      and (keeps_from or sections.is_on_dike(after, later.from))
      and (keeps_to or sections.is_on_dike(after, later.to))
  })
}

// The next rule implies this one. It's kept as the plain harm, so that no edit to what counts as
// the latest look can let a report or a new plan ease a spot. It also names that fault apart from
// an overtaken recheck.
pub fn only_a_recheck_eases(before: State, after: State) -> Bool {
  after.spots.all_changes(before.spots, (number, was, now) => {
    (some(earlier), some(later)) = (was, now) else return true
    not is_eased(earlier, later) or logs(before, after, :rechecked, number)
  })
}

pub fn old_news_never_eases(before: State, after: State) -> Bool {
  after.spots.all_changes(before.spots, (number, was, now) => {
    (some(earlier), some(later)) = (was, now) else return true
    not is_eased(earlier, later) or logs_latest_look(before, after, number)
  })
}

fn is_eased(earlier: Spot, later: Spot) -> Bool {
  later.due > earlier.due
    or earlier.severity.is_worse_than(later.severity)
    or (earlier.worsened_at is not none and later.worsened_at is none)
    or not keeps_outgrown(earlier, later)
}

pub fn worsening_is_marked(before: State, after: State, tx: Tx) -> Bool {
  after.spots.all_changes(before.spots, (number, was, now) => {
    (some(earlier), some(later)) = (was, now) else return now?.worsened_at is none
    if later.severity.is_worse_than(earlier.severity) { return later.worsened_at == tx.now }

    has_held_steady = earlier.worsened_at is some(since)
      and later.rated_at >= since + after.plan.rechecks.interval(later.severity)
      and logs_latest_look(before, after, number)

    is_settled = has_held_steady or later.severity != earlier.severity
    later.worsened_at == if is_settled { none } else { earlier.worsened_at }
  })
}

// ## The log

pub fn log_only_grows(before: State, after: State, tx: Tx) -> Bool {
  is_by_crew = is_crew(tx.role) or is_in_crew(tx, tx.user_id)
  is_added_to = after.log.all_changes(before.log, (_, was, now) => {
    was is none and now?.author_id == tx.user_id and now?.at == tx.now
  })

  is_added_to and (is_by_crew or after.log.size() == before.log.size())
}

pub fn acting_is_by_officer(before: State, after: State, tx: Tx) -> Bool {
  after.log.all_changes(before.log, (_, _, now) => {
    entry = now else return true
    other = entry.acted_for else return true
    is_officer(tx.role)
      and is_active_in_crew(tx, other.id)
      and other.id != entry.author_id
      and other.name == (before.names.get(other.id) else "")
      and entry.author == (before.names.get(entry.author_id) else "")
  })
}

pub fn setup_is_logged(before: State, after: State) -> Bool {
  sections_are_logged = after.sections.all_changes(before.sections, (id, was, now) => {
    section = now else return logs(before, after, :removed_section(id))
    is_same = was?.name == section.name and was?.span == section.span
    is_same or logs(before, after, :set_section(id))
  })

  sections_are_logged and (after.plan == before.plan or logs(before, after, :set_plan))
}

// Joining, and adding an officer at a start, are the only ways to give oneself a first name.
pub fn names_are_logged(before: State, after: State, tx: Tx) -> Bool {
  after.names.all_changes(before.names, (id, was, now) => match (was, now) {
    (none, _) => id == tx.user_id or logs(before, after, :invited(id))
    (_, none) => logs(before, after, :withdrew(id))
    else => was == now
      or logs(before, after, :renamed(id))
      or (id == tx.user_id and not is_in_crew(tx, id))
  })
}

pub fn roles_are_logged(before: State, after: State, tx: Tx) -> Bool {
  tx.members.new_roles().all(given => {
    logs(before, after, :invited(given.id))
      or logs(before, after, :let_in(given.id))
      or logs(before, after, :set_role(given.id))
  })
}

pub fn patrol_is_logged(before: State, after: State) -> Bool {
  holds_are_logged = after.sections.all_changes(before.sections, (id, was, now) => {
    was?.hold == now?.hold
      or logs(before, after, if now?.hold is none { :released(id) } else { :claimed(id) })
  })

  holds_are_logged and after.walks.all_changes(before.walks, (id, _, now) => {
    logs(before, after, if now is none { :took_back(id) } else { :walked(id) })
  })
}

pub fn trouble_is_logged(before: State, after: State) -> Bool {
  after.spots.all_changes(before.spots, (number, was, now) => {
    later = now else return true
    earlier = was else return logs_report(before, after, number)
    outcome_is_logged = later.outcome == earlier.outcome
      or logs(before, after, if later.outcome is none { :reopened } else { :closed }, number)

    // A new plan can move a recheck, and a spot's own time has its own rule. It takes a sighting to
    // change anything else.
    Spot { due, outcome, own_minutes, .. } = later
    is_sighted = later != Spot { ..earlier, due, outcome, own_minutes }
    outcome_is_logged
      and (not is_sighted
        or logs_report(before, after, number)
        or logs(before, after, :rechecked, number))
  })
}

// A recheck is due an interval after the rating, so a false time here could put one off.
pub fn ratings_are_dated(before: State, after: State) -> Bool {
  after.spots.all_changes(before.spots, (number, was, now) => {
    later = now else return true
    if was?.severity != later.severity or logs_latest_look(before, after, number) {
      logs_sighting(before, after, number, later.rated_at)
    } else {
      later.rated_at == was?.rated_at
    }
  })
}

// ## What a change logs

// These read only the change's own entries, however long the log is.

fn logs(before: State, after: State, deed: Deed, spot_number: Int? = none) -> Bool {
  claim if times_logged(before, after, deed, spot_number) is some(times) { result == (times > 0) }

  after.log.total_change(before.log, entry => count_of(entry, deed, spot_number)) > 0
}

pub spec fn times_logged(before: State, after: State, deed: Deed, spot_number: Int?) -> Int? {
  after.log.sum_change(before.log, entry => count_of(entry, deed, spot_number))
}

fn count_of(entry: Entry, deed: Deed, spot_number: Int?) -> Int {
  if entry.deed == deed and entry.spot_number == spot_number { 1 } else { 0 }
}

// Only an officer can add an entry for someone else, by `acting_is_by_officer`.
fn is_own_or_logged_for(before: State, after: State, tx: Tx, person_id: Str, deed: Deed) -> Bool {
  person_id == tx.user_id
    or after.log.total_change(before.log, entry => {
      if entry.deed == deed and entry.acted_for?.id == person_id { 1 } else { 0 }
    }) > 0
}

fn logs_report(before: State, after: State, number: Int) -> Bool {
  after.log.total_change(before.log, entry => {
    if entry.deed is some(:reported(_)) and entry.spot_number == number { 1 } else { 0 }
  }) > 0
}

fn logs_sighting(before: State, after: State, number: Int, seen: Moment) -> Bool {
  after.log.total_change(before.log, entry => {
    if entry.is_sighting() and entry.spot_number == number and entry.seen_at() == seen {
      1
    } else {
      0
    }
  }) > 0
}

// Whether it logs a recheck of this spot, since which nobody has seen it.
fn logs_latest_look(before: State, after: State, number: Int) -> Bool {
  last_seen = sightings.last_seen(before, number)
  after.log.total_change(before.log, entry => {
    is_latest = entry.minutes_ago == 0 or last_seen is not some(last) or last <= entry.seen_at()
    if is_latest { count_of(entry, :rechecked, number) } else { 0 }
  }) > 0
}

// The change adds an entry that's its sender's, for the person and of the time that they gave.
// They hadn't sent it before, and it's known by its send_id if they do again.
pub spec fn logs_as_sent(before: State, after: State, tx: Tx, deed: Deed, source: Source) -> Bool {
  Source { minutes_ago, for_id, send_id } = source
  not resending.has_sent(before, tx.user_id, send_id) and any key, entry in after.log.contents() {
    before.log.row(key) is none
      and (entry.deed, entry.at, entry.minutes_ago) == (some(deed), tx.now, minutes_ago)
      and (entry.author_id, entry.send_id) == (tx.user_id, send_id)
      and (entry.acted_for?.id else tx.user_id) == (for_id else tx.user_id)
  }
}
