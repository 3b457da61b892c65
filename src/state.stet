// What the server saves, and the rules that it follows. Rows are held in memory, and each change is
// synced to a log on disk before the reply is sent.
import server/attachments
import server/backend_uploads { SavedFile }
import server/members
import server/private_rows { Private }
import server/saved_state
import server/store
import ../share/phone { Phone }
import ../share/plan { Plan }
import ../share/span { Span }
import ../share/trouble { Severity }
import ./roles { Role }
import ./spot { Spot }

// A form shows the message that follows each `where`.
pub type UserName = Text
  where not it.is_blank() and it.char_count() <= 100, "Enter a name of up to 100 characters."

pub type SectionName = Text
  where not it.is_blank() and it.char_count() <= 60, "Enter a name of up to 60 characters."

pub type Note = Text where it.char_count() <= 1_000, "Keep the note to 1,000 characters."

pub data Hold { volunteer_id: Text, since: Moment }

// A section has room for just one hold, so two people can't hold it at once.
pub data Section { name: SectionName, span: Span, hold: Hold? = none }

pub fn Section.is_held_by(self, user_id: Str) -> Bool { @hold?.volunteer_id == user_id }

// A walk counts wherever its meters are, even if they become part of another section.
pub data Walk { section_id: Text, walker_id: Text, span: Span, at: Moment }

pub data WalkIndexes { at: store.Index<Moment> }

pub WalkIndexes is store.Indexes<Text, Walk> {
  fn add_keys(edit self, _id: Text, walk: Walk) { @at.add(walk.at) }
}

pub data SpotIndexes { open: store.Index<Int> }

pub SpotIndexes is store.Indexes<Int, Spot> {
  fn add_keys(edit self, number: Int, saved: Spot) {
    if saved.is_open() { @open.add(number) }
  }
}

pub type Topic = setup | patrol | trouble

// A line of the log. It's worded as it happens, so it stays true if a section or a person is
// renamed later.
pub data Entry {
  at: Moment,
  author_id: Text,
  author: Text,
  topic: Topic,
  text: Text,
  spot_number: Int? = none,
  severity: Severity? = none,
  note: Note = "",
  photo: SavedFile? = none,
}

pub data EntryIndexes { spot: store.Index<Int> }

pub EntryIndexes is store.Indexes<Text, Entry> {
  fn add_keys(edit self, _id: Text, entry: Entry) {
    if entry.spot_number is some(number) { @spot.add(number) }
  }
}

pub type State {
  // By user id. Show these to others, and not email addresses.
  pub names: store.Table<Text, UserName> = store.Table(),
  pub phones: store.Table<Text, Private<Phone>> = store.Table(),  // by user id
  pub plan: Plan = Plan {},
  pub sections: store.Table<Text, Section> = store.Table(),                         // by id
  pub walks: store.Table<Text, Walk, store.InMemory, WalkIndexes> = store.Table(),  // by id
  pub spots: store.Table<Int, Spot, store.InMemory, SpotIndexes> = store.Table(),   // by number
  pub log: store.Table<Text, Entry, store.InMemory, EntryIndexes> = store.Table(),  // by id
}

pub State is store.Tables

pub const database = saved_state.Database<State>.new()

// Users sign in with an email address that they've shown is theirs. Their session is in a cookie.
pub const store_options: saved_state.Options = saved_state.Options {
  members: members.Options {
    token_transport: :cookie,
    names: :confirmed_emails,
    top_role: Role.officer.rank(),  // so that an officer who leaves can be removed by another
  },
  files: attachments.Options { max_bytes_per_owner: 2_000_000_000 },
}

pub State is saved_state.Stored {
  keeps_members = true
  keeps_jobs = true
  keeps_files = true
  staff_role = Role.officer.rank()  // The lowest rank for an export that takes `Staff`.

  // This runs after every change, whichever mutation, job or sign-up made it. If a rule is broken,
  // nothing is saved. state.tests breaks each one on purpose.
  fn rules(before: State, after: State, edit tx: saved_state.Tx) {
    State { names, phones, plan, sections, walks, spots, log } = after
    (by_crew, by_officer) = (roles.is_crew(tx.role), roles.is_officer(tx.role))

    only_own_name = names.all_changes(before.names, (member_id, _, _) => member_id == tx.user_id)
    tx.guard_rule("only an officer can set someone else's name", only_own_name or by_officer)

    only_own_phone = phones.all_changes(before.phones, (id, _, now) => {
      id == tx.user_id and (now is not some(saved) or saved.owner == id)
    })

    kept_phones = tx.keeps_rule("everyone sets only their own phone number", only_own_phone)
    proved require kept_phones

    kept_plan = tx.keeps_rule("only an officer changes the plan", plan == before.plan or by_officer)
    proved require kept_plan

    same_layout = sections.all_changes(before.sections, (_, was, now) => {
      was?.name == now?.name and was?.span == now?.span
    })

    kept_layout = tx.keeps_rule("only an officer changes the sections", same_layout or by_officer)
    proved require kept_layout

    fair_holds = sections.all_changes(before.sections, (_, was, now) => {
      match (was?.hold, now?.hold) {
        (none, some(claimed)) => claimed.volunteer_id == tx.user_id and by_crew
        (some(released), none) => released.volunteer_id == tx.user_id or by_officer
        (old_hold, new_hold) => old_hold == new_hold
      }
    })

    kept_holds =
      tx.keeps_rule("a section is claimed for oneself, and is never taken over", fair_holds)
    proved require kept_holds

    honest_walks = walks.all_changes(before.walks, (_, was, now) => match (was, now) {
      (none, some(walk)) =>
        walk.walker_id == tx.user_id and walk.at == tx.now and before.is_on_own_section(walk)
      (some(walk), none) => walk.walker_id == tx.user_id or by_officer
      else => false
    })

    kept_walks = tx.keeps_rule("only a section's holder records a walk in it", honest_walks)
    proved require kept_walks

    spots_stay = spots.all_changes(before.spots, (_, _, now) => now is not none and by_crew)
    kept_spots = tx.keeps_rule("only the crew changes a spot, and nobody deletes one", spots_stay)
    proved require kept_spots

    same_outcomes = spots.all_changes(before.spots, (_, was, now) => was?.outcome == now?.outcome)
    kept_outcomes =
      tx.keeps_rule("only an officer closes or reopens a spot", same_outcomes or by_officer)
    proved require kept_outcomes

    no_delays = spots.all_changes(before.spots, (_, was, now) => {
      (some(earlier), some(later)) = (was, now) else return true
      not later.severity.is_worse_than(earlier.severity) or later.due <= earlier.due
    })

    kept_rechecks = tx.keeps_rule("a worse sighting never delays a recheck", no_delays)
    proved require kept_rechecks

    honest_log = log.all_changes(before.log, (_, was, now) => {
      was is none and by_crew and now?.author_id == tx.user_id and now?.at == tx.now
    })

    kept_log = tx.keeps_rule("the log is only added to, in one's own name", honest_log)
    proved require kept_log
  }

  fn invariants(before: State, after: State, edit checks: saved_state.Checks) {
    are_apart = after.sections.all_changes(before.sections, (id, was, now) => {
      section = now else return true
      was?.span == section.span or after.section_in_the_way(id, section.span) is none
    })

    kept_apart = checks.keeps_rule("no meter is in two sections", are_apart)
    proved require kept_apart
  }
}

// Returns a section that shares a meter with `span`, other than the one that has this id.
pub fn State.section_in_the_way(self, id: Str, span: Span) -> Section? {
  claim (result is none) == every other_id, other in @sections.contents() {
    other_id == id or not other.span.overlaps(span)
  }

  for other_id, other in @sections.all().to_map() {
    if other_id != id and other.span.overlaps(span) { return other }
  }

  none
}

fn State.is_on_own_section(self, walk: Walk) -> Bool {
  section = @sections.get(walk.section_id) else return false
  section.hold?.volunteer_id == walk.walker_id and section.span.contains(walk.span)
}

pub fn State.add_to_log(
  edit self,
  edit tx: saved_state.Tx,
  topic: Topic,
  text: Str,
  spot_number: Int? = none,
  severity: Severity? = none,
  note: Note = "",
  photo: SavedFile? = none,
) {
  author = @names.get(tx.user_id) else ""
  entry = Entry {
    at: tx.now,
    author_id: tx.user_id,
    author,
    topic,
    text,
    spot_number,
    severity,
    note,
    photo,
  }

  @log.insert(tx.new_id(), entry)
}
