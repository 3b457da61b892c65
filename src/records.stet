// The rows that the server saves, apart from the trouble spots, which are in spot.stet.
import server/backend_uploads { SavedFile }
import ../share/plan { Minutes }
import ../share/seen { MinutesAgo, seen_time }
import ../share/span { Meter, Span }
import ../share/trouble { Severity }

// A form shows the message that follows each `where`.
pub type UserName = Text
  where not it.is_blank() and it.char_count() <= 100, "Enter a name of up to 100 characters."

pub type SectionName = Text
  where not it.is_blank() and it.char_count() <= 60, "Enter a name of up to 60 characters."

pub type Note = Text where it.char_count() <= 1_000, "Keep the note to 1,000 characters."

// `on_patrol_since` is set if they held another section already, which may be released first.
pub data Hold { volunteer_id: Text, since: Moment, on_patrol_since: Moment? = none }

pub fn Hold.patrol_start(self) -> Moment { @on_patrol_since else @since }

// A section has room for just one hold, so two people can't hold it at once.
pub data Section { name: SectionName, span: Span, hold: Hold? = none }

pub fn Section.is_held_by(self, user_id: Str) -> Bool { @hold?.volunteer_id == user_id }

// When this person last went from holding nothing to holding a section. It's none if they hold
// none.
pub fn patrol_start(sections: [Section], person_id: Str) -> Moment? {
  claim every section in sections {
    if section.hold is some(hold) and hold.volunteer_id == person_id {
      result is some(start) and start <= hold.patrol_start()
    }
  }

  claim if result is not none {
    any section in sections {
      section.is_held_by(person_id) and section.hold?.patrol_start() == result
    }
  }

  holds = sections.filter(it => it.is_held_by(person_id)).filter_map(it => it.hold)
  holds.map(hold => hold.patrol_start()).min()
}

// A walk counts wherever its meters are, even if they become part of another section. `at` is its
// seen time.
pub data Walk { section_id: Text, walker_id: Text, span: Span, at: Moment }

pub type Topic = setup | patrol | trouble

// What an entry records, in a form that the rules can compare with the change that added it.
pub type Deed =
  | set_plan
  | set_section(section_id: Text)
  | removed_section(section_id: Text)
  | claimed(section_id: Text)
  | released(section_id: Text)
  | walked(walk_id: Text)
  | took_back(walk_id: Text)
  | reported(position: Meter)
  | rechecked
  | closed
  | reopened
  | added_photo
  | renamed(person_id: Text)
  | invited(person_id: Text)
  | withdrew(person_id: Text)
  | let_in(person_id: Text)
  | set_role(person_id: Text)
  | disabled(person_id: Text)
  | enabled(person_id: Text)
  | checked_in
  | set_own_time(minutes: Minutes?)

pub fn Deed.topic(self) -> Topic {
  match self {
    :set_plan | :set_section(_) | :removed_section(_) => :setup
    :renamed(_) | :invited(_) | :withdrew(_) => :setup
    :let_in(_) | :set_role(_) | :disabled(_) | :enabled(_) => :setup
    :claimed(_) | :released(_) | :walked(_) | :took_back(_) | :checked_in => :patrol
    :reported(_) | :rechecked | :closed | :reopened | :added_photo | :set_own_time(_) => :trouble
  }
}

// A person, by the name that they had at the time.
pub data Named { key id: Text, name: Text }

// A line of the log. It's worded as it happens, so it stays true if a section or a person is
// renamed later.
pub data Entry {
  at: Moment,  // When it was saved.
  author_id: Text,
  author: Text,
  topic: Topic,
  text: Text,
  spot_number: Int? = none,
  severity: Severity? = none,
  note: Note = "",
  photo: SavedFile? = none,
  deed: Deed? = none,  // Entries that an earlier release saved have none.
  minutes_ago: MinutesAgo = 0,
  acted_for: Named? = none,  // It's none if it's the author's own.
  send_id: Int? = none,      // A page gives the same one to each try at a walk, report or recheck.
}

pub fn Entry.seen_at(self) -> Moment { seen_time(@at, @minutes_ago) }

// Before entries had deeds, only these had a severity.
pub fn Entry.is_sighting(self) -> Bool {
  // The rules and the code both ask this, so only the claim would notice one that's left out.
  claim if @deed is some(:reported(_) | :rechecked) { result }

  if @deed is some(deed) { deed is :reported(_) | :rechecked } else { @severity is not none }
}

pub fn Entry.is_walk(self) -> Bool {
  if @deed is some(deed) { deed is :walked(_) } else { @text.starts_with("Walked ") }
}

// The person whom it brings word from, besides its author. Being given a section isn't word.
pub fn Entry.heard_from(self) -> Text? {
  if @deed is not some(:checked_in | :walked(_) | :reported(_) | :rechecked) { return none }
  @acted_for?.id
}
