// The officer divides the dike into sections.
import calls { Edit, Seen }
import unicode
import server/backend { Tx, User }
import ../share/span { Meter, Span }
import ./access
import ./account
import ./records { Section, SectionName }
import ./state { State }

pub data Details { name: SectionName, from: Meter, to: Meter }
pub data ListedSection { key id: Text, details: Details }

fn Details.new(section: Section) -> Details {
  Details { name: section.name, from: section.span.from, to: section.span.to }
}

export query list(user: User, db: State) -> List<ListedSection> {
  access.sections(db, user).map(((id, section)) => ListedSection { id, details: Details(section) })
}

export mutation add(user: User, edit db: State, edit tx: Tx, details: Details) -> Text {
  access.check_is_officer(user, "change the sections")
  id = tx.new_id()
  save(edit db, edit tx, id, details)
  id
}

export mutation update(
  user: User,
  edit db: State,
  edit tx: Tx,
  id: Text,
  change: Edit<Details>,
) -> Details {
  access.check_is_officer(user, "change the sections")
  details = change.over(Details(access.section(db, user, id)))
  save(edit db, edit tx, id, details)
  details
}

export mutation remove(user: User, edit db: State, edit tx: Tx, seen: Seen<ListedSection>) {
  access.check_is_officer(user, "change the sections")
  id = seen.value.id
  section = access.section(db, user, id)
  seen.check_unchanged(ListedSection { id, details: Details(section) })
  if section.hold is some(hold) {
    holder = account.name_of(db, hold.volunteer_id)
    fail calls.invalid("{holder} holds {section.name}. Release it first.")
  }

  db.sections.remove(id)
  db.add_to_log(edit tx, :removed_section(id), "Removed the section {section.name}")
}

fn save(edit db: State, edit tx: Tx, id: Str, details: Details) {
  check_name_is_free(db, id, details.name)
  span = checked_span(details.from, details.to)
  if one_in_the_way(db, id, span) is some(other) {
    fail calls.invalid("That overlaps {other.name}, which is {other.span.text()}.")
  }

  was = db.sections.get(id)
  var text: Text = "Set the section {details.name} to {span.text()}"
  if was?.name is some(old_name) and old_name != details.name {
    text.add(". It was called {old_name}")
  }

  db.sections.put(id, Section { name: details.name, span, hold: was?.hold })
  db.add_to_log(edit tx, :set_section(id), text)
}

// People call for a section by its name, so two can't share one.
fn check_name_is_free(db: State, id: Str, name: Str) {
  for other_id, other in db.sections.all().to_map() {
    if other_id != id and unicode.name_key(other.name) == unicode.name_key(name) {
      fail calls.invalid("There's already a section called {other.name}.", field: "name")
    }
  }
}

fn checked_span(from: Meter, to: Meter) -> Span {
  if to <= from {
    fail calls.invalid("A section has to end after it starts.", field: "to")
  }

  Span { from, to }
}

// Returns a section that shares a meter with `span`, other than the one that has this id.
pub fn one_in_the_way(db: State, id: Str, span: Span) -> Section? {
  claim (result is none) == every other_id, other in db.sections.contents() {
    other_id == id or not other.span.overlaps(span)
  }

  for other_id, other in db.sections.all().to_map() {
    if other_id != id and other.span.overlaps(span) { return other }
  }

  none
}

// A position in a gap between sections is on the dike too.
pub fn is_on_dike(db: State, position: Meter) -> Bool {
  claim result
    == ((any _, section in db.sections.contents() { section.span.from <= position })
      and any _, section in db.sections.contents() { position <= section.span.to })

  sections = db.sections.all().values()
  sections.any(it => it.span.from <= position) and sections.any(it => position <= it.span.to)
}
