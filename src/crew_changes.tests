// Plays generated changes to people's accounts. Whatever one does to the officers' list of people,
// the log has to gain just the entries that tell of it, and no two of the crew may share a name.
import unicode
import server/scenarios { TestClient }
import ./account { joined, signed_in }
import ./crew { log_size, logged, renaming }
import ./main { play }
import ./people { Person, invited }
import ./roles { Role }

with scenarios

// At first Ann is a volunteer, Bo is a newcomer, Cy is only invited, and Di has no account.
type Who = ann | bo | cy | di
type Name = Int where 0 <= it <= 5

const spellings = ["ann", "ANN ", "bo", "cy", "Émile", "duty officer"]

type Step =
  | rename(Who, Name)
  | invite(Who, Name, Role)
  | withdraw(Who)
  | set_role(Who, Role)
  | set_disabled(Who, Bool)

type Steps = List<Step> where 10 <= it.size <= 20

fn Step.who(self) -> Who {
  match self {
    :rename(who, _) | :invite(who, _, _) | :withdraw(who) => who
    :set_role(who, _) | :set_disabled(who, _) => who
  }
}

fn address(who: Who) -> Text { "{who.name}@example.com" }

fn find(people: [Person], who: Who) -> Person? {
  copy try people.first_where(it => it.email == address(who))
}

// Returns the reply, or none if there's nobody who could take the step.
fn take_step(officer: TestClient, step: Step, person: Person?) -> scenarios.Reply? {
  match step {
    :rename(who, name) => {
      if person?.is_invited != false or person?.is_disabled != false { return none }
      owner = signed_in(who.name)
      owner.post_call(renaming(owner, spellings[name]))
    }
    :invite(who, name, role) =>
      officer.post_call(Server.people.invite(spellings[name], address(who), role))
    :withdraw(_) => officer.post_call(Server.people.withdraw(try person?.id))
    :set_role(_, role) => officer.post_call(Server.people.set_role(try person?.id, role))
    :set_disabled(_, is_disabled) =>
      officer.post_call(Server.people.set_disabled(try person?.id, is_disabled))
  }
}

fn title(role: Role) -> Str { ["a newcomer", "a volunteer", "a duty officer"][Int(role)] }

// What the log has to say of a step that was accepted, going by how it left its person.
fn entries_for(step: Step, was: Person?, now: Person?) -> List<Text> {
  var deeds: List<Text> = []
  if (was, now) is (some(earlier), some(later)) and step is not :invite(_, _, _) {
    if earlier.role is :newcomer and later.role is :newcomer { return [] }
    if earlier.name != later.name {
      return ["setup, {earlier.name}: Renamed {earlier.name} to {later.name}"]
    }

    if earlier.role is :newcomer {
      deeds.push("Let in {later.name} as {title(later.role)}")
    } else if earlier.role != later.role {
      deeds.push("Made {later.name} {title(later.role)}")
    }

    if earlier.is_disabled != later.is_disabled {
      deeds.push(if later.is_disabled { "Disabled {later.name}" } else { "Enabled {later.name}" })
    }
  } else if now is some(later) {
    if was?.name is some(name) and name != later.name {
      deeds.push("Renamed {name} to {later.name}")
    }

    deeds.push("Invited {later.name} as {title(later.role)}")
  } else if was is some(earlier) {
    deeds.push("Withdrew the invitation of {earlier.name}")
  }

  deeds.map(deed => "setup, Duty officer: {deed}")
}

fn crew_names(people: [Person]) -> List<Text> {
  people.filter(it => it.role is not :newcomer).map(it => unicode.name_key(it.name))
}

// The name that a step would have someone invited by, or have in the crew.
fn wanted_name(step: Step, person: Person?) -> Text? {
  match step {
    :invite(_, name, _) => Text(spellings[name])
    :rename(_, name) if person?.role != :newcomer => Text(spellings[name])
    :set_role(_, :volunteer | :officer) => copy person?.name
    else => none
  }
}

test "each change to the crew is logged, and just those that would borrow a name are refused for it" (
  steps: Steps,
) {
  set_time_limit(2m)
  play(() => {
    (officer, _, _) = (signed_in("admin"), invited("ann"), joined("bo"))
    officer.send(Server.people.invite("cy", address(:cy), :volunteer))
    for step in steps {
      (before, size) = (officer.send(Server.people.list()), log_size(officer))
      was = find(before, step.who())
      reply = take_step(officer, step, was) else continue
      after = officer.send(Server.people.list())
      expect reply.status() < 500
      expect Set.of(crew_names(after)).size == crew_names(after).size

      others = crew_names(before.filter(it => it.id != was?.id))
      is_taken = wanted_name(step, was) is some(name) and others.has(unicode.name_key(name))
      if is_taken { expect reply.status() != 200 } else { expect not reply.contains("in the crew") }
      if step is :rename(_, _) | :set_role(_, _) { expect (reply.status() == 200) == not is_taken }

      if reply.status() == 200 {
        expect logged(officer, since: size) == entries_for(step, was, find(after, step.who()))
      } else {
        expect after == before and log_size(officer) == size
      }
    }
  })
}
