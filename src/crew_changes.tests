// Plays generated changes to people's accounts. Whatever one does to the officers' list of people,
// the log has to gain just the entries that tell of it.
import server/scenarios { TestClient }
import ./account { joined, signed_in }
import ./main { play }
import ./names { gained, log_size, renaming }
import ./people { Person, invited }
import ./roles { Role }

with scenarios

// At first Ann is a volunteer, Bo is a newcomer, Cy is only invited, and Di has no account.
type Who = ann | bo | cy | di
type Name = Int where 0 <= it <= 5

const spellings = ["ann", "ANN ", "bo", "cy", "Émile", "duty officer"]

type Step =
  | rename(Who, Name)
  | invite(Who, Name, Role)
  | withdraw(Who)
  | set_role(Who, Role)
  | set_disabled(Who, Bool)

type Steps = List<Step> where 10 <= it.size <= 20

fn Step.who(self) -> Who {
  match self {
    :rename(who, _) | :invite(who, _, _) | :withdraw(who) => who
    :set_role(who, _) | :set_disabled(who, _) => who
  }
}

fn address(who: Who) -> Text { "{who.name}@example.com" }

fn find(people: [Person], who: Who) -> Person? {
  copy try people.first_where(it => it.email == address(who))
}

// Returns the reply, or none if there's nobody who could take the step.
fn take_step(officer: TestClient, step: Step, person: Person?) -> scenarios.Reply? {
  match step {
    :rename(who, name) => {
      if person?.is_invited != false or person?.is_disabled != false { return none }
      owner = signed_in(who.name)
      owner.post_call(renaming(owner, spellings[name]))
    }
    :invite(who, name, role) =>
      officer.post_call(Server.people.invite(spellings[name], address(who), role))
    :withdraw(_) => officer.post_call(Server.people.withdraw(try person?.id))
    :set_role(_, role) => officer.post_call(Server.people.set_role(try person?.id, role))
    :set_disabled(_, is_disabled) =>
      officer.post_call(Server.people.set_disabled(try person?.id, is_disabled))
  }
}

fn title(role: Role) -> Str { ["a newcomer", "a volunteer", "a duty officer"][Int(role)] }

// What the log has to say of a step that was accepted, going by how it left its person.
fn entries_for(step: Step, was: Person?, now: Person?) -> List<Text> {
  var deeds: List<Text> = []
  if (was, now) is (some(earlier), some(later)) and step is not :invite(_, _, _) {
    if earlier.role is :newcomer and later.role is :newcomer { return [] }
    if earlier.name != later.name {
      return ["setup, {earlier.name}: Renamed {earlier.name} to {later.name}"]
    }

    if earlier.role is :newcomer {
      deeds.push("Let in {later.name} as {title(later.role)}")
    } else if earlier.role != later.role {
      deeds.push("Made {later.name} {title(later.role)}")
    }

    if earlier.is_disabled != later.is_disabled {
      deeds.push(if later.is_disabled { "Disabled {later.name}" } else { "Enabled {later.name}" })
    }
  } else if now is some(later) {
    if was?.name is some(name) and name != later.name {
      deeds.push("Renamed {name} to {later.name}")
    }

    deeds.push("Invited {later.name} as {title(later.role)}")
  } else if was is some(earlier) {
    deeds.push("Withdrew the invitation of {earlier.name}")
  }

  deeds.map(deed => "setup, Duty officer: {deed}")
}

test "the log tells of each change to the crew, and of nothing else" (steps: Steps) {
  set_time_limit(2m)
  play(() => {
    (officer, _, _) = (signed_in("admin"), invited("ann"), joined("bo"))
    officer.send(Server.people.invite("cy", address(:cy), :volunteer))
    for step in steps {
      (before, size) = (officer.send(Server.people.list()), log_size(officer))
      was = find(before, step.who())
      reply = take_step(officer, step, was) else continue
      after = officer.send(Server.people.list())
      expect reply.status() < 500
      if reply.status() == 200 {
        expect gained(officer, size) == entries_for(step, was, find(after, step.who()))
      } else {
        expect after == before and log_size(officer) == size
      }
    }
  })
}
