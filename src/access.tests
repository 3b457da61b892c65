import server/access_test { Customer }
import server/scenarios { TestClient, anonymous }
import server/two_worlds
import ../share/plan { Plan, Rechecks }
import ./account { joined, signed_in }
import ./crew { Crew, adding_photo, gather_crew, renaming, report_leak }
import ./follow_up
import ./main { play }
import ./own_time
import ./people { invited }
import ./profile { Profile }
import ./sections { Details }
import ./patrol
import ./sightings
import ./silence
import ./spot_board
import ./walks
import ./planning

// The crew shares all of the dike's data, so this is a test of the roles. It finds each export by
// itself, and fails if a newcomer, a volunteer or someone who has left can use one that they
// shouldn't.
test "each route refuses the roles that may not use it" with scenarios {
  set_time_limit(5m)
  access_test.run(play, set_up_users, [:shared("/*")])
}

// The test above lets a `:shared` route send anything. This one plays a scene twice, changing only
// a secret, and fails if any route then sends an outsider something different.
test "only an officer can tell what a member's email address is" with scenarios {
  set_time_limit(5m)
  two_worlds.run(play, worlds => {
    Crew { officer: admin, bo, sluice, .. } = gather_crew()
    bo.send(Server.patrol.claim_section(sluice))
    _ = worlds.secretly_either(
      owner: admin,
      outsiders: [copy bo, anonymous()],
      () => admin.post_call(Server.people.invite("Di", "di@example.com", :volunteer)),
      () => admin.post_call(Server.people.invite("Di", "dee@example.com", :volunteer)),
    )
    use_the_dike(bo, sluice, 1_000)
  })
}

test "only an officer can tell what a volunteer's phone number is" with scenarios {
  set_time_limit(5m)
  two_worlds.run(play, worlds => {
    crew = gather_crew()
    crew.ann.send(Server.patrol.claim_section(crew.mill))
    crew.bo.send(Server.patrol.claim_section(crew.sluice))
    outsiders = [copy crew.bo, joined("cy"), anonymous()]
    _ = worlds.secretly_either(
      owner: crew.ann,
      outsiders: copy outsiders,
      () => crew.ann.post_call(giving_phone("0611111111")),
      () => crew.ann.post_call(giving_phone("0622222222")),
    )
    use_the_dike(crew.bo, crew.sluice, 1_000)
    for outsider in outsiders {
      _ = outsider.post_call(Server.planning.update(calls.Edit.of(Plan {}, Plan { reach: 10 })))
    }
  })
}

// The number itself is in a private row, but any code could ask whether that row is there.
test "only an officer can tell whether a volunteer has given a phone number" with scenarios {
  set_time_limit(5m)
  two_worlds.run(play, worlds => {
    crew = gather_crew()
    crew.ann.send(Server.patrol.claim_section(crew.mill))
    crew.bo.send(Server.patrol.claim_section(crew.sluice))
    _ = worlds.secretly(
      owner: crew.ann,
      outsiders: [copy crew.bo],
      () => crew.ann.post_call(giving_phone("0611111111")),
    )
    _ = crew.bo.post_call(Server.patrol.claim_section(crew.mill))
    _ = crew.bo.post_call(Server.planning.update(calls.Edit.of(Plan {}, Plan { reach: 10 })))
    use_the_dike(crew.bo, crew.sluice, 1_000)
  })
}

test "a newcomer can't tell who is in the crew, even by taking their name" with scenarios {
  set_time_limit(5m)
  two_worlds.run(play, worlds => {
    (Crew { officer: admin, bo, sluice, .. }, newcomer) = (gather_crew(), joined("cy"))
    bo.send(Server.patrol.claim_section(sluice))
    _ = worlds.secretly_either(
      owner: admin,
      outsiders: [copy newcomer, anonymous()],
      () => admin.post_call(Server.people.invite("Di", "di@example.com", :volunteer)),
      () => admin.post_call(Server.people.invite("Ed", "di@example.com", :volunteer)),
    )
    _ = newcomer.post_call(renaming(newcomer, "Di"))
    use_the_dike(bo, sluice, 1_000)
  })
}

fn giving_phone(phone: Phone) -> calls.ExportCall<Profile> {
  blank = Profile { name: "ann", phone: "" }
  Server.profile.update(calls.Edit.of(blank, Profile { ..blank, phone }))
}

// These calls need arguments that agree with each other, which a test can't make up by itself.
fn use_the_dike(sender: TestClient, section: Str, from: Int, for_id: Text? = none) {
  sender.send(Server.walks.record(section, from, from + 100, for_id: for_id))
  sender.send(Server.silence.check_in(for_id: for_id))
  number = sender.send(Server.sightings.report(from + 50, :leak, :minor, "", for_id: for_id)).number
  sender.send(adding_photo(number))
  seen = sender.send(Server.spot_board.one(number)).seen
  _ = sender.send(Server.follow_up.recheck_at_once(seen, :serious, "", for_id: for_id))
}

// These list what a role may use after `except`, so that a route that's added later is refused too.
const not_for_newcomers = """
  /* except /_calls/account/* /_calls/profile/* /_calls/reset/* /_calls/session /_calls/sign_out
  """

const not_for_volunteers = """
  /_calls/people/* /_calls/sections/* /_calls/planning/* /_calls/follow_up/*
  /_calls/own_time/* /_calls/patrol/give
  except /_calls/sections/list /_calls/planning/duty_phone /_calls/follow_up/recheck
  /_calls/follow_up/recheck_at_once
  """

// This is called for each of two users, on one server.
fn set_up_users(name: Str) -> Customer {
  (officer, (volunteer, volunteer_id)) = (signed_in("admin"), invited(name))
  (newcomer, signed_out) = (joined("new-{name}"), joined("old-{name}"))
  expect signed_out.post("/_calls/sign_out", "").status() == 204
  from = if name == access_test.names[0] { 0 } else { 1_000 }
  section = officer.send(Server.sections.add(Details { name, from, to: from + 1_000 }))
  officer.send(Server.patrol.give(section, volunteer_id))
  volunteer.send(Server.patrol.claim_section(section))
  use_the_dike(volunteer, section, from)
  use_the_dike(officer, section, from, for_id: volunteer_id)

  // The test repeats this recheck, which only a closed spot is sure to allow.
  number = report_leak(volunteer, from + 500, :minor).number
  seen = calls.Seen.of(officer.send(Server.spot_board.one(number)).seen)
  officer.send(Server.follow_up.close(seen, :fixed, ""))
  _ = officer.send(Server.follow_up.recheck(seen, :minor, "", for_id: volunteer_id))
  watched = report_leak(volunteer, from + 700, :minor).number
  _ = officer.send(Server.own_time.update(watched, calls.Edit.of(none, 30)))
  usual = officer.send(Server.planning.current())
  changed = Plan { ..usual, rechecks: Rechecks { minor: usual.rechecks.minor + 1 } }
  _ = officer.send(Server.planning.update(calls.Edit.of(usual, changed)))
  (leaver, leaver_id) = invited("left-{name}", :officer)
  officer.send(Server.people.set_disabled(leaver_id, true))
  Customer {
    people: [copy volunteer],
    staff: [officer],
    staff_only: ["/_calls/people/*"],
    refused: [
      (signed_out, "/_calls/account/me"),
      (leaver, not_for_newcomers),
      (newcomer, not_for_newcomers),
      (volunteer, not_for_volunteers),
    ],
  }
}
