import server/access_test { Customer }
import server/scenarios { anonymous }
import server/two_worlds
import ./account { joined, signed_in }
import ./main { play }
import ./people { invited }

// The crew shares all of the dike's data, so this is a test of the roles. It finds each export by
// itself, and fails if a newcomer, a volunteer or someone who has left can use one that they
// shouldn't.
test "each route refuses the roles that may not use it" with scenarios {
  set_time_limit(5m)
  access_test.run(play, set_up_users, [:shared("/*")])
}

// The test above lets a `:shared` route send anything. This one plays a scene twice, changing only
// a secret, and fails if any route then sends an outsider something different.
test "only an officer can tell what a member's email address is" with scenarios {
  set_time_limit(5m)
  two_worlds.run(play, worlds => {
    (admin, (bo, _)) = (signed_in("admin"), invited("bo"))
    _ = worlds.secretly_either(
      owner: admin,
      outsiders: [bo, anonymous()],
      () => admin.post_call(Server.people.invite("Ann", "ann@example.com", :volunteer)),
      () => admin.post_call(Server.people.invite("Ann", "amy@example.com", :volunteer)),
    )
  })
}

// These list what a role may use after `except`, so that a route that's added later is refused too.
const not_for_newcomers = """
  /* except /_calls/account/* /_calls/reset/* /_calls/session /_calls/sign_out
  """

const not_for_volunteers = """
  /_calls/people/* /_calls/sections/* /_calls/planning/* /_calls/follow_up/*
  except /_calls/sections/list /_calls/planning/current /_calls/follow_up/recheck
  """

// This is called for each of two users, on one server.
fn set_up_users(name: Str) -> Customer {
  (officer, (volunteer, _)) = (signed_in("admin"), invited(name))
  (newcomer, signed_out) = (joined("new-{name}"), joined("old-{name}"))
  expect signed_out.post("/_calls/sign_out", "").status() == 204
  (leaver, leaver_id) = invited("left-{name}", :officer)
  officer.send(Server.people.set_disabled(leaver_id, true))
  Customer {
    people: [copy volunteer],
    staff: [officer],
    staff_only: ["/_calls/people/*"],
    refused: [
      (signed_out, "/_calls/account/me"),
      (leaver, not_for_newcomers),
      (newcomer, not_for_newcomers),
      (volunteer, not_for_volunteers),
    ],
  }
}
