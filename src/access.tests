import server/access_test { Customer }
import server/scenarios { anonymous }
import server/two_worlds
import ./account { joined, signed_in }
import ./main { play }
import ./people { invited }

// Everyone works on the same board, so this only tests the roles. It finds each export by itself,
// and fails if someone can use one that's above their role, or after they've left.
test "each route refuses those whom it isn't for" with scenarios {
  set_time_limit(5m)
  access_test.run(play, set_up_users, [:shared("/*")])
}

// The test above lets a `:shared` route send anything. This one plays a scene twice, changing only
// a secret, and fails if any route then sends an outsider something different.
test "only a supervisor can tell what someone's email address is" with scenarios {
  set_time_limit(5m)
  two_worlds.run(play, worlds => {
    (admin, (bo, _)) = (signed_in("admin"), invited("bo"))
    _ = worlds.secretly_either(
      owner: admin,
      outsiders: [bo, anonymous()],
      () => admin.post_call(Server.people.invite("Ann", "ann@example.com", :sewer)),
      () => admin.post_call(Server.people.invite("Ann", "amy@example.com", :sewer)),
    )
  })
}

// Each lists what a lower role may use after `except`, so a route that's added later is refused.
const only_for_supervisors = """
  /_calls/* except /_calls/account/* /_calls/reset/* /_calls/session /_calls/sign_out
  /_calls/board/* /_calls/sewing/*
  """

const only_for_admins = """
  /_calls/people/* except /_calls/people/list /_calls/people/invite /_calls/people/withdraw
  /_calls/people/set_disabled
  """

// This is called for each of two users, on one server. If the test can't make an export work, it
// prints a line to add here.
fn set_up_users(name: Str) -> Customer {
  (sewer, signed_out, admin) = (joined(name), joined("old-{name}"), signed_in("admin"))
  expect signed_out.post("/_calls/sign_out", "").status() == 204
  (supervisor, _) = invited("boss-{name}", :supervisor)
  (leaver, leaver_id) = invited("left-{name}", :supervisor)
  admin.send(Server.people.set_disabled(leaver_id, true))
  Customer {
    people: [copy admin, copy supervisor, copy sewer],
    refused: [
      (signed_out, "/_calls/account/my_name"),
      (
        leaver,
        "/_calls/* except /_calls/account/* /_calls/reset/* /_calls/session /_calls/sign_out",
      ),
      (sewer, only_for_supervisors),
      (supervisor, only_for_admins),
    ],
  }
}
