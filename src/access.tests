import calls { Edit, Seen }
import server/access_test { Customer }
import server/scenarios { Reply, TestClient, anonymous }
import server/two_worlds
import ./account_helpers { invited, joined, signed_in }
import ./bundles { Cutting }
import ./floor_helpers {
  changing, claiming, cut, open_floor, order, recounting, releasing, stock, ticket_of,
}
import ./lots { Look }
import ./main { play }
import ./people
import ./releases
import ./sewing

// Everyone works on the same board, so this only tests the roles. It finds each export by itself,
// and fails if someone can use one that's above their role, or after they've left.
test "each route refuses those whom it isn't for" with scenarios {
  set_time_limit(5m)
  access_test.run(play, set_up_users, [:shared("/*")])
}

// The test above lets a `:shared` route send anything. This one plays a scene twice, changing only
// a secret, and fails if any route then sends an outsider something different.
test "only a supervisor can tell what someone's email address is" with scenarios {
  set_time_limit(5m)
  two_worlds.run(play, worlds => {
    (admin, (bo, _)) = (open_floor(), invited("bo"))
    _ = worlds.secretly_either(
      owner: admin,
      outsiders: [bo, anonymous()],
      () => admin.post_call(Server.people.invite("Ann", "ann@example.com", :sewer)),
      () => admin.post_call(Server.people.invite("Ann", "amy@example.com", :sewer)),
    )
    number = cut(admin, 10, :cup)
    claim_and_put_back(bo, number)
    try_writes(bo, number)
  })
}

test "a sewer can't tell which of the others finished a bundle" with scenarios {
  set_time_limit(5m)
  two_worlds.run(play, worlds => {
    (admin, ann, amy, bo) = (open_floor(), joined("ann"), joined("amy"), joined("bo"))
    number = cut(admin, 10, :cup)
    _ = worlds.secretly_either(
      owner: admin,
      outsiders: [bo, anonymous()],
      () => finish_as(ann, number),
      () => finish_as(amy, number),
    )
    try_writes(bo, number)
  })
}

test "a sewer can't tell which of the others sewed a bundle that went into an order"
    with scenarios {
  set_time_limit(5m)
  two_worlds.run(play, worlds => {
    (admin, ann, amy, bo) = (open_floor(), joined("ann"), joined("amy"), joined("bo"))
    number = cut(admin, 10, :cup)
    stock(admin, 2)
    _ = worlds.secretly_either(
      owner: admin,
      outsiders: [bo, anonymous()],
      () => finish_as(ann, number),
      () => finish_as(amy, number),
    )
    _ = admin.send(releasing(2, order(admin, [("34B", 5)])))
    expect bo.send(Server.releases.for_order(1))[0].lines[0].pick.bundle == number
    _ = bo.post_call(changing(bo, 1, [("34B", 1)]))
    claim_and_put_back(bo, cut(admin, 10, :band))
    try_writes(bo, number)
  })
}

test "a sewer can't tell that someone else's bundle was recounted" with scenarios {
  set_time_limit(5m)
  two_worlds.run(play, worlds => {
    (admin, ann, bo) = (open_floor(), joined("ann"), joined("bo"))
    number = cut(admin, 10, :cup)
    ann.send(claiming(number))
    _ = worlds.secretly_either(
      owner: admin,
      outsiders: [bo, anonymous()],
      () => ann.post_call(Server.sewing.finish(number, 7)),
      () => {
        ann.send(Server.sewing.finish(number, 9))
        admin.post_call(recounting(number, 9, 7))
      },
    )
    try_writes(bo, number)
  })
}

fn finish_as(sewer: TestClient, number: Int) -> Reply {
  sewer.send(claiming(number))
  sewer.post_call(Server.sewing.finish(number, 7))
}

// A put-back only works with the ticket of a claimed bundle, so two_worlds needs one to copy.
fn claim_and_put_back(sewer: TestClient, number: Int) {
  sewer.send(claiming(number))
  sewer.send(Server.sewing.put_back(Seen.of(ticket_of(sewer, number))))
}

// Sends the writes whose arguments two_worlds can't make up, since a refusal could tell a secret.
fn try_writes(sewer: TestClient, number: Int) {
  look = Look { shade: "Rose", color: "#c9748a" }
  _ = sewer.post_call(Server.lots.add("R-3", look.shade, look.color))
  _ = sewer.post_call(Server.lots.change_look("R-1", Edit.of(look, look)))
  _ = sewer.post_call(Server.bundles.enter(Cutting { lot: "R-1", size: "34B", cups: 1 }))
  _ = sewer.post_call(Server.releases.release("R-1", "34B", 1))
  _ = sewer.post_call(Server.sewing.put_back(Seen.of(ticket_of(sewer, number))))
  _ = sewer.post_call(recounting(number, 7, 0))
}

// Each lists what a lower role may use after `except`, so a route that's added later is refused.
const only_for_supervisors = """
  /_calls/* except /_calls/account/* /_calls/reset/* /_calls/session /_calls/sign_out
  /_calls/board/* /_calls/sewing/*
  /_calls/orders/sheet /_calls/orders/progress /_calls/orders/open /_calls/orders/history
  /_calls/releases/for_order
  """

const only_for_admins = """
  /_calls/people/* except /_calls/people/list /_calls/people/invite /_calls/people/withdraw
  /_calls/people/set_disabled /_calls/people/bundles_held
  """

// This is called for each of two users, on one server. If the test can't make an export work, it
// prints a line to add here.
fn set_up_users(name: Str) -> Customer {
  (sewer, signed_out, admin) = (joined(name), joined("old-{name}"), signed_in("admin"))
  expect signed_out.post("/_calls/sign_out", "").status() == 204
  (supervisor, _) = invited("boss-{name}", :supervisor)
  (leaver, leaver_id) = invited("left-{name}", :supervisor)
  _ = admin.send(Server.people.set_disabled(leaver_id, true))
  Customer {
    people: [copy admin, copy supervisor, copy sewer],
    refused: [
      (signed_out, "/_calls/account/my_name"),
      (
        leaver,
        "/_calls/* except /_calls/account/* /_calls/reset/* /_calls/session /_calls/sign_out",
      ),
      (sewer, only_for_supervisors),
      (supervisor, only_for_admins),
    ],
  }
}
