import server/scenarios { TestClient, anonymous }
import ./account_helpers { invited, joined }
import ./floor_helpers { cancelling, changing, march, open_floor, order, wanting }
import ./main { play }

with scenarios

fn sizes_of(viewer: TestClient, number: Int) -> List<Text> {
  viewer.send(Server.orders.sheet(number)).terms.sizes.map(it => "{it.sets} of {it.size}")
}

test "orders are numbered from 1, and may be changed until they're cancelled" {
  play(() => {
    boss = open_floor()
    expect order(boss, [("100a", 9999), ("34 b", 1)]) == 1
    expect order(boss, [("34B", 5)], shade: "Ivory") == 2
    expect sizes_of(boss, 1) == ["1 of 34B", "9999 of 100A"]
    saved = boss.send(changing(boss, 1, [("36c", 2), ("34B", 7)], day: 20))
    expect saved == boss.send(Server.orders.sheet(1)).terms and saved.due == march(20)
    expect sizes_of(boss, 1) == ["7 of 34B", "2 of 36C"]

    boss.send(cancelling(boss, 1))
    expect boss.send(changing(boss, 1, [("34B", 8)])) fails e
      and e.message == "Order 1 has been cancelled."
    expect boss.send(cancelling(boss, 1)) fails e and e.message == "Order 1 has been cancelled."
    expect [1, 2].map(number => boss.send(Server.orders.sheet(number)).status)
      == [:cancelled, :open]
    expect order(boss, [("34B", 5)]) == 3
  })
}

test "a bad order is refused with a message, and nothing is saved" {
  play(() => {
    boss = open_floor()
    fifty = List.filled_by(50, i => `{"size": "` + "{30 + i}B" + `", "sets": 1}`).join(", ")
    good = `{"size": "34B", "sets": 5}`
    cases: List<(Text, Text, Text, Text)> = [
      (" ", "2027-03-10", good, "Name the customer"),
      ("\u{a0}", "2027-03-10", good, "Name the customer"),
      ("é".repeat(61), "2027-03-10", good, "Name the customer"),
      ("Iris", "2027-03-10", "", "Enter from 1 to 50 sizes."),
      ("Iris", "2027-03-10", fifty + `, {"size": "30C", "sets": 1}`, "Enter from 1 to 50 sizes."),
      (
        "Iris",
        "2027-03-10",
        good + `, {"size": "34 b", "sets": 1}`,
        "34B is already in this order.",
      ),
      ("Iris", "2027-03-10", `{"size": "4B", "sets": 5}`, "Enter a size such as"),
      ("Iris", "2027-03-10", `{"size": "34B", "sets": 0}`, "Enter from 1 to 9,999 sets."),
      ("Iris", "2027-03-10", `{"size": "34B", "sets": 10000}`, "Enter from 1 to 9,999 sets."),
      ("Iris", "2027-02-30", good, "date"),
    ]
    for (customer, due, sizes, message) in cases {
      reply = post_order(boss, customer, due, sizes)
      expect 400 <= reply.status() < 500 and reply.contains(message)
    }

    expect boss.send(Server.orders.sheet(1)) fails e and e.message == "There's no order 1."
    expect post_order(boss, "é".repeat(60), "2027-02-28", fifty).status() == 200
    expect sizes_of(boss, 1).size == 50
  })
}

// As JSON, since the page's own types couldn't hold these.
fn post_order(boss: TestClient, customer: Str, due: Str, sizes: Str) -> scenarios.Reply {
  fields =
    "\"customer\": \"{customer}\", \"shade\": \"Rose\", \"due\": \"{due}\", \"sizes\": [{sizes}]"
  boss.post("/_calls/orders/enter", `{"new": {` + fields + "}}")
}

test "a change or a cancelling is refused if someone else has changed the order since" {
  play(() => {
    (boss, (sue, _)) = (open_floor(), invited("sue", :supervisor))
    number = order(boss, [("34B", 5)])
    (late_change, late_cancel) = (changing(sue, number, [("34B", 6)]), cancelling(sue, number))
    _ = boss.send(changing(boss, number, [("34B", 7)]))
    expect sue.send(late_change) fails _
    expect sue.send(late_cancel) fails _
    expect sizes_of(sue, number) == ["7 of 34B"]
    expect sue.send(Server.orders.sheet(number)).status == :open
  })
}

test "a sewer sees an order but can't enter, change or cancel one, and a visitor sees nothing" {
  play(() => {
    (boss, ann) = (open_floor(), joined("ann"))
    number = order(boss, [("34B", 5)])
    expect sizes_of(ann, number) == ["5 of 34B"]
    expect order(ann, [("34B", 5)]) fails e and e.kind is :forbidden
    expect ann.send(changing(ann, number, [("34B", 6)])) fails e and e.kind is :forbidden
    expect ann.send(cancelling(ann, number)) fails e and e.kind is :forbidden
    expect sizes_of(anonymous(), number) fails e and e.kind is :signed_out
  })
}
