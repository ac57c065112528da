import time
import extra/data_table { Query }
import server/scenarios { TestClient }
import ../share/sets { Part }
import ./account_helpers { joined }
import ./board
import ./floor_helpers {
  cancelling, changing, claiming, cut, eight_bundles, in_figures, march, open_shades, order,
  queue_orders, reads, releasing, reshade, sew, stock, three_lots, wanting,
}
import ./main { play }
import ./orders { NewOrder }
import ./sewing

with scenarios

test "sets are counted lot by lot, and go to orders by due date and then by number" {
  play(() => {
    ((_, sue), ann) = (open_shades(), joined("ann"))
    three_lots(sue, ann)
    _ = (order(sue, [("34B", 10)], day: 20), order(sue, [("34B", 7)], day: 10))
    expect [1, 2].map(it => reads(ann, it)) == ["0 / 3 / 2 / 2 / 3", "0 / 7 / 0 / 0 / 0"]
    expect ann.send(Server.orders.open()).map(it => it.number) == [2, 1]
    expect queue_orders(ann) == ["8 for 1"]

    _ = sue.send(changing(sue, 1, [("34B", 10)], day: 10))
    expect [1, 2].map(it => reads(ann, it)) == ["0 / 10 / 0 / 0 / 0", "0 / 0 / 2 / 2 / 3"]
    expect ann.send(Server.orders.open()).map(it => it.number) == [1, 2]
    expect queue_orders(ann) == ["8 for 2"]
  })
}

test "closing a lot leaves an order its sets, and editing its shade takes the unreleased ones" {
  play(() => {
    (_, sue) = open_shades()
    stock(sue, 12)
    number = order(sue, [("34B", 10)], shade: " ROSE ")
    _ = (sue.send(releasing(5, none)), sue.send(releasing(2, number)))
    expect reads(sue, number) == "2 / 5 / 0 / 0 / 3"
    sue.send(Server.lots.set_closed("R-1", true))
    expect reads(sue, number) == "2 / 5 / 0 / 0 / 3"
    reshade(sue, "R-1", "Blush")
    expect reads(sue, number) == "2 / 0 / 0 / 0 / 8"
  })
}

test "only open orders share the sets and are counted on the board, and the rest can be found" {
  play(() => {
    ((_, sue), ann) = (open_shades(), joined("ann"))
    stock(sue, 12)
    _ = (order(sue, [("34B", 3)], day: 2), order(sue, [("34B", 4)], day: 3))
    _ = (order(sue, [("36C", 2), ("34B", 5), ("32A", 1)], day: 5), order(sue, [("34B", 2)], day: 4))
    _ = (sue.send(releasing(3, 1)), sue.send(releasing(1, 2)), sue.send(releasing(1, 3)))
    sue.send(cancelling(sue, 2))
    expect reads(ann, 3) == "0 / 0 / 0 / 0 / 1, 1 / 4 / 0 / 0 / 0, 0 / 0 / 0 / 0 / 2"
    expect ann.send(Server.orders.open()).map(it => in_figures(it.total))
      == ["0 / 2 / 0 / 0 / 0", "1 / 4 / 0 / 0 / 3"]
    counts = ann.send(Server.board.overview()).orders
    expect counts.due_dates == [march(4), march(5)] and counts.with_sets_to_cut == 1

    for (search, found) in [("", "2: 1 of 4, 1: 3 of 3"), ("iris filled", "1: 3 of 3"), ("3", "")] {
      rows = ann.send(Server.orders.history(Query { search })).rows
      expect rows.map(it => "{it.number}: {it.total.released} of {it.total.wanted}").join(", ")
        == found
    }
  })
}

test "an order's bundles come first until its sets are on the way, and again if some are spoiled" {
  play(() => {
    ((_, sue), ann) = (open_shades(), joined("ann"))
    for part in [Part.cup, :strap] { sew(ann, cut(sue, 40, part), 40) }
    _ = cut(sue, 20, :band)
    for (count, part) in [(20, Part.cup), (20, Part.cup), (10, Part.band), (20, Part.strap)] {
      _ = cut(sue, count, part, size: "36C")
    }

    expect queue_orders(ann)[0] == "3" and ann.send(Server.board.overview()).next?.adds == 20
    _ = order(sue, [("36C", 10)])
    expect queue_orders(ann) == ["4 for 1", "5 for 1", "6 for 1", "7 for 1", "3"]
    ann.send(claiming(4))
    expect queue_orders(ann) == ["6 for 1", "7 for 1", "3", "5"]
    for number in [6, 7] { ann.send(claiming(number)) }
    expect queue_orders(ann) == ["3", "5"] and reads(ann, 1) == "0 / 0 / 10 / 0 / 0"
    for (number, good) in [(4, 17), (6, 10), (7, 20)] {
      ann.send(Server.sewing.finish(number, good))
    }

    expect queue_orders(ann) == ["5 for 1", "3"] and reads(ann, 1) == "0 / 8 / 0 / 2 / 0"
    expect ann.send(Server.board.overview()).next?.adds == 2
  })
}

test "a bundle serves the first order that it can help, and none once they're cancelled" {
  play(() => {
    ((_, sue), ann) = (open_shades(), joined("ann"))
    eight_bundles(sue, ann)
    without_orders = ann.send(Server.board.my_work()).offers
    for (size, day) in [("38D", 5), ("34B", 10), ("34B", 20)] { _ = order(sue, [(size, 10)], day) }
    expect queue_orders(ann) == ["3 for 2", "4 for 2", "2 for 3", "5", "6", "7", "8"]
    expect reads(ann, 1) == "0 / 0 / 0 / 0 / 10"
    for number in 1..=3 { sue.send(cancelling(sue, number)) }
    expect ann.send(Server.board.my_work()).offers == without_orders
  })
}

test "the queue follows due dates of any year, and then numbers, whatever the bundles add" {
  play(() => {
    (_, sue) = open_shades()
    for (size, due) in [
      ("30A", "9999-12-31"), ("32A", "2027-03-10"), ("34A", "2027-03-10"), ("36A", "1969-01-01"),
    ] {
      for part in [Part.cup, :strap] { sew(sue, cut(sue, 20, part, size: size), 20) }
      _ = cut(sue, if size == "34A" { 9 } else { 1 }, :band, size: size)
      date = time.Date.parse(due) else panic("it's a date")
      new = NewOrder { customer: "Iris", shade: "Rose", due: date, sizes: wanting([(size, 10)]) }
      _ = sue.send(Server.orders.enter(new))
    }

    expect queue_orders(sue) == ["12 for 4", "6 for 2", "9 for 3", "3 for 1"]
  })
}
