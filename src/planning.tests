import extra/data_table { Query }
import server/scenarios { TestClient }
import ../share/sets { Part }
import ./account { joined }
import ./board
import ./floor {
  cancelling, changing, claiming, cut, in_figures, march, open_shades, order, reads, releasing,
  reshade, sew, stock,
}
import ./main { play }
import ./orders

with scenarios

// In 34B, R-1 has 6 sets ready, and some odd pieces. R-2 has 4 ready, 2 on the way
// and 2 waiting, in bundle 8. N-1 has 10 ready.
pub fn three_lots(sue: TestClient, ann: TestClient) {
  for (lot, cups, bands, straps) in [("R-1", 13, 7, 14), ("R-2", 9, 8, 16)] {
    for (count, part) in [(cups, Part.cup), (bands, Part.band), (straps, Part.strap)] {
      sew(ann, cut(sue, count, part, lot: lot), count)
    }
  }

  ann.send(claiming(cut(sue, 4, :cup, lot: "R-2")))
  _ = cut(sue, 10, :cup, lot: "R-2")
  stock(sue, 10, "N-1")
}

test "sets are counted lot by lot, and go to orders by due date and then by number" {
  play(() => {
    ((_, sue), ann) = (open_shades(), joined("ann"))
    three_lots(sue, ann)
    _ = (order(sue, [("34B", 10)], day: 20), order(sue, [("34B", 7)], day: 10))
    expect [1, 2].map(it => reads(ann, it)) == ["0 / 3 / 2 / 2 / 3", "0 / 7 / 0 / 0 / 0"]
    expect ann.send(Server.orders.open()).map(it => it.number) == [2, 1]

    _ = sue.send(changing(sue, 1, [("34B", 10)], day: 10))
    expect [1, 2].map(it => reads(ann, it)) == ["0 / 10 / 0 / 0 / 0", "0 / 0 / 2 / 2 / 3"]
    expect ann.send(Server.orders.open()).map(it => it.number) == [1, 2]
  })
}

test "closing a lot leaves an order its sets, and editing its shade takes the unreleased ones" {
  play(() => {
    (_, sue) = open_shades()
    stock(sue, 12)
    number = order(sue, [("34B", 10)], shade: " ROSE ")
    _ = (sue.send(releasing(5, none)), sue.send(releasing(2, number)))
    expect reads(sue, number) == "2 / 5 / 0 / 0 / 3"
    sue.send(Server.lots.set_closed("R-1", true))
    expect reads(sue, number) == "2 / 5 / 0 / 0 / 3"
    reshade(sue, "R-1", "Blush")
    expect reads(sue, number) == "2 / 0 / 0 / 0 / 8"
  })
}

test "only open orders share the sets and are counted on the board, and the rest can be found" {
  play(() => {
    ((_, sue), ann) = (open_shades(), joined("ann"))
    stock(sue, 12)
    _ = (order(sue, [("34B", 3)], day: 2), order(sue, [("34B", 4)], day: 3))
    _ = (order(sue, [("36C", 2), ("34B", 5), ("32A", 1)], day: 5), order(sue, [("34B", 2)], day: 4))
    _ = (sue.send(releasing(3, 1)), sue.send(releasing(1, 2)), sue.send(releasing(1, 3)))
    sue.send(cancelling(sue, 2))
    expect reads(ann, 3) == "0 / 0 / 0 / 0 / 1, 1 / 4 / 0 / 0 / 0, 0 / 0 / 0 / 0 / 2"
    expect ann.send(Server.orders.open()).map(it => in_figures(it.total))
      == ["0 / 2 / 0 / 0 / 0", "1 / 4 / 0 / 0 / 3"]
    counts = ann.send(Server.board.overview()).orders
    expect counts.due_dates == [march(4), march(5)] and counts.with_sets_to_cut == 1

    for (search, found) in [("", "2: 1 of 4, 1: 3 of 3"), ("iris filled", "1: 3 of 3"), ("3", "")] {
      rows = ann.send(Server.orders.history(Query { search })).rows
      expect rows.map(it => "{it.number}: {it.total.released} of {it.total.wanted}").join(", ")
        == found
    }
  })
}
