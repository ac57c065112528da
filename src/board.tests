import server/scenarios { TestClient }
import ../share/sets { Part }
import ./account_helpers { joined }
import ./floor_helpers { claiming, cut, open_floor, queue_worths, sew, stock }
import ./main { play }
import ./releases
import ./sewing

with scenarios

fn kits(viewer: TestClient) -> List<Text> {
  lots = viewer.send(Server.board.overview()).lots
  lots.flat_map(it => it.sizes.map(stock => "{it.lot.code} {stock.size}: {stock.tally.ready()}"))
}

test "a small bundle that completes sets comes before a big one that matches nothing" {
  play(() => {
    boss = open_floor()
    sew(boss, cut(boss, 20, :cup), 19)
    sew(boss, cut(boss, 30, :strap), 30)
    _ = (cut(boss, 90, :band, lot: "R-2"), cut(boss, 90, :band, size: "34C"))
    _ = (cut(boss, 4, :band), cut(boss, 12, :band))
    expect queue_worths(boss) == [(6, 9, 9), (5, 4, 4), (3, 0, 0), (4, 0, 0)]
    expect boss.send(Server.board.overview()).next?.ticket.number == 6
  })
}

test "a second sewer isn't sent to a gap that the first is filling" {
  play(() => {
    (boss, ann) = (open_floor(), joined("ann"))
    for size in ["34B", "36C"] {
      for part in [Part.cup, :strap] { sew(boss, cut(boss, 20, part, size: size), 20) }
    }

    _ = (cut(boss, 10, :band), cut(boss, 10, :band), cut(boss, 3, :band, size: "36C"))
    expect queue_worths(boss) == [(5, 10, 10), (6, 10, 10), (7, 3, 3)]
    ann.send(claiming(5))
    expect queue_worths(boss) == [(7, 3, 3), (6, 0, 0)]

    // Ann spoils four bands, which opens the gap again.
    ann.send(Server.sewing.finish(5, 6))
    expect queue_worths(boss) == [(6, 4, 4), (7, 3, 3)]
  })
}

test "when nothing adds a set yet, the bundles that lead to the most come first" {
  play(() => {
    boss = open_floor()
    _ = cut(boss, 100, :cup, size: "32A")
    for part in Part.all { _ = cut(boss, 10, part) }
    expect queue_worths(boss) == [(2, 0, 5), (3, 0, 5), (4, 0, 5), (1, 0, 0)]
  })
}

test "closing a lot hides its odd pieces, but not its ready sets or unfinished bundles" {
  play(() => {
    boss = open_floor()
    stock(boss, 3)
    sew(boss, cut(boss, 5, :cup, size: "32A"), 5)
    _ = cut(boss, 5, :cup, size: "100C")
    expect kits(boss) == ["R-1 32A: 0", "R-1 34B: 3", "R-1 100C: 0"]
    boss.send(Server.lots.set_closed("R-1", true))
    expect kits(boss) == ["R-1 34B: 3", "R-1 100C: 0"]
    _ = boss.send(Server.releases.release("R-1", "34B", 3))
    expect kits(boss) == ["R-1 100C: 0"]
  })
}
