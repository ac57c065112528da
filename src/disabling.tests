// What becomes of someone's bundles when they're disabled.
import server/scenarios { TestClient }
import ./account { joined }
import ./board
import ./floor { claiming, cut, open_floor, sew }
import ./main { play }
import ./people { invited }

with scenarios

// Each waiting bundle's number and the sets that it adds, best first.
fn queue_of(sewer: TestClient) -> List<(Int, Int)> {
  sewer.send(Server.board.my_work()).offers.map(it => (it.ticket.number, Int(it.adds)))
}

test "a disabled sewer's bundle waits again, and no longer spoils the recommendation" {
  play(() => {
    (boss, (ann, ann_id), bo) = (open_floor(), invited("ann"), joined("bo"))
    sew(bo, cut(boss, 20, :cup), 20)
    sew(bo, cut(boss, 20, :strap), 20)
    ann.send(claiming(cut(boss, 10, :band)))
    _ = cut(boss, 6, :band)
    expect queue_of(bo) == [(4, 0)]
    boss.send(Server.people.set_disabled(ann_id, true))
    expect queue_of(bo) == [(3, 10), (4, 6)]
  })
}
