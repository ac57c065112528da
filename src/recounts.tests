// Who has the last word on a count.
import server/scenarios { TestClient, kill, start }
import ../share/sets { Part }
import ./account { joined }
import ./board
import ./floor { cut, open_floor, recounting, sew }
import ./main { play }
import ./people { invited }

with scenarios

fn ready(viewer: TestClient) -> Int { viewer.send(Server.board.kit("R-1", "34B")).tally.ready() }

const counted_by_supervisor =
  "A supervisor has counted bundle 1, so only a supervisor can change it."

test "a sewer can't undo a supervisor's count, up or down, even after a restart" {
  play(() => {
    (admin, ann, (sue, _)) = (open_floor(), joined("ann"), invited("sue", :supervisor))
    for part in Part.all {
      sew(ann, cut(sue, 10 * part.per_set, part), 10 * part.per_set)
    }

    expect ready(ann) == 10
    _ = ann.send(recounting(1, 20, 19))
    expect ready(ann) == 9
    _ = sue.send(recounting(1, 19, 16))
    for _ in 0..2 {
      for good in [20, 15] {
        expect ann.send(recounting(1, 16, good)) fails e and e.message == counted_by_supervisor
      }

      expect ready(ann) == 8
      kill()
      start([])
    }

    _ = admin.send(recounting(1, 16, 18))
    expect ready(ann) == 9
    _ = ann.send(recounting(2, 10, 7))
    expect ready(ann) == 7
  })
}
