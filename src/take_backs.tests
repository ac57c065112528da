// How long a release can be taken back, and by whom.
import server/scenarios { TestClient, wait }
import ./board
import ./floor { open_floor, race, stock }
import ./main { play }
import ./people { invited }
import ./releases

with scenarios

fn ready(viewer: TestClient) -> Int { viewer.send(Server.board.kit("R-1", "34B")).tally.ready() }

const too_old = "Release 2 is 24 hours old or more, so only an admin can take it back."

test "a supervisor can take a release back for 24 hours, and then only an admin can" {
  play(() => {
    (admin, (sue, _)) = (open_floor(), invited("sue", :supervisor))
    stock(sue, 10)
    releasing = Server.releases.release("R-1", "34B", 5)
    expect race(() => sue.post_call(releasing), () => sue.post_call(releasing)) == (true, true)
    wait(23h + 59m)
    sue.send(Server.releases.take_back(1))
    expect ready(sue) == 5
    wait(1m)
    expect sue.send(Server.releases.take_back(2)) fails e and e.message == too_old
    expect ready(sue) == 5
    wait(72h)
    admin.send(Server.releases.take_back(2))
    expect ready(sue) == 10
  })
}
