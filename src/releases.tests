import tasks
import server/scenarios { TestClient }
import ./account_helpers { invited, joined }
import ./floor_helpers { claiming, cut, open_floor, race, recounting, sew, stock, ticket_of }
import ./main { play }
import ./sewing

with scenarios

fn picks_of(boss: TestClient, number: Int) -> List<Text> {
  lines = boss.send(Server.releases.pick_list(number)).lines
  lines.map(line => "{line.part.counted(line.pieces)} from {line.bundle}")
}

test "releases take the oldest pieces first, and each goes on where the last one stopped" {
  play(() => {
    boss = open_floor()
    for (count, part) in [(20, Part.strap), (5, :cup), (10, :band), (9, :cup)] {
      sew(boss, cut(boss, 20, part), count)
    }

    first = boss.send(Server.releases.release("R-1", "34B", 2))
    second = boss.send(Server.releases.release("R-1", "34B", 4))
    expect picks_of(boss, first) == ["4 cups from 2", "2 bands from 3", "4 straps from 1"]
    expect picks_of(boss, second)
      == ["1 cup from 2", "7 cups from 4", "4 bands from 3", "8 straps from 1"]
    too_many = each(2, Size.largest())
    expect boss.send(Server.releases.release("R-1", "34B", too_many)) fails e
      and e.message == "Only 1 set is ready now, so nothing was released."
  })
}

test "a band of another size or lot, or one that isn't finished, completes no set" {
  play(() => {
    boss = open_floor()
    for part in [Part.cup, :strap] { sew(boss, cut(boss, 2, part), 2) }
    sew(boss, cut(boss, 1, :band, size: "34C"), 1)
    sew(boss, cut(boss, 1, :band, lot: "R-2"), 1)
    band = cut(boss, 1, :band)
    boss.send(claiming(band))
    expect boss.send(Server.releases.release("R-1", "34B", 1)) fails e
      and e.message.starts_with("No sets are ready")
    boss.send(Server.sewing.finish(band, 1))
    expect picks_of(boss, boss.send(Server.releases.release("R-1", "34B", 1))).has("1 band from 5")
  })
}

test "three supervisors release 4 of 10 sets at once, and just two succeed" {
  play(() => {
    boss = open_floor()
    stock(boss, 10)
    bosses = ["sue", "tam", "uma"].map(name => invited(name, :supervisor).0)
    simulate(only: [], () => {
      releasing = Server.releases.release("R-1", "34B", 4)
      replies = tasks.map_index(bosses.size, i => bosses[i].post_call(releasing))
      expect replies.count(reply => reply.status() == 200) == 2
      expect replies.count(reply => reply.contains("Only 2 sets are ready now")) == 1
      expect [1, 2, 3].map(number => ticket_of(boss, number).released) == [16, 8, 16]
    })
  })
}

test "a release races a recount of its pieces, and just one of them succeeds" {
  play(() => {
    (boss, (sue, _)) = (open_floor(), invited("sue", :supervisor))
    stock(boss, 10)
    simulate(only: [], () => {
      (is_released, is_recounted) = race(
        () => boss.post_call(Server.releases.release("R-1", "34B", 10)),
        () => sue.post_call(recounting(1, 20, 19)),
      )
      cups = ticket_of(boss, 1)
      expect is_released != is_recounted
      expect (cups.good, cups.released) == if is_released { (20, 20) } else { (19, 0) }
    })
  })
}

test "two supervisors take a release back at once, and its pieces return once" {
  play(() => {
    (boss, (sue, _)) = (open_floor(), invited("sue", :supervisor))
    stock(boss, 10)
    for _ in 0..2 { _ = boss.send(Server.releases.release("R-1", "34B", 4)) }
    simulate(only: [], () => {
      taking_back = Server.releases.take_back(1)
      (by_boss, by_sue) = race(() => boss.post_call(taking_back), () => sue.post_call(taking_back))
      expect by_boss != by_sue
      expect [1, 2, 3].map(number => ticket_of(boss, number).released) == [8, 4, 8]
    })
  })
}

test "a release is saved once, even if the server crashes or its disk fails" {
  play(() => {
    boss = open_floor()
    stock(boss, 10)
    same_call = boss.with_header("idempotency-key", "first-release")
    _ = simulate(() => same_call.post_call(Server.releases.release("R-1", "34B", 4)))
    expect same_call.send(Server.releases.release("R-1", "34B", 4)) == 1
    expect [1, 2, 3].map(number => ticket_of(boss, number).released) == [8, 4, 8]
  })
}

test "released pieces can't be counted away until their release is taken back" {
  play(() => {
    boss = open_floor()
    stock(boss, 10)
    mistake = boss.send(Server.releases.release("R-1", "34B", 7))
    _ = boss.send(Server.releases.release("R-1", "34B", 3))
    expect boss.send(recounting(1, 20, 19)) fails e
      and e.message == "Assembly already has 20 cups from this bundle."

    boss.send(Server.releases.take_back(mistake))
    expect boss.send(Server.releases.take_back(mistake)) fails e
      and e.message == "Release 1 has already been taken back."
    expect [1, 2, 3].map(number => ticket_of(boss, number).released) == [6, 3, 6]
    _ = boss.send(recounting(1, 20, 19))
    expect boss.send(Server.releases.release("R-1", "34B", 7)) fails e
      and e.message.starts_with("Only 6 sets")
  })
}

test "a sewer can't release sets or take them back" {
  play(() => {
    (boss, ann) = (open_floor(), joined("ann"))
    stock(boss, 10)
    number = boss.send(Server.releases.release("R-1", "34B", 1))
    expect ann.send(Server.releases.release("R-1", "34B", 1)) fails e and e.kind is :forbidden
    expect ann.send(Server.releases.take_back(number)) fails e and e.kind is :forbidden
  })
}
