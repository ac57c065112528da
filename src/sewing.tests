import tasks
import server/scenarios
import ./account_helpers { invited, joined }
import ./bundles
import ./floor_helpers { claiming, cut, open_floor, race, recounting, sew, ticket_of }
import ./main { play }
import ./people

with scenarios

test "of four sewers who claim a bundle at once, one gets it and the rest are told who" {
  play(() => {
    number = cut(open_floor(), 10, :cup)
    sewers = ["ann", "bo", "cy", "di"].map(name => joined(name))
    simulate(only: [], () => {
      replies = tasks.map_index(sewers.size, i => sewers[i].post_call(claiming(number)))
      winner = ticket_of(sewers[0], number).sewer else panic("someone has it")
      expect replies.count(reply => reply.status() == 200) == 1
      expect replies.count(reply => reply.contains("{winner} already claimed bundle 1.")) == 3
    })
  })
}

test "only its sewer finishes a bundle, once, and with no more than was cut" {
  play(() => {
    (boss, ann, bo) = (open_floor(), joined("ann"), joined("bo"))
    number = cut(boss, 10, :cup)
    expect ann.send(Server.sewing.finish(number, 9)) fails e and e.message.contains("is waiting")
    ann.send(claiming(number))
    for other in [copy boss, bo] {
      expect other.send(Server.sewing.finish(number, 9)) fails e
        and e.message == "Bundle 1 isn't yours. ann claimed it."
    }

    expect ann.send(Server.sewing.finish(number, each(11, Int.max_value()))) fails e
      and e.message == "This bundle only has 10 cups."
    ann.send(Server.sewing.finish(number, 9))
    expect ann.send(Server.sewing.finish(number, 10)) fails e
      and e.message == "Bundle 1 is already finished."
    expect ticket_of(boss, number).good == 9
  })
}

test "a claimed bundle can't be removed, and a removed one can't be claimed" {
  play(() => {
    (boss, ann) = (open_floor(), joined("ann"))
    (first, second) = (cut(boss, 10, :cup), cut(boss, 10, :cup))
    ann.send(claiming(first))
    expect boss.send(Server.bundles.remove(first)) fails e and e.message.contains("been claimed")
    boss.send(Server.bundles.remove(second))
    expect ann.send(claiming(second)) fails e and e.message == "Bundle 2 is no longer on the board."
  })
}

test "a claim races the bundle's removal, and just one of them succeeds" {
  play(() => {
    (boss, ann) = (open_floor(), joined("ann"))
    number = cut(boss, 10, :cup)
    simulate(only: [], () => {
      (is_claimed, is_removed) = race(
        () => ann.post_call(claiming(number)),
        () => boss.post_call(Server.bundles.remove(number)),
      )
      expect is_claimed != is_removed
      expect is_removed == (ticket_of(boss, number) fails _)
    })
  })
}

test "a disabled sewer can't finish their bundle, and another sewer can claim it" {
  play(() => {
    (boss, (ann, ann_id), bo) = (open_floor(), invited("ann"), joined("bo"))
    number = cut(boss, 10, :cup)
    ann.send(claiming(number))
    expect boss.send(Server.people.set_disabled(ann_id, true)).put_back == [number]
    expect ann.send(Server.sewing.finish(number, 10)) fails e and e.kind is :signed_out
    sew(bo, number, 10)
  })
}

test "a supervisor puts a bundle back, but not from a sewer who has claimed it since" {
  play(() => {
    (boss, ann, bo) = (open_floor(), joined("ann"), joined("bo"))
    number = cut(boss, 10, :cup)
    ann.send(claiming(number))
    from_ann = Server.sewing.put_back(Seen.of(ticket_of(boss, number)))
    expect bo.send(from_ann) fails e and e.kind is :forbidden
    boss.send(from_ann)
    bo.send(claiming(number))
    expect boss.send(from_ann) fails e and e.code == "changed_elsewhere"
    expect ann.send(Server.sewing.finish(number, 10)) fails e and e.kind is :forbidden
  })
}

test "a count is corrected by its sewer or a supervisor, and neither undoes the other unawares" {
  play(() => {
    (boss, ann, bo) = (open_floor(), joined("ann"), joined("bo"))
    number = cut(boss, 40, :strap)
    sew(ann, number, 4)
    expect bo.send(recounting(number, 4, 0)) fails e
      and e.message == "Bundle 1 isn't yours. Someone else claimed it."
    _ = ann.send(recounting(number, 4, 40))
    expect boss.send(recounting(number, 4, 38)) fails e and e.code == "changed_elsewhere"
    expect boss.send(recounting(number, 40, 41)) fails e and e.field == "good"
    _ = boss.send(recounting(number, 40, 38))
    expect ticket_of(ann, number).good == 38
    expect [ann, boss, bo].map(viewer => ticket_of(viewer, number).sewer) == ["ann", "ann", none]
  })
}
