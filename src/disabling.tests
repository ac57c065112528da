// What becomes of someone's bundles when they're disabled.
import tasks
import test_tabs { css }
import server/scenarios { wait }
import ./account_helpers { id_of, invited, joined }
import ./board
import ./floor_helpers { claiming, cut, open_floor, queue_worths, race, sew, ticket_of }
import ./main { play }
import ./people
import ./roles { Role }

with scenarios, test_tabs

test "a disabled sewer's bundle waits again, and no longer spoils the recommendation" {
  play(() => {
    (boss, ann, bo) = (open_floor(), joined("ann"), joined("bo"))
    sew(bo, cut(boss, 20, :cup), 20)
    sew(bo, cut(boss, 20, :strap), 20)
    ann.send(claiming(cut(boss, 10, :band)))
    _ = cut(boss, 6, :band)
    expect queue_worths(bo) == [(4, 0, 0)]

    tab = invited("sue", :supervisor).0.open_tab("/people")
    tab.click("Disable ann@example.com")
    expect tab.is_visible("This puts back bundle 3, which you'll need to collect from them.")
    tab.click("Cancel")
    expect queue_worths(bo) == [(4, 0, 0)] and ticket_of(ann, 3).sewer == "ann"

    tab.click("Disable ann@example.com")
    tab.click("Disable and put back")
    expect queue_worths(bo) == [(3, 10, 10), (4, 6, 6)] and not tab.has_text(css("body"), "Collect")
    tally = bo.send(Server.board.kit("R-1", "34B")).tally
    expect tally.ready() == 0 and tally.on_the_way() == 0

    tab.click("Enable ann@example.com")
    expect tab.is_visible("Disable ann@example.com")
      and queue_worths(bo) == [(3, 10, 10), (4, 6, 6)]
  })
}

test "a claim races its sewer's disabling, and either way the bundle ends up waiting" {
  play(() => {
    (_, (ann, ann_id), (sue, _)) = (open_floor(), invited("ann"), invited("sue", :supervisor))
    sew(ann, cut(sue, 20, :cup), 18)
    ann.send(claiming(cut(sue, 10, :band)))
    _ = cut(sue, 20, :strap)
    finished = ticket_of(sue, 1)
    simulate(only: [], () => {
      (_, is_disabled) = race(
        () => ann.post_call(claiming(3)),
        () => sue.post_call(Server.people.set_disabled(ann_id, true)),
      )
      expect is_disabled and [2, 3].all(number => ticket_of(sue, number).stage == :waiting)
      expect ticket_of(sue, 1) == finished and finished.sewer == "ann" and finished.good == 18
    })
  })
}

test "a claim that began before its sewer was disabled, and ends after, is refused" {
  play(() => {
    (boss, (ann, ann_id)) = (open_floor(), invited("ann"))
    number = cut(boss, 10, :band)
    replies = tasks.map_index(2, i => {
      if i == 0 { return ann.with_slow_body(3s).post_call(claiming(number)) }
      wait(1s)
      boss.post_call(Server.people.set_disabled(ann_id, true))
    })

    // The store finds that the session has gone, saves nothing, and has the page try again.
    expect replies.map(reply => reply.status()) == [503, 200]
    expect ann.send(claiming(number)) fails e and e.kind is :signed_out
    expect ticket_of(boss, number).stage == :waiting
  })
}

test "a refused disabling puts nothing back" {
  play(() => {
    (admin, (sue, _)) = (open_floor(), invited("sue", :supervisor))
    admin.send(claiming(cut(sue, 10, :band)))
    disabling = Server.people.set_disabled(id_of(sue, "admin"), true)
    expect sue.send(disabling) fails e and e.kind is :forbidden
    expect ticket_of(sue, 1).sewer == "Admin"
  })
}

test "whatever their role, the question names just the bundles that they're sewing" {
  role = each(Role.sewer, Role.supervisor, Role.admin)
  play(() => {
    (boss, (ann, _)) = (open_floor(), invited("ann", role))
    tab = boss.open_tab("/people")
    for _ in 0..5 { _ = cut(boss, 10, :cup) }
    sew(ann, 1, 10)
    boss.send(claiming(3))
    for number in [5, 2, 4] { ann.send(claiming(number)) }
    tab.click("Disable ann@example.com")
    expect tab.has_text(css("dialog"), "This puts back bundles 2, 4, and 5,")
    tab.click("Disable and put back")
    expect [1, 2, 3, 4, 5].map(number => ticket_of(boss, number).sewer)
      == ["ann", none, "Admin", none, none]
  })
}

test "a bundle that's claimed while the question is open is put back too, and is pointed out" {
  play(() => {
    (boss, ann) = (open_floor(), joined("ann"))
    ann.send(claiming(cut(boss, 10, :cup)))
    tab = boss.open_tab("/people")
    tab.click("Disable ann@example.com")
    ann.send(claiming(cut(boss, 10, :band)))
    tab.click("Disable and put back")
    wait(1m)
    expect tab.is_visible("ann had just claimed more. Collect bundles 1 and 2 from them.")
    expect queue_worths(boss) == [(1, 0, 0), (2, 0, 0)]
  })
}
