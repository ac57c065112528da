// Who has the last word on a count.
import tasks
import test_tabs { css }
import server/scenarios { TestClient, kill, start, wait }
import ../share/sets { Part }
import ./account_helpers { invited, joined }
import ./board
import ./floor_helpers { cut, open_floor, race, ready, recounting, sew, ticket_of }
import ./main { play }
import ./people
import ./sewing

with scenarios, test_tabs

// What the screen of bundle 1 says of its latest recount.
fn recount_shown(viewer: TestClient) -> List<Text> {
  viewer.open_tab("/bundles/1").texts(css(".last-recount"))
}

const counted_by_supervisor =
  "A supervisor has counted bundle 1, so only a supervisor can change it."

test "a sewer can't undo a supervisor's count, up or down, even after a restart" {
  play(() => {
    (admin, ann, (sue, _)) = (open_floor(), joined("ann"), invited("sue", :supervisor))
    for part in Part.all {
      sew(ann, cut(sue, 10 * part.per_set, part), 10 * part.per_set)
    }

    expect ready(ann) == 10
    _ = ann.send(recounting(1, 20, 19))
    expect ready(ann) == 9
    wait(2h)
    _ = sue.send(recounting(1, 19, 16))
    for _ in 0..2 {
      for good in [20, 15] {
        expect ann.send(recounting(1, 16, good)) fails e and e.message == counted_by_supervisor
      }

      expect ready(ann) == 8
      kill()
      start([])
    }

    for viewer in [copy ann, sue] {
      expect recount_shown(viewer) == ["sue changed the count from 19 on Mar 1, 2027, 11:00 AM."]
    }

    _ = admin.send(recounting(1, 16, 18))
    expect ready(ann) == 9
    _ = ann.send(recounting(2, 10, 7))
    expect ready(ann) == 7
  })
}

test "a recount that's refused or changes nothing locks nothing, and other sewers see no recount" {
  play(() => {
    (_, ann, bo, (sue, _)) =
      (open_floor(), joined("ann"), joined("bo"), invited("sue", :supervisor))
    sew(ann, cut(sue, 20, :cup), 20)
    expect sue.send(recounting(1, 20, 21)) fails e and e.field == "good"
    _ = sue.send(recounting(1, 20, 20))
    expect recount_shown(sue).is_empty() and recount_shown(ann).is_empty()

    _ = ann.send(recounting(1, 20, 18))
    _ = sue.send(recounting(1, 18, 18))
    for viewer in [copy ann, sue] {
      expect recount_shown(viewer) == ["ann changed the count from 20 on Mar 1, 2027, 9:00 AM."]
    }

    expect ticket_of(ann, 1).may_recount and recount_shown(bo).is_empty()
    expect bo.open_tab("/bundles/1").texts(css(".progress")) == ["18 good of 20"]
    expect not bo.post_call(Server.sewing.ticket(1)).contains("ann")
    expect not bo.post_call(Server.board.kit("R-1", "34B")).contains("ann")
  })
}

test "what counts is someone's role when they recount, and not before or after" {
  play(() => {
    (admin, (ann, ann_id)) = (open_floor(), invited("ann"))
    for _ in 0..2 { sew(ann, cut(admin, 20, :cup), 20) }
    _ = (admin.send(recounting(1, 20, 16)), ann.send(recounting(2, 20, 19)))
    _ = admin.send(Server.people.set_role(ann_id, :supervisor))
    _ = ann.send(recounting(1, 16, 17))
    _ = admin.send(Server.people.set_role(ann_id, :sewer))
    expect ann.send(recounting(1, 17, 18)) fails e and e.message == counted_by_supervisor
    _ = ann.send(recounting(2, 19, 18))
  })
}

test "a recount that began before a demotion, and ends after, isn't taken for a supervisor's" {
  play(() => {
    (admin, (sue, sue_id)) = (open_floor(), invited("sue", :supervisor))
    sew(sue, cut(sue, 20, :cup), 20)
    _ = admin.send(recounting(1, 20, 16))
    replies = tasks.map_index(2, i => {
      if i == 0 {
        return sue.with_slow_body(3s).post_call(recounting(1, 16, 20))
      }

      wait(1s)
      admin.post_call(Server.people.set_role(sue_id, :sewer))
    })

    // The store finds that the role has changed, saves nothing, and has the page try again.
    expect replies.map(reply => reply.status()) == [503, 200] and ticket_of(sue, 1).good == 16
  })
}

test "a sewer's recount races a supervisor's, and never replaces it" {
  play(() => {
    (boss, ann) = (open_floor(), joined("ann"))
    sew(ann, cut(boss, 20, :cup), 18)
    simulate(only: [], () => {
      (by_boss, by_ann) = race(
        () => boss.post_call(recounting(1, 18, 16)),
        () => ann.post_call(recounting(1, 18, 20)),
      )
      cups = ticket_of(ann, 1)
      expect by_boss != by_ann
      expect (cups.good, cups.may_recount) == if by_boss { (16, false) } else { (20, true) }
    })
  })
}

test "no screen offers a sewer a recount after a supervisor's, and each leads to the reason" {
  address = each("/sewing", "/sets/R-1/34B")
  play(() => {
    (boss, ann) = (open_floor(), joined("ann"))
    for _ in 0..2 { sew(ann, cut(boss, 20, :cup), 20) }
    _ = boss.send(recounting(1, 20, 16))
    tab = ann.open_tab(address)
    expect not tab.is_visible("Recount bundle 1") and tab.is_visible("Recount bundle 2")
    tab.click("Bundle 1")
    expect tab.has_text(css(".last-recount"), "Admin changed the count from 20")
    expect not tab.is_visible("Recount bundle 1")
  })
}

test "a sewer whose recount is open when a supervisor counts is told why it's refused" {
  play(() => {
    (boss, ann) = (open_floor(), joined("ann"))
    sew(ann, cut(boss, 20, :cup), 20)
    tab = ann.open_tab("/sewing")
    tab.click("Recount bundle 1")
    _ = boss.send(recounting(1, 20, 16))
    wait(15s)
    tab.type("Good pieces in all", "19")
    tab.click("Save count")
    expect tab.is_visible(counted_by_supervisor) and ticket_of(ann, 1).good == 16
  })
}
