// The list of releases on an order's screen.
import calls { Seen }
import test_tabs { BrowserTab, css }
import server/scenarios { TestClient, anonymous, becomes_true, kill, start, wait }
import ./account_helpers { id_of, invited, joined }
import ./floor_helpers {
  cancelling, claiming, cut, open_floor, order, race, recounting, releasing, sew, stock, ticket_of,
}
import ./main { play }
import ./people
import ./releases
import ./sewing

with scenarios, test_tabs

// Returns a supervisor and two sewers.
fn open_shift() -> (TestClient, TestClient, TestClient) {
  _ = open_floor()
  (invited("sue", :supervisor).0, joined("ann"), joined("bo"))
}

// Two sewers' bundles go into releases 1 and 3, for order 1. Release 2 is for stock.
fn release_three_times(sue: TestClient, ann: TestClient, bo: TestClient) {
  sew(ann, cut(sue, 12, :cup), 12)
  sew(bo, cut(sue, 8, :cup), 8)
  sew(ann, cut(sue, 10, :band), 10)
  sew(bo, cut(sue, 20, :strap), 20)
  number = order(sue, [("34B", 10)])
  _ = (sue.send(releasing(4, number)), sue.send(releasing(1, none)))
  wait(2h)
  _ = sue.send(releasing(3, number))
}

// Everything but the times, from top to bottom.
fn listed(tab: BrowserTab) -> List<Text> {
  tab.texts(css(".order-releases :is(h3, .contents, li)"))
}

fn titles(tab: BrowserTab) -> List<Text> { tab.texts(css(".order-releases h3")) }
fn released(tab: BrowserTab) -> List<Text> { tab.texts(css("td:nth-child(3)")) }

test "an order lists its own releases, newest first, and keeps one that's taken back" {
  play(() => {
    (sue, ann, bo) = open_shift()
    release_three_times(sue, ann, bo)
    third: List<Text> = [
      "Release 3", "3 sets of 34B in R-1 Rose", "2 cups from bundle 1 sewn by ann",
      "4 cups from bundle 2 sewn by bo", "3 bands from bundle 3 sewn by ann",
      "6 straps from bundle 4 sewn by bo",
    ]
    first: List<Text> = [
      "4 sets of 34B in R-1 Rose", "8 cups from bundle 1 sewn by ann",
      "4 bands from bundle 3 sewn by ann", "8 straps from bundle 4 sewn by bo",
    ]
    tab = sue.open_tab("/orders/1")
    expect released(tab) == ["7"] and listed(tab) == third + ["Release 1"] + first
    times = tab.texts(css(".made-at"))
    expect times == ["Mar 1, 2027, 11:00 AM", "Mar 1, 2027, 9:00 AM"]

    wait(1h)
    sue.send(Server.releases.take_back(1))
    expect becomes_true(15s, () => titles(tab) == ["Release 3", "Release 1 Taken back"])
    expect released(tab) == ["3"] and tab.texts(css(".made-at")) == times
    _ = sue.send(releasing(6, 1))
    fourth: List<Text> = [
      "Release 4", "6 sets of 34B in R-1 Rose", "8 cups from bundle 1 sewn by ann",
      "4 cups from bundle 2 sewn by bo", "6 bands from bundle 3 sewn by ann",
      "12 straps from bundle 4 sewn by bo",
    ]
    all = fourth + third + ["Release 1 Taken back"] + first
    expect becomes_true(15s, () => released(tab) == ["9"] and listed(tab) == all)

    kill()
    start([])
    tab.reload()
    expect released(tab) == ["9"] and listed(tab) == all
    tab.click("Release 4")
    expect tab.address() == "/releases/4"
      and tab.texts(css(".slip li")) == [
        "8 cups from bundle 1",
        "4 cups from bundle 2",
        "6 bands from bundle 3",
        "12 straps from bundle 4",
      ]
  })
}

test "a filled order and a cancelled one each list their own releases" {
  play(() => {
    (sue, ann, _) = open_shift()
    stock(sue, 5, sewer: ann)
    stock(sue, 5, "R-2", "36C", sewer: ann)
    _ = (order(sue, [("34B", 2), ("36C", 5)]), order(sue, [("34B", 4)]))
    _ = (sue.send(releasing(2, 1)), sue.send(releasing(3, 2)))
    _ = sue.send(Server.releases.release("R-2", "36C", 5, 1))
    sue.send(cancelling(sue, 2))
    tab = sue.open_tab("/orders/1")
    expect tab.texts(css("h1, h3, .contents")) == [
      "Order 1 Filled",
      "Release 3",
      "5 sets of 36C in R-2 Rose",
      "Release 1",
      "2 sets of 34B in R-1 Rose",
    ]
    tab.visit("/orders/2")
    expect tab.texts(css("h1, h3, .contents"))
      == ["Order 2 Cancelled", "Release 2", "3 sets of 34B in R-1 Rose"]
  })
}

test "a sewer sees a release arrive, with links to its bundles only, and a visitor sees nothing" {
  play(() => {
    (sue, ann, _) = open_shift()
    stock(sue, 5, sewer: ann)
    _ = order(sue, [("34B", 5)])
    tab = ann.open_tab("/orders/1")
    expect tab.is_visible("There are no releases for this order.")
    _ = sue.send(releasing(2, 1))
    expect becomes_true(
      15s,
      () => listed(tab) == [
        "Release 1", "2 sets of 34B in R-1 Rose", "4 cups from bundle 1 sewn by ann",
        "2 bands from bundle 2 sewn by ann", "4 straps from bundle 3 sewn by ann",
      ],
    )
    expect not tab.is_visible("There are no releases for this order.")
    expect tab.texts(css(".order-releases a")) == ["bundle 1", "bundle 2", "bundle 3"]
    wait(1s)
    tab.click("bundle 2")
    expect tab.address() == "/bundles/2"

    seen = anonymous().open_tab("/orders/1").screen()
    for word in ["Iris", "Release", "bundle", "34B", "R-1"] { expect not seen.contains(word) }
    expect anonymous().post_call(Server.releases.for_order(1)).status() == 401
    expect ann.post_call(Server.releases.for_order(2)).status() == 404
  })
}

test "a line names whoever finished its bundle, even once they're disabled" {
  play(() => {
    (sue, ann, bo) = open_shift()
    bo.send(claiming(cut(sue, 10, :cup)))
    bo.send(Server.sewing.put_back(Seen.of(ticket_of(bo, 1))))
    sew(ann, 1, 10)
    sew(ann, cut(sue, 5, :band), 5)
    sew(ann, cut(sue, 10, :strap), 10)
    _ = sue.send(recounting(1, 10, 8))
    _ = sue.send(releasing(4, order(sue, [("34B", 5)])))
    _ = sue.send(Server.people.set_disabled(id_of(sue, "ann"), true))
    expect listed(sue.open_tab("/orders/1")) == [
      "Release 1", "4 sets of 34B in R-1 Rose", "8 cups from bundle 1 sewn by ann",
      "4 bands from bundle 2 sewn by ann", "8 straps from bundle 3 sewn by ann",
    ]
  })
}

test "a sewer sees every line, but no name other than their own" {
  play(() => {
    (sue, ann, bo) = open_shift()
    release_three_times(sue, ann, bo)
    sue.send(Server.releases.take_back(1))
    expect listed(bo.open_tab("/orders/1")) == [
      "Release 3", "3 sets of 34B in R-1 Rose", "2 cups from bundle 1",
      "4 cups from bundle 2 sewn by bo", "3 bands from bundle 3",
      "6 straps from bundle 4 sewn by bo", "Release 1 Taken back", "4 sets of 34B in R-1 Rose",
      "8 cups from bundle 1", "4 bands from bundle 3", "8 straps from bundle 4 sewn by bo",
    ]
  })
}

test "the list adds up to the order's released sets after a release races a take-back" {
  play(() => {
    (admin, sue) = (open_floor(), invited("sue", :supervisor).0)
    stock(sue, 10)
    _ = sue.send(releasing(4, order(sue, [("34B", 5)])))
    tab = joined("ann").open_tab("/orders/1")
    simulate(only: [], () => {
      (is_taken_back, is_released) = race(
        () => sue.post_call(Server.releases.take_back(1)),
        () => admin.post_call(releasing(3, 1)),
      )
      expect is_taken_back
      shown: List<Text> = if is_released {
        ["Release 2", "Release 1 Taken back"]
      } else {
        ["Release 1 Taken back"]
      }

      sets = if is_released { "3" } else { "0" }
      expect becomes_true(15s, () => titles(tab) == shown and released(tab) == [sets])
    })
  })
}
