// What a press on "Claim this bundle" does when the recommendation has changed.
import test_tabs { BrowserTab, css }
import server/scenarios { becomes_true, wait }
import ./account { joined }
import ./floor { claiming, cut, open_floor, ticket_of }
import ./main { play }
import ./people { invited }

with scenarios, test_tabs

const changed = "The recommendation has changed, so nothing was claimed. Check it, and press again."

fn recommended(tab: BrowserTab) -> Int? {
  (try tab.texts(css(".recommended .bundle-number")).first()).strip_prefix("Bundle ")?.to_int()
}

test "one press claims a bundle that has been recommended for a while, on either screen" {
  play(() => {
    (boss, ann, bo, (sue, _)) =
      (open_floor(), joined("ann"), joined("bo"), invited("sue", :supervisor))
    for _ in 0..5 { _ = cut(boss, 10, :band) }
    tab = ann.open_tab("/sewing")
    tab.click("Claim this bundle")
    bo.send(claiming(2))
    wait(5m)
    tab.type("Good bands, out of 10", "10")
    tab.click("Finish bundle 1")
    tab.click("Claim this bundle")
    expect ticket_of(boss, 3).sewer == "ann"

    board = sue.open_tab("/")
    expect recommended(board) == 4
    bo.send(claiming(4))
    expect becomes_true(15s, () => recommended(board) == 5)
    wait(10s)
    board.click("Claim this bundle")
    expect ticket_of(boss, 5).sewer == "sue"
  })
}

test "the first press on a bundle that someone else has just put there claims nothing" {
  play(() => {
    (boss, ann, bo) = (open_floor(), joined("ann"), joined("bo"))
    for _ in 0..3 { _ = cut(boss, 10, :band) }
    tab = ann.open_tab(each("/sewing", "/"))
    bo.send(claiming(1))
    expect becomes_true(15s, () => recommended(tab) == 2)
    wait(each(1s, 2500ms))
    if each(true, false) {
      tab.click("Claim this bundle")
    } else {
      tab.double_click("Claim this bundle")
    }

    expect tab.is_visible(changed) and [2, 3].all(it => ticket_of(boss, it).sewer is none)
    tab.click("Claim this bundle")
    expect ticket_of(boss, 2).sewer == "ann" and not tab.is_visible(changed)
  })
}
