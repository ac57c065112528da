// The searches of the bundles, the queue, the releases and the filled orders.
import test_tabs { BrowserTab, css }
import server/scenarios { wait }
import ./account { joined }
import ./bundles { Cutting }
import ./floor { cut, open_floor, order, releasing, stock }
import ./lots
import ./main { play }

with scenarios, test_tabs

// The first cell of each row that's found, on the first page.
fn found(tab: BrowserTab, search: Str) -> List<Text> {
  tab.type("Search", search)
  wait(1s)
  tab.texts(css("tbody td:first-child :is(b, .row-link)"))
}

test "a bundle is found by its number, its shade or its stage" {
  play(() => {
    (boss, ann) = (open_floor(), joined("ann"))
    boss.send(Server.lots.add("R-2041", "Navy", "#1f2a55"))
    cutting = Cutting { lot: "R-2041", size: "34B", bands: 10, copies: 50 }
    for _ in 0..3 { _ = boss.send(Server.bundles.enter(cutting)) }
    _ = cut(boss, 10, :band)

    tab = boss.open_tab("/bundles")
    expect found(tab, "Bundle 41") == ["41"] and found(tab, "Rose") == ["151"]
    for search in ["navy waiting", "41"] {
      expect found(tab, search)[0] == "150" and tab.is_visible("1–25 of 150")
    }

    queue = ann.open_tab("/sewing")
    expect found(queue, "bundle 41") == ["41"]
    expect found(queue, "bundle 152").is_empty() and queue.is_visible("No results")
    expect found(queue, "41")[0] == "2" and queue.is_visible("1–25 of 149")
  })
}

test "an order or a release is found by its number, and a release by its order, shade or stock" {
  play(() => {
    boss = open_floor()
    stock(boss, 13)
    for _ in 0..12 { _ = order(boss, [("34B", 1)]) }
    for number in reverse 1..=12 { _ = boss.send(releasing(1, number)) }
    _ = boss.send(releasing(1, none))

    expect found(boss.open_tab("/orders"), "Order 1") == ["Order 1"]
    tab = boss.open_tab("/releases")
    expect found(tab, "Release 1") == ["Release 1"] and found(tab, "ORDER 1") == ["Release 12"]
    expect found(tab, "Stock") == ["Release 13"] and found(tab, "Rose").size == 13
  })
}
