import test_tabs { BrowserTab, css }
import server/scenarios
import ./account_helpers { joined }
import ./floor_helpers { claiming, cut, open_floor, order, stock }
import ./main { play }
import ./releases

with scenarios, test_tabs

test "a sewer goes back to the board by its link in the header" {
  play(() => {
    tab = joined("ann").open_tab("/sewing")
    tab.click("Board")
    expect tab.address() == "/" and tab.texts(css("nav [aria-current]")) == ["Board"]
  })
}

test "every link that someone is shown leads to a screen that they may use" {
  set_time_limit(2m)
  play(() => {
    (boss, ann) = (open_floor(), joined("ann"))
    expect titles_reached(ann.open_tab("/")) == ["Board", "My sewing", "Orders", "Your account"]
    expect titles_reached(boss.open_tab("/")) == [
      "Board", "Bundles", "Dye lots", "Enter an order", "Enter bundles", "My sewing", "Orders",
      "People", "Releases", "Your account",
    ]

    stock(boss, 3)
    _ = boss.send(Server.releases.release("R-1", "34B", 1, order(boss, [("34B", 1)])))
    _ = order(boss, [("34B", 9)])
    ann.send(claiming(cut(boss, 10, :cup)))
    _ = (cut(boss, 4, :band), cut(boss, 4, :strap))
    expect titles_reached(ann.open_tab("/")) == [
      "34B in R-1", "Board", "Bundle 1", "Bundle 2", "Bundle 3", "Bundle 4", "Bundle 5", "Bundle 6",
      "My sewing", "Order 1", "Order 2", "Orders", "Your account",
    ]
    expect titles_reached(boss.open_tab("/")) == [
      "34B in R-1", "Board", "Bundle 1", "Bundle 2", "Bundle 3", "Bundle 4", "Bundle 5", "Bundle 6",
      "Bundles", "Dye lots", "Enter an order", "Enter bundles", "My sewing", "Order 1", "Order 2",
      "Orders", "People", "Release 1", "Releases", "Your account",
    ]
  })
}

// Follows every link from the board onward. The error page has no title of its own, so it would
// show up here under the app's name.
fn titles_reached(tab: BrowserTab) -> List<Text> {
  var seen = Set<Text>(), to_visit: List<Text> = ["/"], titles = Set<Text>()
  while to_visit.pop() is some(address) {
    if seen.has(address) { continue }
    seen.add(address)
    tab.visit(address)
    titles.add(tab.title())
    expect tab.texts(css("a:not([href])")).is_empty()
    to_visit.append(addresses_in(tab, "body"))
  }

  titles.into_list().sorted()
}

// A tab only gives the attribute of a single element, so this narrows the selector until it has
// one.
fn addresses_in(tab: BrowserTab, element: Str) -> List<Text> {
  links = css("{element}[href], {element} a")
  count = tab.count(links)
  if count == 1 { return [tab.attribute(links, "href") else ""] }
  var addresses = List<Text>(), child = 0
  while addresses.size < count {
    child += 1
    addresses.append(addresses_in(tab, "{element} > :nth-child({child})"))
  }

  addresses
}
