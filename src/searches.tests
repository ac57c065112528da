// The searches of the bundles, the queue, the releases and the filled orders.
import test_tabs { BrowserTab, css }
import unicode
import server/scenarios { TestClient, wait }
import ../share/sets { Part }
import ./account_helpers { joined }
import ./bundles { Cutting }
import ./floor_helpers {
  cancelling, claiming, cut, open_floor, open_shades, order, releasing, sew, stock,
}
import ./lots
import ./main { play }
import ./releases

with scenarios, test_tabs

// The first cell of each row that's found, on the first page.
fn found(tab: BrowserTab, search: Str, list: Str = "main") -> List<Text> {
  tab.type("Search", search)
  wait(1s)
  first_cells(tab, list)
}

fn first_cells(tab: BrowserTab, list: Str = "main") -> List<Text> {
  tab.texts(css("{list} tbody td:first-child :is(b, .row-link)"))
}

test "a bundle is found by its number, its shade or its stage" {
  play(() => {
    (boss, ann) = (open_floor(), joined("ann"))
    boss.send(Server.lots.add("R-2041", "Navy", "#1f2a55"))
    cutting = Cutting { lot: "R-2041", size: "34B", bands: 10, copies: 50 }
    for _ in 0..3 { _ = boss.send(Server.bundles.enter(cutting)) }
    _ = cut(boss, 10, :band)

    tab = boss.open_tab("/bundles")
    expect found(tab, "Bundle 41") == ["41"] and found(tab, "Rose") == ["151"]
    for search in ["navy waiting", "41"] {
      expect found(tab, search)[0] == "150" and tab.is_visible("1–25 of 150")
    }

    queue = ann.open_tab("/sewing")
    expect found(queue, "bundle 41") == ["41"] and found(queue, "bundle 0141") == ["141"]
    expect found(queue, "bundle 152").is_empty() and queue.is_visible("No results")
    expect found(queue, "41")[0] == "2" and queue.is_visible("1–25 of 149")
  })
}

test "an order or a release is found by its number, and a release by its order, shade or stock" {
  play(() => {
    boss = open_floor()
    stock(boss, 13)
    for _ in 0..12 { _ = order(boss, [("34B", 1)]) }
    for number in reverse 1..=12 { _ = boss.send(releasing(1, number)) }
    _ = boss.send(releasing(1, none))

    past = boss.open_tab("/orders")
    expect found(past, "Order 1") == ["Order 1"] and found(past, "7") == ["Order 7"]
    expect found(past, "Mar 10").size == 12 and found(past, "Mar 13").is_empty()
    tab = boss.open_tab("/releases")
    expect found(tab, "Release 1") == ["Release 1"] and found(tab, "ORDER 1") == ["Release 12"]
    expect found(tab, "Stock") == ["Release 13"] and found(tab, "Rose").size == 13
  })
}

test "a lone short number finds a past order by its number, and other words by its date too" {
  play(() => {
    boss = open_floor()
    stock(boss, 5)
    _ = boss.send(releasing(2, order(boss, [("34B", 2)], day: 10)))
    _ = boss.send(releasing(3, order(boss, [("34B", 4), ("36C", 6)], day: 21)))
    boss.send(cancelling(boss, 2))

    tab = boss.open_tab("/orders")
    expect found(tab, each("21", "Order 21")).is_empty()
    expect found(tab, "2027") == ["Order 2", "Order 1"]
    expect found(tab, "2") == ["Order 2"] and found(tab, "March 21") == ["Order 2"]
    expect tab.texts(css(".past-orders td"))
      == ["Order 2 Cancelled", "Iris", "Rose", "Mar 21, 2027", "10", "3"]
    tab.click("Order 2")
    expect tab.texts(css("td")) == ["34B", "4", "3", "36C", "6", "0"]
  })
}

test "the queue is searched for an order's bundles, however its number is typed" {
  play(() => {
    boss = open_floor()
    for _ in 0..2 {
      _ = (cut(boss, 10, :cup), cut(boss, 5, :band), cut(boss, 10, :strap))
    }

    _ = (cut(boss, 5, :band, size: "36C"), order(boss, [("34B", 10)]))

    tab = joined("ann").open_tab("/sewing")
    expect tab.texts(css(".recommended .bundle-number")) == ["Bundle 1"]
    expect found(tab, "Order 01") == ["2", "3", "4", "5", "6"] and tab.value("Search") == "Order 01"
    expect found(tab, "Order 1 bands") == ["2", "5"]
    expect found(tab, "Bundle 1").is_empty() and found(tab, "Release 1").is_empty()
    expect found(tab, "") == ["2", "3", "4", "5", "6", "7"]
  })
}

test "a list's search and page are in its address" {
  (path, search, noun) = each(
    ("/bundles", "bands", ""),
    ("/releases", "rose", "Release "),
    ("/orders", "rose", "Order "),
  )
  play(() => {
    boss = open_floor()
    for _ in 0..30 { _ = cut(boss, 10, :band) }
    _ = cut(boss, 10, :cup)
    if path != "/bundles" {
      stock(boss, 30)
      for _ in 0..30 { _ = boss.send(releasing(1, order(boss, [("34B", 1)]))) }
    }

    tab = boss.open_tab(path)
    expect found(tab, search).size == 25
    tab.click("Next page")
    expect tab.address() == "{path}?search={search}&page=2"
    other = boss.open_tab(tab.address())
    expect other.value("Search") == search and other.is_visible("26–30 of 30")
    expect first_cells(other) == [5, 4, 3, 2, 1].map(it => "{noun}{it}")
  })
}

// ## Whatever is on the screen

// Each list has 12 rows or more, of every kind that it can show, and they fit on one page.
fn varied_floor() -> TestClient {
  ((admin, sue), maria) = (open_shades(), joined("maria"))
  admin.send(Server.lots.add("K-1", "Koyu kırmızı", "#8a1c2c"))
  stock(sue, 20)
  stock(admin, 5, "K-1")
  sew(maria, cut(sue, 4, :cup, size: "36C"), 3)
  maria.send(claiming(cut(sue, 1, :band, lot: "N-1")))
  for day in 1..=11 { _ = sue.send(releasing(1, order(sue, [("34B", 1)], day))) }
  _ = admin.send(releasing(2, order(sue, [("34B", 3)], shade: "KOYU KIRMIZI"), "K-1"))
  sue.send(cancelling(sue, 12))
  sue.send(Server.releases.take_back(sue.send(releasing(1, none))))
  _ = (order(sue, [("36C", 2)], day: 1), order(sue, [("36C", 9)], day: 20))
  for i in 0..14 {
    _ = cut(sue, 1 + i, Part.all[i % 3], size: "36C", lot: if i < 9 { "R-1" } else { "K-1" })
  }

  wait(24h)  // Order 13 is now late.
  sue
}

const counts_times_and_buttons: List<Text> = [
  "Sets", "Good", "Wanted", "Released", "Sets it adds", "Sets it leads to", "When", "Correct",
  "Claim",
]

// The words of one row, as a phone shows them, apart from its counts, times and buttons.
fn words_in(tab: BrowserTab, list: Str, row: Int) -> List<Text> {
  cells = "{list} tbody tr:nth-child({row + 1}) td"
  (headings, times) = (tab.texts(css("{list} th")), tab.texts(css("{cells} time")))
  var words = List<Text>()
  for i, cell in tab.texts(css(cells)) {
    if counts_times_and_buttons.has(headings[i]) { continue }
    if headings[i] == "Bundle" { words.push("Bundle") }
    text = if times.first() is some(time) { cell.replace(time, "") } else { copy cell }
    for j, word in text.words().list() {
      if headings[i] != "Pieces" or j > 0 { words.push(word) }
    }
  }

  words
}

test "each search finds a row by any of its words, and just the rows that name a given number" {
  set_time_limit(5m)
  (address, list) = each(
    ("/bundles", "main"),
    ("/sewing", "main"),
    ("/releases", "main"),
    ("/orders", ".past-orders"),
  )
  play(() => {
    tab = varied_floor().open_tab(address)
    names = found(tab, "", list)
    rows = List.filled_by(names.size, i => words_in(tab, list, i))
    expect rows.size >= 12 and rows.any(it => it.has("Late")) == (address == "/sewing")

    for word in Set.of(rows.flat_map(it => it)) {
      results = found(tab, word, list)
      for i, words in rows {
        if words.has(word) { expect results.has(names[i]) }
      }
    }

    for i, words in rows {
      expect found(tab, unicode.upper(words.join(" ")), list).has(names[i])
    }

    for noun in ["Bundle", "Release", "Order"] {
      for number in [1, 2, 4, 10, 12, 13, 14, 21, 34] {
        naming = names.filter(name => {
          words = rows[names.find(name) else panic("it's listed")]
          " {words.join(" ").replace(",", "")} ".contains(" {noun} {number} ")
        })

        expect found(tab, " {noun.upper_ascii()}  {number}", list) == naming
      }
    }
  })
}
