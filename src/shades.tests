// Which shades match.
import test_tabs { css }
import server/scenarios
import ./floor { open_floor, order, reads, stock }
import ./lots { Shade }
import ./main { play }

test "an order in capitals has the sets of its shade, and a release fills it"
    with scenarios, test_tabs {
  pairs: List<(Shade, Shade)> = [("Kırmızı", "KIRMIZI"), ("Siyah", "SİYAH"), ("Pink", "PINK")]
  (of_lot, of_order) = pairs[each(0..3)]
  play(() => {
    boss = open_floor()
    boss.send(Server.lots.add("K-1", of_lot, "#c9748a"))
    stock(boss, 5, "K-1")
    expect reads(boss, order(boss, [("34B", 5)], shade: of_order)) == "0 / 5 / 0 / 0 / 0"
    tab = boss.open_tab("/releases")
    tab.click("Release 34B in K-1")
    expect tab.value("Release for") == "1" and tab.value("Sets to release") == "5"
    tab.click(css("dialog .primary"))
    tab.visit("/orders/1")
    expect tab.texts(css("hgroup > *"))
      == ["Order 1 Filled", "Iris · {of_order} · due Mar 10, 2027"]
    expect tab.texts(css(".lot-name")) == ["K-1 {of_lot}"]
  })
}

test "an order doesn't have the sets of a shade with another accent" with scenarios {
  play(() => {
    boss = open_floor()
    boss.send(Server.lots.add("K-1", "Rosé", "#c9748a"))
    stock(boss, 5, "K-1")
    expect reads(boss, order(boss, [("34B", 5)], shade: "Rose")) == "0 / 0 / 0 / 0 / 5"
  })
}
