import test_tabs { BrowserTab, css }
import server/scenarios { becomes_true }
import ./floor_helpers { cancelling, open_shades, order, reads, ready, releasing, stock }
import ./main { play }

with scenarios, test_tabs

// The warnings that the form gives for that many sets.
fn warnings_for(tab: BrowserTab, sets: Int) -> List<Text> {
  tab.type("Sets to release", "{sets}")
  tab.texts(css("dialog .warning"))
}

test "the form begins with the first order that needs these sets, and as many as it can take" {
  play(() => {
    (admin, sue) = open_shades()
    for lot in ["R-1", "R-2", "N-1"] { stock(sue, 6, lot) }
    _ = (order(sue, [("34B", 1)], day: 20), order(sue, [("34B", 10), ("36C", 1)], day: 10))
    _ = (order(sue, [("36C", 5)], day: 2), order(sue, [("34B", 5)], day: 2, shade: "Ivory"))
    tab = sue.open_tab("/releases")
    tab.click("Release 34B in N-1")
    expect tab.texts(css("dialog option")) == ["Stock"] and tab.value("Sets to release") == "6"
    tab.click("Cancel")
    tab.click("Release 34B in R-1")
    expect tab.texts(css("dialog option")) == [
      "Order 2 · needs 10 by Mar 10, 2027 · Iris",
      "Order 1 · needs 1 by Mar 20, 2027 · Iris",
      "Stock",
    ]
    expect tab.value("Release for") == "2" and tab.value("Sets to release") == "6"
    expect tab.is_focused("Sets to release")
    tab.click(css("dialog .primary"))
    expect tab.texts(css(".destination")) == ["For order 2, Iris"]

    other = admin.open_tab("/sets/R-2/34B")
    other.click("Release sets")
    expect other.value("Release for") == "2" and other.value("Sets to release") == "4"
    other.click(css("dialog .primary"))
    expect other.texts(css(".slip h2, .destination")) == ["4 sets of 34B", "For order 2, Iris"]

    // Order 2 is still open, but only for its other size.
    other.click("Releases")
    expect other.texts(css("tbody td:nth-child(5)")) == ["Order 2", "Order 2"]
    other.click("Release 34B in R-2")
    expect other.value("Release for") == "1" and other.value("Sets to release") == "1"
  })
}

test "a form that's opened again begins with an order that has been entered since" {
  play(() => {
    (admin, sue) = open_shades()
    stock(sue, 6)
    tab = sue.open_tab("/releases")
    tab.click("Release 34B in R-1")
    tab.click("Cancel")
    _ = order(admin, [("34B", 4)])
    tab.click("Release 34B in R-1")
    expect tab.value("Release for") == "1" and tab.value("Sets to release") == "4"
  })
}

test "the form warns of a release for stock that leaves an order short, and allows it" {
  play(() => {
    (_, sue) = open_shades()
    stock(sue, 12)
    number = order(sue, [("34B", 10)], shade: " ROSE ")
    tab = sue.open_tab("/releases")
    releases: List<(Text, Int, List<Text>)> = [
      ("Stock", 2, []),
      ("Stock", 3, ["This would leave order 1 with 7 ready sets instead of 10."]),
      ("1", 2, []),
    ]
    for (choice, sets, warnings) in releases {
      tab.click("Release 34B in R-1")
      tab.type("Release for", choice)
      expect warnings_for(tab, sets) == warnings
      tab.click(css("dialog .primary"))
      expect tab.is_visible("For stock") == (choice == "Stock")
      tab.click("Releases")
    }

    expect reads(sue, number) == "2 / 5 / 0 / 0 / 3"
  })
}

test "the warning counts the shade's other lots, and names each order that would lose sets" {
  play(() => {
    (_, sue) = open_shades()
    for (lot, sets) in [("R-1", 6), ("R-2", 2), ("N-1", 9)] { stock(sue, sets, lot) }
    for sets in [3, 4, 9] { _ = order(sue, [("34B", sets)]) }
    tab = sue.open_tab("/sets/R-1/34B")
    tab.click("Release sets")
    expect warnings_for(tab, 3).is_empty()
    tab.type("Release for", "3")
    expect warnings_for(tab, 1).is_empty() and warnings_for(tab, 7).is_empty()
    expect warnings_for(tab, 6) == [
      "This would leave order 1 with 2 ready sets instead of 3 and order 2 with 0 ready sets instead of 4.",
    ]
  })
}

test "if the chosen order stops needing the sets, they aren't released for anything else" {
  play(() => {
    (admin, sue) = open_shades()
    stock(sue, 10)
    _ = (order(sue, [("34B", 4)]), order(sue, [("34B", 5)]))
    tab = sue.open_tab("/sets/R-1/34B")
    tab.click("Release sets")
    is_cancelled = each(true, false)
    if is_cancelled { admin.send(cancelling(admin, 1)) } else { _ = admin.send(releasing(4, 1)) }
    expect becomes_true(15s, () => tab.texts(css("option")).has("Order 1 · no longer needs these"))
    expect tab.value("Release for") == "1"
    tab.click(css("dialog .primary"))
    expect tab.has_text(
      css("dialog"),
      if is_cancelled { "has been cancelled" } else { "needs no more" },
    )
    expect ready(sue) == if is_cancelled { 10 } else { 6 }
  })
}
