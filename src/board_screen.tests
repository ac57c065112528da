import test_tabs { css }
import server/scenarios { TestClient, becomes_true }
import ./account_helpers { joined }
import ./floor_helpers { claiming, cut, open_floor, sew, ticket_of }
import ./main { play }
import ./releases

with scenarios, test_tabs

// In R-1, 34B has 15 cups, 8 bands and 6 straps left after a release, with 10 more straps being
// sewn and 4 waiting. In R-2, 34B has 6 cups and 6 straps, and its 5 bands are waiting.
fn busy_floor(ann: TestClient) -> TestClient {
  boss = open_floor()
  sew(ann, cut(boss, 20, :cup), 19)
  sew(ann, cut(boss, 10, :band), 10)
  sew(ann, cut(boss, 10, :strap), 10)
  _ = boss.send(Server.releases.release("R-1", "34B", 2))
  ann.send(claiming(cut(boss, 10, :strap)))
  _ = cut(boss, 4, :strap)
  sew(ann, cut(boss, 6, :cup, lot: "R-2"), 6)
  sew(ann, cut(boss, 6, :strap, lot: "R-2"), 6)
  _ = cut(boss, 5, :band, lot: "R-2")
  boss
}

test "an empty board says so" {
  play(() => {
    tab = joined("ann").open_tab("/")
    expect tab.texts(css(".stats dd")) == ["0", "0", "0", "0"]
    expect tab.has_text(css(".empty"), "no bundles") and not tab.is_visible("Sew next")
  })
}

test "the board's figures, bars and drawings match the floor" {
  play(() => {
    ann = joined("ann")
    _ = busy_floor(ann)
    tab = ann.open_tab("/")
    expect tab.texts(css(".stats dd")) == ["3", "4", "1", "2"]
    expect tab.texts(css(".kit .ready")) == ["3 ready", "0 ready"]
    expect tab.texts(css(".kit .number")) == ["15", "8", "6", "6", "0", "6"]
    expect tab.texts(css(".kit footer span"))
      == ["4 on the way", "Short of 5 cups, 2 bands", "Short of 4 cups, 4 straps"]
    expect tab.has_text(css(".machines"), "ann: 10 straps · 34B")

    straps = `[aria-label="Straps: 6 finished, 10 being sewn, 4 waiting"]`
    bands = `[aria-label="Bands: 8 finished, 0 being sewn, 0 waiting"]`
    for (segment, width) in [
      ("{straps} .fill-finished", "30%"),
      ("{straps} .fill-sewing", "50%"),
      ("{straps} .fill-waiting", "20%"),
      ("{bands} .fill-finished", "80%"),
    ] {
      expect (tab.attribute(css(segment), "style") else "").contains(width)
    }

    expect tab.attribute(css(".kit path:not(.filled)"), "data-part") == "band"
  })
}

test "a sewer claims the recommended bundle, and another's board moves on to the next" {
  play(() => {
    ann = joined("ann")
    boss = busy_floor(ann)
    (tab, other) = (joined("bo").open_tab("/"), ann.open_tab("/"))
    expect tab.texts(css(".recommended :is(.bundle-number, h3, .lot-name, strong)"))
      == ["Bundle 8", "5 bands · 34B", "R-2 Rose", "Adds 3 sets"]
    expect tab.attribute(css(".recommended path.filled"), "data-part") == "band"
    tab.click("Claim this bundle")
    expect ticket_of(boss, 8).sewer == "bo"
    expect becomes_true(15s, () => other.is_visible("Bundle 5"))
    expect other.is_visible("Adds no sets yet")

    // The first press is stopped, since Ann may have been looking at bundle 8.
    other.click("Claim this bundle")
    expect other.has_text(css("body"), "recommendation has changed")
      and ticket_of(boss, 5).sewer is none
    other.click("Claim this bundle")
    expect ticket_of(boss, 5).sewer == "ann"
  })
}

test "a sewer whose claim is overtaken is told who has the bundle" {
  play(() => {
    _ = cut(open_floor(), 10, :cup)
    (ann, bo) = (joined("ann").open_tab("/"), joined("bo").open_tab("/"))
    bo.set_network(:late_request(2s))
    bo.click("Claim this bundle")
    ann.click("Claim this bundle")
    expect becomes_true(5s, () => bo.is_visible("ann already claimed bundle 1."))
  })
}

test "a part is only drawn filled once there's enough of it finished for a set" {
  play(() => {
    boss = open_floor()
    sew(boss, cut(boss, 10, :cup), 1)
    sew(boss, cut(boss, 10, :band), 1)
    boss.send(claiming(cut(boss, 10, :strap)))
    expect boss.open_tab("/").attribute(css(".kit path.filled"), "data-part") == "band"
  })
}

test "a lone cup isn't said to lack parts that are on the shelf" {
  play(() => {
    boss = open_floor()
    sew(boss, cut(boss, 10, :band), 10)
    sew(boss, cut(boss, 20, :strap), 20)
    _ = (cut(boss, 1, :cup), cut(boss, 1, :cup))
    tab = boss.open_tab("/")
    expect tab.texts(css(".worth > *")) == [
      "Adds no sets yet",
      "It would complete none, even if the other parts' waiting bundles were sewn.",
    ]
  })
}
