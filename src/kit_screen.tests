import test_tabs { css }
import server/scenarios { TestClient }
import ../share/sets { Part }
import ./account_helpers { joined }
import ./floor_helpers { claiming, cut, open_floor, sew }
import ./main { play }
import ./releases

with scenarios, test_tabs

// Ann has finished bundles 1 to 3, and a set has been released. Bo has 4, and 5 is waiting.
fn half_sewn(ann: TestClient, bo: TestClient) -> TestClient {
  boss = open_floor()
  sew(ann, cut(boss, 20, :cup), 17)
  sew(ann, cut(boss, 10, :band), 10)
  sew(ann, cut(boss, 6, :strap), 6)
  _ = boss.send(Server.releases.release("R-1", "34B", 1))
  bo.send(claiming(cut(boss, 6, :strap)))
  _ = (cut(boss, 4, :strap), cut(boss, 99, :cup, lot: "R-2"), cut(boss, 99, :cup, size: "34C"))
  boss
}

test "a size's screen shows its sets and bundles, and leads to the recut that it needs" {
  play(() => {
    tab = half_sewn(joined("ann"), joined("bo")).open_tab("/")
    tab.click("34B in R-1")
    expect tab.texts(css(".stats dd")) == ["2", "3", "7"]
    expect tab.texts(css(".on-shelf")) == ["15 on the shelf", "9 on the shelf", "4 on the shelf"]
    expect tab.texts(css(".parts small")) == [
      "17 good of 20, 2 released",
      "10 good of 10, 1 released",
      "6 good of 6, 2 released",
      "6 with bo",
      "4 waiting",
    ]
    expect tab.is_visible("Short of 3 cups, 4 straps.")
    expect tab.has_text(css(".shortage"), "make 2 more sets")

    tab.click("Enter the recut")
    tab.click(css("form button"))
    tab.visit("/sets/R-1/34B")
    expect tab.texts(css(".stats dd")) == ["2", "3", "9"] and tab.count(css(".shortage")) == 0
  })
}

test "each person is offered just what they may do" {
  play(() => {
    (ann, bo) = (joined("ann"), joined("bo"))
    boss = half_sewn(ann, bo)
    offered = [ann, bo, boss].map(person => {
      person.open_tab("/sets/R-1/34B").texts(css("main :is(li button, a.button)")).join(", ")
    })

    expect offered == [
      "Recount, Recount, Recount, Claim",
      "Put back, Claim",
      "Enter the recut, Recount, Recount, Recount, Put back, Remove, Claim",
    ]
  })
}

test "a supervisor frees a sewer's bundle, and removes it" {
  play(() => {
    tab = half_sewn(joined("ann"), joined("bo")).open_tab("/sets/R-1/34B")
    for target in ["Put back bundle 4", "Put it back", "Remove bundle 4", "Remove it"] {
      tab.click(target)
    }

    expect tab.texts(css(".stats dd")) == ["2", "0", "4"]
  })
}

test "a size or a lot that doesn't exist is explained" {
  play(() => {
    tab = open_floor().open_tab(each("/sets/R-9/34B", "/sets/R-1/big"))
    expect tab.is_visible("There's no such size or dye lot.")
  })
}

test "a recut that's too large for one bundle isn't entered without that part" {
  play(() => {
    boss = open_floor()
    _ = (cut(boss, 6000, :band), cut(boss, 4000, :cup))
    tab = boss.open_tab("/sets/R-1/34B")
    expect tab.is_visible("Short of 8,000 cups, 12,000 straps.")
    tab.click("Enter the recut")
    tab.click(css("form button"))
    expect tab.is_visible("Enter a count from 1 to 9,999.") and tab.count(css(".ticket")) == 0

    tab.type("Cups in a bundle", "4000")
    tab.type("Straps in a bundle", "6000")
    tab.type("Bundles of each", "2")
    tab.click(css("form button"))
    tab.visit("/sets/R-1/34B")
    expect tab.texts(css(".stats dd")) == ["0", "0", "6,000"]
  })
}

// With only bands cut, a size is short of two cups and two straps for each. With only one of the
// others, it's short of as many of the third, and of half as many bands.
test "the recut's form begins with just what the size is short of, however much that is" {
  (part, count) = (each(Part.cup, Part.band, Part.strap), each(2, 5000, 9998))
  play(() => {
    boss = open_floor()
    for _ in 0..3 { _ = cut(boss, count, part) }
    sets = if part == :band { 3 * count } else { 3 * count / 2 }
    tab = boss.open_tab("/sets/R-1/34B")
    tab.click("Enter the recut")
    for (other, needed) in [(Part.cup, 2 * sets), (Part.band, sets), (Part.strap, 2 * sets)] {
      expect tab.value("{other.title} in a bundle") == if other == part { "" } else { "{needed}" }
    }
  })
}
