import test_tabs { css }
import server/scenarios { becomes_true, wait }
import ../share/sets { Part }
import ../share/stages { Stage }
import ./account_helpers { joined }
import ./floor_helpers {
  cancelling, claiming, cut, eight_bundles, open_floor, open_shades, order, sew, ticket_of,
}
import ./main { play }

with scenarios, test_tabs

test "a sewer claims a bundle, is told of a bad count, finishes it and corrects the count" {
  play(() => {
    boss = open_floor()
    number = cut(boss, 48, :cup)
    tab = joined("ann").open_tab("/")
    tab.click("Claim this bundle")
    expect tab.address() == "/sewing" and tab.is_visible("No bundles are waiting.")

    for (typed, message) in [
      ("49", "This bundle only has 48 cups."),
      ("10000", "This bundle only has 48 cups."),
      ("-1", "Enter how many pieces are good, from 0 up."),
    ] {
      tab.type("Good cups, out of 48", typed)
      tab.click("Finish bundle 1")
      expect tab.is_visible(message)
    }

    tab.type("Good cups, out of 48", "4")
    tab.click("Finish bundle 1")
    expect tab.is_visible("Bundle 1 is finished, with 4 good of 48.")
    tab.click("Recount bundle 1")
    tab.type("Good pieces in all", "46")
    tab.click("Save count")
    expect tab.texts(css(".finished p")) == ["46 good of 48 cups · 34B"]
    expect ticket_of(boss, number).good == 46
  })
}

test "the queue is best first, and a sewer of one part is recommended that part" {
  play(() => {
    (boss, ann) = (open_floor(), joined("ann"))
    sew(boss, cut(boss, 20, :cup), 20)
    sew(boss, cut(boss, 14, :strap), 14)
    _ = (cut(boss, 20, :strap), cut(boss, 3, :band), cut(boss, 9, :band))
    tab = ann.open_tab("/sewing")
    expect tab.texts(css(".recommended :is(.bundle-number, strong)")) == ["Bundle 5", "Adds 7 sets"]
    expect tab.texts(css("tbody td")) == [
      "4", "3 bands", "34B", "R-1 Rose", "3", "3", "Claim",
      "3", "20 straps", "34B", "R-1 Rose", "0", "3", "Claim",
    ]
    expect not tab.is_visible("You finished")

    tab.click("Straps")
    expect tab.texts(css(".recommended :is(.bundle-number, strong)"))
      == ["Bundle 3", "Leads to 3 sets"]
    tab.click("Claim this bundle")
    expect ticket_of(boss, 3).sewer == "ann"
    tab.click("Any part")
    tab.click("Claim bundle 4")
    expect ticket_of(boss, 4).sewer == "ann"
  })
}

test "the recommendation and the queue name the order served, also within a chosen part" {
  play(() => {
    ((_, sue), ann) = (open_shades(), joined("ann"))
    eight_bundles(sue, ann)
    tab = ann.open_tab("/sewing")
    without_orders = tab.texts(css(".recommended, th, td"))
    for (size, day) in [("38D", 5), ("34B", 10), ("34B", 20)] { _ = order(sue, [(size, 10)], day) }
    named = css(".recommended :is(.bundle-number, .serves)")
    expect ann.open_tab("/").texts(named) == ["Bundle 3", "For order 2, due Mar 10, 2027"]
    tab.reload()
    expect tab.texts(named) == ["Bundle 3", "For order 2, due Mar 10, 2027"]
    expect tab.texts(css("td:first-child")) == ["4", "2", "5", "6", "7", "8"]
    expect tab.texts(css("td:nth-child(5)"))
      == ["Order 2, due Mar 10, 2027", "Order 3, due Mar 20, 2027", "", "", "", ""]
    tab.click("Cups")
    expect tab.texts(named) == ["Bundle 2", "For order 3, due Mar 20, 2027"]

    tab.click("Any part")
    for number in 1..=3 { sue.send(cancelling(sue, number)) }
    expect becomes_true(15s, () => tab.texts(css(".recommended, th, td")) == without_orders)
  })
}

test "a sewer sees only their own bundles, and can put one back" {
  play(() => {
    (boss, ann) = (open_floor(), joined("ann"))
    boss.send(claiming(cut(boss, 10, :cup)))
    ann.send(claiming(cut(boss, 10, :band)))
    tab = ann.open_tab("/sewing")
    expect tab.texts(css(".bundle-number")) == ["Bundle 2"]
    tab.click("Put back bundle 2")
    tab.click("Put it back")
    expect tab.is_visible("You have no bundle. Claim one below.")
    expect tab.texts(css(".recommended .bundle-number")) == ["Bundle 2"]
  })
}

test "a bundle is finished without a complaint, whatever the network does" {
  play(() => {
    (boss, ann) = (open_floor(), joined("ann"))
    ann.send(claiming(cut(boss, 10, :band)))
    tab = ann.open_tab("/sewing")
    tab.type("Good bands, out of 10", "9")
    tab.set_network(each(:lost_request(1), :lost_reply(1), :repeat(5s)))
    tab.click("Finish bundle 1")
    wait(45s)
    expect tab.texts(css(".finished p")) == ["9 good of 10 bands · 34B"]
    expect not tab.has_text(css("body"), "already finished")
  })
}

test "a sewer's latest eight finished bundles are listed, newest first" {
  play(() => {
    (boss, ann) = (open_floor(), joined("ann"))
    for number in List.filled_by(10, _ => cut(boss, 10, :band)).reversed() {
      sew(ann, number, 10)
      wait(1m)
    }

    listed = ann.open_tab("/sewing").texts(css(".finished small")).map(it => Text(it.cut(',').0))
    expect listed == [1, 2, 3, 4, 5, 6, 7, 8].map(number => "Bundle {number}")
  })
}

// What the recommendation may say. A waiting bundle makes a set only if it has enough pieces for
// one, and both of the other parts have been cut.
table reason(is_enough: Bool, first: Stage?, second: Stage?) -> Str {
  false | _              | _              => makes_no_set
  true  | none           | _              => makes_no_set
  true  | _              | none           => makes_no_set
  true  | some(:waiting) | _              => "Its matching parts are still waiting too."
  true  | _              | some(:waiting) => "Its matching parts are still waiting too."
  true  | _              | _              => "Its matching parts are finished or being sewn."
}

const makes_no_set = "It would complete none, even if the other parts' waiting bundles were sewn."

test "the reason under a recommendation is true, wherever the other two parts are" {
  places: List<Stage?> = [none, :waiting, :sewing, :finished]
  (cups, bands, straps) = (each(1, 2), places[each(0..4)], places[each(0..4)])
  play(() => {
    boss = open_floor()
    _ = cut(boss, cups, :cup)
    for (part, place) in [(Part.band, bands), (Part.strap, straps)] {
      stage = place else continue
      number = cut(boss, 10, part)
      if stage == :sewing { boss.send(claiming(number)) }
      if stage == :finished { sew(boss, number, 10) }
    }

    tab = boss.open_tab("/sewing")
    tab.click("Cups")
    expect tab.texts(css(".worth small")) == [reason(cups == 2, bands, straps)]
  })
}
