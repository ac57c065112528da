import test_tabs { css }
import server/scenarios { becomes_true, kill, start, wait }
import ../share/sets { Part }
import ./account_helpers { invited, joined }
import ./bundles { Cutting }
import ./floor_helpers { cut, open_floor, sew, stock, ticket_of }
import ./main { play }
import ./releases

with scenarios, test_tabs

test "a supervisor releases some sets, reads the pick list, and takes them back" {
  play(() => {
    boss = open_floor()
    stock(boss, 3)
    stock(boss, 4)
    sew(boss, cut(boss, 9, :cup, size: "36C"), 9)
    tab = boss.open_tab("/releases")
    expect tab.texts(css(".ready-sets a")) == ["7 sets of 34B"]
    tab.click("Release 34B in R-1")
    expect tab.value("Sets to release") == "7"
    tab.type("Sets to release", "0")
    tab.click(css("dialog .primary"))
    expect tab.is_visible("Enter how many sets to release, from 1 up.")
    tab.type("Sets to release", "4")
    expect tab.is_visible("7 ready. This takes 8 cups, 4 bands, 8 straps.")
    tab.click(css("dialog .primary"))

    expect tab.is_visible("4 sets of 34B")
    expect tab.texts(css(".slip li")) == [
      "6 cups from bundle 1", "2 cups from bundle 4", "3 bands from bundle 2",
      "1 band from bundle 5", "6 straps from bundle 3", "2 straps from bundle 6",
    ]
    tab.click("Take back")
    tab.click("Take it back")
    expect tab.has_text(css(".alert"), "Admin took this back") and not tab.is_visible("Take back")
    tab.click("Releases")
    expect tab.texts(css(".ready-sets a")) == ["7 sets of 34B"]
    expect tab.texts(css("tbody td"))[..6]
      == ["Release 1 Taken back", "4", "34B", "R-1 Rose", "Stock", "Admin"]
  })
}

test "of two supervisors who release the same sets, the second is told what's left" {
  play(() => {
    boss = open_floor()
    stock(boss, 10)
    (first, second) =
      (boss.open_tab("/releases"), invited("sue", :supervisor).0.open_tab("/releases"))
    for tab in [first, second] { tab.click("Release 34B in R-1") }
    first.click(css("dialog .primary"))
    expect becomes_true(15s, () => second.has_text(css("dialog"), "0 ready."))
    second.click(css("dialog .primary"))
    expect second.is_visible("No sets are ready now, so nothing was released.")
    expect ticket_of(boss, 2).released == 10
  })
}

test "sets that are finished while the dialog is open aren't released unseen" {
  play(() => {
    boss = open_floor()
    stock(boss, 3)
    tab = boss.open_tab("/sets/R-1/34B")
    tab.click("Release sets")
    stock(boss, 4)
    expect becomes_true(15s, () => tab.has_text(css("dialog"), "7 ready."))
    tab.click(css("dialog .primary"))
    expect tab.is_visible("3 sets of 34B")
  })
}

test "sets are released once, whatever the network does, and stay so after a restart" {
  play(() => {
    boss = open_floor()
    stock(boss, 10)
    tab = boss.open_tab("/sets/R-1/34B")
    tab.click("Release sets")
    tab.type("Sets to release", "4")
    tab.set_network(each(:lost_request(1), :lost_reply(1), :repeat(5s)))
    tab.click(css("dialog .primary"))
    wait(45s)
    expect tab.address() == "/releases/1"
    kill()
    start([])
    expect boss.open_tab("/").texts(css(".ready-count")) == ["6"]
  })
}

test "the history is newest first, in pages, and can be searched" {
  play(() => {
    boss = open_floor()
    stock(boss, 30)
    for _ in 0..27 { _ = boss.send(Server.releases.release("R-1", "34B", 1)) }
    tab = boss.open_tab("/releases?page=2")
    expect tab.texts(css(".row-link")) == ["Release 2", "Release 1"]
    tab.type("Search", "34b 26")
    wait(1s)
    expect tab.texts(css(".row-link")) == ["Release 26"]
  })
}

test "a sewer isn't offered a release" {
  play(() => {
    stock(open_floor(), 3)
    tab = joined("ann").open_tab("/sets/R-1/34B")
    expect tab.texts(css(".ready-count")) == ["3"]
    expect not tab.is_visible("Release sets") and not tab.is_visible("Releases")
  })
}

test "one size in two lots is released apart, and a second supervisor signs for taking it back" {
  play(() => {
    boss = open_floor()
    stock(boss, 3)
    for part in Part.all { sew(boss, cut(boss, 10, part, lot: "R-2"), 10) }
    tab = boss.open_tab("/releases")
    expect tab.texts(css(".ready-sets a")) == ["3 sets of 34B", "5 sets of 34B"]
    tab.click("Release 34B in R-2")
    tab.click(css("dialog .primary"))
    expect tab.texts(css(".slip :is(h2, .lot-name)")) == ["5 sets of 34B", "R-2 Rose"]

    invited("sue", :supervisor).0.send(Server.releases.take_back(1))
    tab.reload()
    expect tab.has_text(css("hgroup"), "By Admin")
      and tab.has_text(css(".alert"), "sue took this back")
  })
}

test "all of the sets that are shown as ready can be released, even over a million" {
  set_time_limit(2m)
  play(() => {
    boss = open_floor()
    cutting = Cutting { lot: "R-1", size: "34B", cups: 9999, bands: 4999, straps: 9999, copies: 41 }
    for _ in 0..5 {
      for ticket in boss.send(Server.bundles.enter(cutting)) {
        sew(boss, ticket.number, ticket.cut)
      }
    }

    tab = boss.open_tab("/releases")
    expect tab.texts(css(".ready-sets a")) == ["1,024,795 sets of 34B"]
    tab.click("Release 34B in R-1")
    tab.click(css("dialog .primary"))
    expect tab.texts(css(".slip h2")) == ["1,024,795 sets of 34B"]
  })
}
