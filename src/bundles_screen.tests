import test_tabs { css }
import server/scenarios { wait }
import ./account_helpers { joined }
import ./floor_helpers { claiming, cut, open_floor, sew, stock }
import ./main { play }
import ./releases

with scenarios, test_tabs

test "the list has each bundle's counts, and is searched by sewer or filtered by stage" {
  play(() => {
    (boss, maria) = (open_floor(), joined("maria"))
    tab = boss.open_tab("/bundles")
    expect tab.is_visible("No bundles have been entered yet.")
    sew(maria, cut(boss, 20, :cup), 18)
    stock(boss, 3)
    _ = boss.send(Server.releases.release("R-1", "34B", 2))
    maria.send(claiming(cut(boss, 7, :band, size: "36C", lot: "R-2")))
    _ = cut(boss, 5, :strap)

    tab.reload()
    expect tab.texts(css("tbody td:first-child b")) == ["6", "5", "4", "3", "2", "1"]
    tab.type("Search", "Maria")
    wait(1s)
    expect tab.texts(css("tbody td:not(:first-child, :has(time))")) == [
      "7 bands", "36C", "R-2 Rose", "maria", "", "", "Put back",
      "20 cups", "34B", "R-1 Rose", "maria", "18", "4", "Recount",
    ]
    expect tab.texts(css("tbody .badge")) == ["Being sewn", "Finished"]

    tab.visit("/bundles?filter=stage:waiting")
    expect tab.texts(css("tbody td:first-child b")) == ["6"]
  })
}

test "a recount below what has been released is explained" {
  play(() => {
    boss = open_floor()
    stock(boss, 3)
    _ = boss.send(Server.releases.release("R-1", "34B", 2))
    tab = boss.open_tab("/bundles")
    tab.click("Recount bundle 1")
    tab.type("Good pieces in all", "3")
    tab.click("Save count")
    expect tab.is_visible("Assembly already has 4 cups from this bundle.")
  })
}

test "a pick list leads to a bundle's ticket, whose sewer another sewer isn't shown" {
  play(() => {
    (boss, maria) = (open_floor(), joined("maria"))
    sew(maria, cut(boss, 20, :cup), 18)
    stock(boss, 3)
    _ = boss.send(Server.releases.release("R-1", "34B", 2))
    tab = boss.open_tab("/releases/1")
    tab.click("bundle 1")
    expect tab.is_visible("20 cups · 34B")
    expect tab.texts(css(".progress")) == ["18 good of 20, 4 released, sewn by maria"]
    expect joined("bo").open_tab("/bundles/1").texts(css(".progress"))
      == ["18 good of 20, 4 released"]
  })
}
