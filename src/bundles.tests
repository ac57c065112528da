import extra/data_table { Query }
import server/scenarios { kill, start }
import ./floor_helpers { cut, open_floor }
import ./lots
import ./main { play }

with scenarios

test "each part that has a count makes its bundles, under one spelling of the size" {
  play(() => {
    cutting = Cutting { lot: "R-2", size: "34 b", cups: 48, straps: 50, copies: 2 }
    entered = open_floor().send(Server.bundles.enter(cutting))
    expect entered.map(it => "{it.number}: {it.part.counted(it.cut)} {it.size} {it.lot.code}") == [
      "1: 48 cups 34B R-2",
      "2: 50 straps 34B R-2",
      "3: 48 cups 34B R-2",
      "4: 50 straps 34B R-2",
    ]
  })
}

test "an entry needs an open lot, a size and a count" {
  play(() => {
    boss = open_floor()
    boss.send(Server.lots.set_closed("R-2", true))
    (cutting, message) = each(
      (Cutting { lot: "R-9", size: "34B", cups: 1 }, "Choose a dye lot."),
      (Cutting { lot: "R-2", size: "34B", cups: 1 }, "R-2 is closed."),
      (Cutting { lot: "R-1", size: "B34", cups: 1 }, "Enter a size such as"),
      (Cutting { lot: "R-1", size: "34B" }, "Enter a count of cups, bands or straps."),
    )
    expect boss.send(Server.bundles.enter(cutting)) fails e and e.message.starts_with(message)
  })
}

test "a removed bundle's number isn't used again, even after a restart" {
  play(() => {
    boss = open_floor()
    boss.send(Server.bundles.remove(cut(boss, 10, :cup)))
    kill()
    start([])
    expect cut(boss, 10, :cup) == 2
  })
}

test "a search needs all of its words, and ignores their case and accents" {
  play(() => {
    boss = open_floor()
    _ = (cut(boss, 10, :cup), cut(boss, 10, :cup, lot: "R-2"), cut(boss, 10, :band, lot: "R-2"))
    search = each("r-2 cups", "R-2 CÚPS", "34b 2 cup")
    expect boss.send(Server.bundles.list(Query { search })).rows.map(it => it.number) == [2]
  })
}
