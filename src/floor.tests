// Helpers that put bundles on the floor, for the scenes in other files.
import calls { Edit, ExportCall, Seen }
import tasks
import time
import server/scenarios { Reply, TestClient }
import ../share/sets { Part }
import ./account { signed_in }
import ./board
import ./bundles { CutCount, Cutting }
import ./lots
import ./orders { NewOrder, Terms, Wanted, WantedCount }
import ./people { invited }
import ./planning { Progress }
import ./releases { SetCount }
import ./sewing { GoodCount, Recount }
import ./tickets { Ticket }

// Signs the admin in, and adds two dye lots of one shade, R-1 and R-2.
pub fn open_floor() -> TestClient {
  admin = signed_in("admin")
  for code in ["R-1", "R-2"] { admin.send(Server.lots.add(code, "Rose", "#c9748a")) }
  admin
}

// Enters one bundle, and returns its number.
pub fn cut(
  boss: TestClient,
  count: CutCount,
  part: Part,
  size: Str = "34B",
  lot: Str = "R-1",
) -> Int {
  var cutting = Cutting { lot, size }
  match part {
    :cup => cutting.cups = count
    :band => cutting.bands = count
    :strap => cutting.straps = count
  }

  boss.send(Server.bundles.enter(cutting))[0].number
}

pub fn claiming(number: Int) -> ExportCall<()> { Server.sewing.start(number) }

// Has someone claim a bundle and finish it.
pub fn sew(sewer: TestClient, number: Int, good: GoodCount) {
  sewer.send(claiming(number))
  sewer.send(Server.sewing.finish(number, good))
}

pub fn ticket_of(viewer: TestClient, number: Int) -> Ticket {
  viewer.send(Server.sewing.ticket(number))
}

// The sets of 34B in R-1 that are ready.
pub fn ready(viewer: TestClient) -> Int {
  viewer.send(Server.board.kit("R-1", "34B")).tally.ready()
}

pub fn recounting(number: Int, was: GoodCount, now: GoodCount) -> ExportCall<Recount> {
  Server.sewing.recount(number, Edit.of(Recount { good: was }, Recount { good: now }))
}

// Enters and finishes a bundle of each part, which make exactly that many sets of 34B.
pub fn stock(boss: TestClient, sets: Int, lot: Str = "R-1") {
  for part in Part.all {
    sew(boss, cut(boss, sets * part.per_set, part, lot: lot), sets * part.per_set)
  }
}

// Makes two calls at once, and returns whether each succeeded. Neither may get a 500.
pub fn race(first: fn() -> Reply, second: fn() -> Reply) -> (Bool, Bool) {
  statuses = tasks.map_index(2, i => if i == 0 { first().status() } else { second().status() })
  expect statuses.all(status => status < 500)
  (statuses[0] == 200, statuses[1] == 200)
}

// ## Orders

// R-1 is "Rose", R-2 is "rose" and N-1 is "Navy". Returns the admin, and a supervisor.
pub fn open_shades() -> (TestClient, TestClient) {
  admin = signed_in("admin")
  admin.send(Server.lots.add("R-1", "Rose", "#c9748a"))
  admin.send(Server.lots.add("R-2", "rose", "#c9748a"))
  admin.send(Server.lots.add("N-1", "Navy", "#1f2a55"))
  (admin, invited("sue", :supervisor).0)
}

pub fn reshade(boss: TestClient, code: Str, shade: lots.Shade) {
  was = boss.send(Server.lots.list()).first_where(it => it.code == code)?.look else panic("no lot")
  _ = boss.send(Server.lots.change_look(code, Edit.of(was, lots.Look { ..was, shade })))
}

// Releases sets of 34B, for an order or for stock.
pub fn releasing(sets: SetCount, number: Int?, lot: Str = "R-1") -> ExportCall<Int> {
  Server.releases.release(lot, "34B", sets, number)
}

// A scene begins on March 1.
pub fn march(day: Int) -> time.Date { time.Date.of(2027, 3, day) else panic("it's a date") }

pub fn wanting(sizes: [(Str, WantedCount)]) -> List<Wanted> {
  sizes.map(((size, sets)) => Wanted { size, sets })
}

// Enters an order that's due on that day of March, and returns its number.
pub fn order(
  boss: TestClient,
  sizes: [(Str, WantedCount)],
  day: Int = 10,
  shade: orders.Shade = "Rose",
) -> Int {
  new = NewOrder { customer: "Iris", shade, due: march(day), sizes: wanting(sizes) }
  boss.send(Server.orders.enter(new))
}

pub fn changing(
  viewer: TestClient,
  number: Int,
  sizes: [(Str, WantedCount)],
  day: Int = 10,
) -> ExportCall<Terms> {
  was = viewer.send(Server.orders.sheet(number)).terms
  Server.orders.change(number, Edit.of(was, Terms { due: march(day), sizes: wanting(sizes) }))
}

pub fn cancelling(viewer: TestClient, number: Int) -> ExportCall<()> {
  Server.orders.cancel(Seen.of(viewer.send(Server.orders.sheet(number))))
}

// Released, ready, on the way, waiting and to cut, for each size.
pub fn reads(viewer: TestClient, number: Int) -> Text {
  viewer.send(Server.orders.progress(number)).map(it => in_figures(it.progress)).join(", ")
}

pub fn in_figures(it: Progress) -> Text {
  "{it.released} / {it.share.ready} / {it.share.on_the_way} / {it.share.waiting} / {it.to_cut}"
}
