// Helpers that put bundles and orders on a scene's floor, and read them back.
import calls { Edit, ExportCall, Seen }
import tasks
import time
import server/scenarios { Reply, TestClient }
import ../share/sets { Part }
import ./account_helpers { invited, signed_in }
import ./board
import ./bundles { CutCount, Cutting }
import ./lots
import ./orders { NewOrder, Terms, Wanted, WantedCount }
import ./planning { Progress }
import ./ranking { Offer }
import ./releases { SetCount }
import ./sewing { GoodCount, Recount }
import ./tickets { Ticket }

// Signs the admin in, and adds two dye lots of one shade, R-1 and R-2.
pub fn open_floor() -> TestClient {
  admin = signed_in("admin")
  for code in ["R-1", "R-2"] { admin.send(Server.lots.add(code, "Rose", "#c9748a")) }
  admin
}

// Enters one bundle, and returns its number.
pub fn cut(
  boss: TestClient,
  count: CutCount,
  part: Part,
  size: Str = "34B",
  lot: Str = "R-1",
) -> Int {
  var cutting = Cutting { lot, size }
  match part {
    :cup => cutting.cups = count
    :band => cutting.bands = count
    :strap => cutting.straps = count
  }

  boss.send(Server.bundles.enter(cutting))[0].number
}

pub fn claiming(number: Int) -> ExportCall<()> { Server.sewing.start(number) }

// Has someone claim a bundle and finish it.
pub fn sew(sewer: TestClient, number: Int, good: GoodCount) {
  sewer.send(claiming(number))
  sewer.send(Server.sewing.finish(number, good))
}

pub fn ticket_of(viewer: TestClient, number: Int) -> Ticket {
  viewer.send(Server.sewing.ticket(number))
}

// The sets of 34B in R-1 that are ready.
pub fn ready(viewer: TestClient) -> Int {
  viewer.send(Server.board.kit("R-1", "34B")).tally.ready()
}

pub fn recounting(number: Int, was: GoodCount, now: GoodCount) -> ExportCall<Recount> {
  Server.sewing.recount(number, Edit.of(Recount { good: was }, Recount { good: now }))
}

// Enters and finishes a bundle of each part, which make exactly that many sets. With no `sewer`,
// the boss sews them.
pub fn stock(
  boss: TestClient,
  sets: Int,
  lot: Str = "R-1",
  size: Str = "34B",
  sewer: TestClient? = none,
) {
  for part in Part.all {
    count = sets * part.per_set
    sew(sewer else boss, cut(boss, count, part, size, lot), count)
  }
}

// The waiting bundles, best first. The board has to recommend the same one.
fn queue(viewer: TestClient) -> List<Offer> {
  offers = viewer.send(Server.board.my_work()).offers
  expect viewer.send(Server.board.overview()).next == offers.first()
  offers
}

// Each waiting bundle's number, the sets that it adds and the sets that it leads to.
pub fn queue_worths(viewer: TestClient) -> List<(Int, Int, Int)> {
  queue(viewer).map(it => (it.ticket.number, Int(it.adds), Int(it.leads_to)))
}

// Each waiting bundle's number, and that of any order that it serves, as in "8 for 1".
pub fn queue_orders(viewer: TestClient) -> List<Text> {
  queue(viewer).map(offer => match offer.serves {
    some(rank) => "{offer.ticket.number} for {rank.number}"
    none => "{offer.ticket.number}"
  })
}

// Makes two calls at once, and returns whether each succeeded. Neither may get a 500.
pub fn race(first: fn() -> Reply, second: fn() -> Reply) -> (Bool, Bool) {
  statuses = tasks.map_index(2, i => if i == 0 { first().status() } else { second().status() })
  expect statuses.all(status => status < 500)
  (statuses[0] == 200, statuses[1] == 200)
}

// ## Orders

// R-1 is "Rose", R-2 is "rose" and N-1 is "Navy". Returns the admin, and a supervisor.
pub fn open_shades() -> (TestClient, TestClient) {
  admin = signed_in("admin")
  admin.send(Server.lots.add("R-1", "Rose", "#c9748a"))
  admin.send(Server.lots.add("R-2", "rose", "#c9748a"))
  admin.send(Server.lots.add("N-1", "Navy", "#1f2a55"))
  (admin, invited("sue", :supervisor).0)
}

pub fn reshade(boss: TestClient, code: Str, shade: lots.Shade) {
  was = boss.send(Server.lots.list()).first_where(it => it.code == code)?.look else panic("no lot")
  _ = boss.send(Server.lots.change_look(code, Edit.of(was, lots.Look { ..was, shade })))
}

// Releases sets of 34B, for an order or for stock.
pub fn releasing(sets: SetCount, number: Int?, lot: Str = "R-1") -> ExportCall<Int> {
  Server.releases.release(lot, "34B", sets, number)
}

// A scene begins on March 1.
pub fn march(day: Int) -> time.Date { time.Date.of(2027, 3, day) else panic("it's a date") }

pub fn wanting(sizes: [(Str, WantedCount)]) -> List<Wanted> {
  sizes.map(((size, sets)) => Wanted { size, sets })
}

// Enters an order that's due on that day of March, and returns its number.
pub fn order(
  boss: TestClient,
  sizes: [(Str, WantedCount)],
  day: Int = 10,
  shade: orders.Shade = "Rose",
) -> Int {
  new = NewOrder { customer: "Iris", shade, due: march(day), sizes: wanting(sizes) }
  boss.send(Server.orders.enter(new))
}

pub fn changing(
  viewer: TestClient,
  number: Int,
  sizes: [(Str, WantedCount)],
  day: Int = 10,
) -> ExportCall<Terms> {
  was = viewer.send(Server.orders.sheet(number)).terms
  Server.orders.change(number, Edit.of(was, Terms { due: march(day), sizes: wanting(sizes) }))
}

pub fn cancelling(viewer: TestClient, number: Int) -> ExportCall<()> {
  Server.orders.cancel(Seen.of(viewer.send(Server.orders.sheet(number))))
}

// Released, ready, on the way, waiting and to cut, for each size.
pub fn reads(viewer: TestClient, number: Int) -> Text {
  viewer.send(Server.orders.progress(number)).map(it => in_figures(it.progress)).join(", ")
}

pub fn in_figures(it: Progress) -> Text {
  "{it.released} / {it.share.ready} / {it.share.on_the_way} / {it.share.waiting} / {it.to_cut}"
}

// ## Floors that several files begin with

// In 34B, R-1 has 6 sets ready, and some odd pieces. R-2 has 4 ready, 2 on the way
// and 2 waiting, in bundle 8. N-1 has 10 ready.
pub fn three_lots(sue: TestClient, ann: TestClient) {
  for (lot, cups, bands, straps) in [("R-1", 13, 7, 14), ("R-2", 9, 8, 16)] {
    for (count, part) in [(cups, Part.cup), (bands, Part.band), (straps, Part.strap)] {
      sew(ann, cut(sue, count, part, lot: lot), count)
    }
  }

  ann.send(claiming(cut(sue, 4, :cup, lot: "R-2")))
  _ = cut(sue, 10, :cup, lot: "R-2")
  stock(sue, 10, "N-1")
}

// Ann has claimed bundle 1, and the rest wait. R-1 34B has 1 to 4, N-1 34B has 5 to 7, and R-1 38D
// has bundle 8.
pub fn eight_bundles(sue: TestClient, ann: TestClient) {
  _ = (cut(sue, 20, :cup), cut(sue, 20, :cup), cut(sue, 20, :band), cut(sue, 40, :strap))
  for part in Part.all { _ = cut(sue, 30 * part.per_set, part, lot: "N-1") }
  _ = cut(sue, 20, :cup, size: "38D")
  ann.send(claiming(1))
}
