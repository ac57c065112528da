// What the open orders need, and how the sets on the floor are shared among them. None of this is
// saved, so nothing is reserved.
import ../share/sets { Part }
import ../share/supply { Supply }
import ../share/tally { Tally }
import ./lots
import ./state { OrderLine, Rank, State }

// Sets that can fill the same orders, whichever lot they're from. `shade` is a shade's key.
pub data Goods { shade: Text, size: Text }

pub fn Goods.in_lot(db: State, lot: Text, size: Text) -> Goods {
  Goods { shade: state.shade_key(lots.dye_lot(db, lot).look.shade), size }
}

// One size of an open order. `ahead` is what higher-ranked orders still need of the same goods.
pub data Need { order: Rank, goods: Goods, line: OrderLine, ahead: Size }

// `needs` is by rank.
pub type Plan { pub readonly needs: List<Need>, supplies: Map<Goods, Supply> }

// `by_kit` has the whole floor, by dye lot and size.
pub fn Plan.new(db: State, by_kit: Map<(Text, Text), Tally>) -> Plan {
  Plan { needs: needs_in(db), supplies: supplies_in(db, by_kit) }
}

fn needs_in(db: State) -> List<Need> {
  var needs = List<Need>(), needed = Map<Goods, Size>()
  for (rank, order) in db.open_orders() {
    shade = state.shade_key(order.shade)
    for size, line in order.lines {
      goods = Goods { shade, size }
      edit ahead = needed.get_or_insert(goods, 0)
      needs.push(Need { order: rank, goods, line, ahead })
      ahead += line.needed()
    }
  }

  needs
}

fn supplies_in(db: State, by_kit: Map<(Text, Text), Tally>) -> Map<Goods, Supply> {
  var supplies = Map<Goods, Supply>()
  for kit, tally in by_kit {
    edit sum = supplies.get_or_insert(Goods.in_lot(db, kit.0, kit.1), Supply {})
    sum = sum.plus(Supply.of(tally))
  }

  supplies
}

pub fn Plan.supply(self, goods: Goods) -> Supply { @supplies.get(goods) else Supply {} }

// Where the sets that are wanted have got to. The last three add up to `wanted`.
pub data Progress {
  wanted: Size = 0,
  released: Size = 0,
  share: Supply = Supply {},
  to_cut: Size = 0,
}

pub fn Plan.progress(self, need: Need) -> Progress {
  share = @supply(need.goods).share(need.ahead, need.line.needed())
  Progress {
    wanted: need.line.wanted,
    released: need.line.released,
    share,
    to_cut: need.line.needed() - share.total(),
  }
}

// The sum of each open order's sizes, by its number and in order of rank.
pub fn Plan.totals(self) -> Map<Int, Progress> {
  var totals = Map<Int, Progress>()
  for need in @needs {
    more = @progress(need)
    edit sum = totals.get_or_insert(need.order.number, Progress {})
    sum = Progress {
      wanted: sum.wanted + more.wanted,
      released: sum.released + more.released,
      share: sum.share.plus(more.share),
      to_cut: sum.to_cut + more.to_cut,
    }
  }

  totals
}

// The order that a waiting bundle would serve, by its dye lot, size and part.
pub fn Plan.orders_served(
  self,
  db: State,
  by_kit: Map<(Text, Text), Tally>,
) -> Map<(Text, Text, Part), Rank> {
  var by_goods = Map<Goods, List<Need>>()
  for need in @needs { by_goods.get_or_insert(need.goods, []).push(need) }

  var served = Map<(Text, Text, Part), Rank>()
  for kit, tally in by_kit {
    needs = by_goods.get(Goods.in_lot(db, kit.0, kit.1)) else continue
    for part in Part.all {
      first = needs.first_where(need => tally.is_short_of(part, @gap(need))) else continue
      served[(kit.0, kit.1, part)] = first.order
    }
  }

  served
}

// This is negative if there are sets to spare.
fn Plan.gap(self, need: Need) -> Int {
  Int(need.ahead) + need.line.needed() - @supply(need.goods).expected()
}
