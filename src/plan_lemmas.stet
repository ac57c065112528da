// Steps in the proofs of planning.stet. You needn't read these to know what's proved.
import ../share/stages { Stage }
import ./planning { Goods }
import ./plan_specs {
  lot_gives, needed_ahead, needs, needs_before, sets_given, sets_in_lot, sets_of,
}
import ./state { State }

// Two lists have the same sum, if neither repeats an item, and they differ only in items that give
// nothing. That's why it's enough to go through the open orders, and the kits that are on the
// floor.
pub proof fn sums_agree<T: Exact>(xs: [T], ys: [T], f: pure fn(T) -> Int) {
  require xs.all_distinct(x => x) and ys.all_distinct(y => y)
  require every x in xs { f(x) == 0 or ys.has(x) }
  require every y in ys { f(y) == 0 or xs.has(y) }
  claim xs.sum(f) == ys.sum(f)

  if xs.last() is some(last) {
    others = xs[..xs.size - 1]
    if ys.find(last) is some(at) {
      distinct_without(ys, at, y => y)
      sum_without(ys, at, f)
      sums_agree(others, ys.without(at), f)
    } else {
      sums_agree(others, ys, f)
    }
  }
}

pub proof fn earlier_orders_are_ahead(db: State, numbers: [Int], at: Int, goods: Goods) {
  require db.lists_open_orders(numbers) and 0 <= at < numbers.size
  claim numbers[..at].sum(it => needs(db, it, goods)) == needed_ahead(db, numbers[at], goods)

  (earlier, number) = (numbers[..at], numbers[at])
  sums_agree(earlier, db.orders.contents().keys(), it => needs_before(db, it, number, goods))
}

// By induction, giving one order its sets at a time.
pub proof fn shares_add_up(db: State, numbers: [Int], count: Int, goods: Goods, last: Stage) {
  require db.lists_open_orders(numbers) and 0 <= count <= numbers.size
  claim numbers[..count].sum(it => sets_given(db, it, goods, last))
    == min(sets_of(db, goods, last), numbers[..count].sum(it => needs(db, it, goods)))

  if count > 0 {
    shares_add_up(db, numbers, count - 1, goods, last)
    earlier_orders_are_ahead(db, numbers, count - 1, goods)
  }
}

spec fn kit_gives(db: State, kit: (Text, Text), goods: Goods, last: Stage) -> Int {
  if kit.1 == goods.size { lot_gives(db, kit.0, goods, last) } else { 0 }
}

pub spec fn kits_give(db: State, kits: [(Text, Text)], goods: Goods, last: Stage) -> Int {
  kits.sum(kit => kit_gives(db, kit, goods, last))
}

pub proof fn kits_add_up(db: State, kits: [(Text, Text)], goods: Goods, last: Stage) {
  require kits.all_distinct(kit => kit)
  require every lot: Text {
    sets_in_lot(db, lot, goods.size, last) == 0 or kits.has((lot, goods.size))
  }

  claim kits_give(db, kits, goods, last) == sets_of(db, goods, last)

  all_kits = db.lots.contents().keys().map(lot => (lot, goods.size))
  sums_agree(kits, all_kits, kit => kit_gives(db, kit, goods, last))
}
