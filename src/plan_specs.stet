// What each order is due from the floor, and which order a bundle serves, said plainly for claims.
// None of this runs. It goes through every saved order and lot, and shares no code with the index
// or the plan, apart from `shade_key`.
import ../share/sets { Part }
import ../share/stages { Stage }
import ./planning { Goods, Progress }
import ./plan_lemmas
import ./shades { shade_key }
import ./state { Pile, Rank, State }

// ## What orders need

pub spec fn has_rank(db: State, rank: Rank) -> Bool { db.orders.row(rank.number)?.due == rank.due }

// Only an open order needs anything.
pub spec fn needs(db: State, number: Int, goods: Goods) -> Int {
  order = db.orders.row(number) else return 0
  line = order.lines.get(goods.size) else return 0
  if order.is_cancelled or shade_key(order.shade) != goods.shade {
    0
  } else {
    line.wanted - line.released
  }
}

// What the orders that rank higher than this one need.
pub spec fn needed_ahead(db: State, number: Int, goods: Goods) -> Int {
  db.orders.contents().keys().sum(other => needs_before(db, other, number, goods))
}

pub spec fn needs_before(db: State, other: Int, number: Int, goods: Goods) -> Int {
  if db.outranks(other, number) { needs(db, other, goods) } else { 0 }
}

// ## What the floor has
// `last` is the last stage that's counted: finished pieces always are, and then those being sewn.

pub spec fn pieces_up_to(db: State, lot: Text, size: Text, part: Part, last: Stage) -> Int {
  sewing = db.pieces_in(Pile { lot, size, stage: :sewing, part })
  waiting = db.pieces_in(Pile { lot, size, stage: :waiting, part })
  db.pieces_in(Pile { lot, size, stage: :finished, part }) + match last {
    :finished => 0
    :sewing => sewing
    :waiting => sewing + waiting
  }
}

pub spec fn sets_in_lot(db: State, lot: Text, size: Text, last: Stage) -> Int {
  cups = pieces_up_to(db, lot, size, :cup, last)
  straps = pieces_up_to(db, lot, size, :strap, last)
  min(cups / 2, min(pieces_up_to(db, lot, size, :band, last), straps / 2))
}

pub spec fn is_of_shade(db: State, lot: Text, shade: Text) -> Bool {
  db.lots.row(lot) is some(it) and shade_key(it.shade) == shade
}

pub spec fn lot_gives(db: State, lot: Text, goods: Goods, last: Stage) -> Int {
  claim result >= 0

  if is_of_shade(db, lot, goods.shade) { sets_in_lot(db, lot, goods.size, last) } else { 0 }
}

// Sets are counted lot by lot.
pub spec fn sets_of(db: State, goods: Goods, last: Stage) -> Int {
  claim result >= 0

  db.lots.contents().keys().sum(lot => lot_gives(db, lot, goods, last))
}

// ## How the sets are shared

// What the higher-ranked orders leave, up to what this one needs.
pub spec fn sets_given(db: State, number: Int, goods: Goods, last: Stage) -> Int {
  min(needs(db, number, goods), max(0, sets_of(db, goods, last) - needed_ahead(db, number, goods)))
}

// For one size of an open order.
pub spec fn is_true_progress(db: State, number: Int, size: Text, shown: Progress) -> Bool {
  order = db.orders.row(number) else return false
  line = order.lines.get(size) else return false
  (goods, share) = (Goods { shade: shade_key(order.shade), size }, shown.share)
  shown.wanted == line.wanted
    and shown.released == line.released
    and share.ready == sets_given(db, number, goods, :finished)
    and share.ready + share.on_the_way == sets_given(db, number, goods, :sewing)
    and share.ready + share.on_the_way + share.waiting == sets_given(db, number, goods, :waiting)
    and shown.released + share.ready + share.on_the_way + share.waiting + shown.to_cut
      == line.wanted
}

// Between them, all the orders are given the sets that there are, or those that they need if
// that's fewer. `open` is what `State.open_orders` returns.
pub proof fn no_set_counts_toward_two_orders(db: State, open: [Int], goods: Goods, last: Stage) {
  require db.lists_open_orders(open)

  spec numbers = db.orders.contents().keys()
  claim numbers.sum(it => sets_given(db, it, goods, last))
    == min(sets_of(db, goods, last), numbers.sum(it => needs(db, it, goods)))

  plan_lemmas.shares_add_up(db, open, open.size, goods, last)
  plan_lemmas.sums_agree(open, numbers, it => sets_given(db, it, goods, last))
  plan_lemmas.sums_agree(open, numbers, it => needs(db, it, goods))
}

// ## Which order a bundle serves

// Whether the order needs this lot's shade and size, and the lot has too few of the part for its
// target.
pub spec fn could_serve(db: State, lot: Text, size: Text, part: Part, number: Int) -> Bool {
  saved = db.lots.row(lot) else return false
  goods = Goods { shade: shade_key(saved.shade), size }
  gap = needed_ahead(db, number, goods) + needs(db, number, goods) - sets_of(db, goods, :sewing)
  target = min(sets_in_lot(db, lot, size, :sewing) + gap, sets_in_lot(db, lot, size, :waiting))
  needs(db, number, goods) > 0
    and pieces_up_to(db, lot, size, part, :sewing) < if part == :band { target } else { 2 * target }
}

// Whether that's the first order that a bundle could serve, and is none only if there's none.
pub spec fn serves(db: State, lot: Text, size: Text, part: Part, served: Rank?) -> Bool {
  opaque

  (if served is some(rank) {
    has_rank(db, rank) and could_serve(db, lot, size, part, rank.number)
  })
    and (every other: Int {
      if could_serve(db, lot, size, part, other) {
        served is some(rank) and not db.outranks(other, rank.number)
      }
    })
}
