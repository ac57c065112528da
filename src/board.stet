// What's on the floor, and what to sew next. Everyone who is signed in sees this.
import calls
import time
import server/backend { User }
import ../share/codes
import ../share/sets { Pieces }
import ../share/tally { Tally }
import ./lots { DyeLot }
import ./planning { Plan }
import ./ranking { Offer }
import ./state { Caller, Pile, SetCount, State }
import ./tickets { Ticket }

pub data SizeStock { key size: Text, tally: Tally }
pub data LotStock { lot: DyeLot, sizes: List<SizeStock> = [] }

// The page works out which are late, since that depends on its time zone.
pub data OpenOrders { due_dates: List<time.Date>, with_sets_to_cut: Int }

// `next` is the bundle that's recommended, which is none only if no bundle is waiting.
pub data Board {
  lots: List<LotStock>,
  next: Offer?,
  waiting_count: Int,
  sewing: List<Ticket>,
  orders: OpenOrders,
}

export query overview(user: User, db: State) -> Board {
  claim succeeds and is_true_stock(db, result.lots)
  claim succeeds and shows_all_ready(db, result.lots)
  claim succeeds and ranking.is_best(db, result.next)

  floor = db.floor(Caller.of(user))
  by_kit = tallies(floor)
  plan = Plan(db, by_kit)
  offers = offers_in(db, floor, by_kit, plan)
  proof ranking.first_is_best(db, offers)
  Board {
    lots: stock_by_lot(db, floor),
    next: offers.first(),
    waiting_count: offers.size,
    sewing: floor.filter(ticket => ticket.stage == :sewing).sorted_by(ticket => ticket.since),
    orders: OpenOrders {
      due_dates: db.open_orders().map(number => db.listed_order(number).due),
      with_sets_to_cut: plan.totals().count((_, progress) => progress.to_cut > 0),
    },
  }
}

// One size in one dye lot, with all of its bundles that are on the floor.
pub data KitDetail { lot: DyeLot, size: Text, tally: Tally, tickets: List<Ticket> }

export query kit(user: User, db: State, lot: Text, size: Text) -> KitDetail {
  claim if succeeds { db.has_tally(lot, size, result.tally) }

  if codes.BraSize.of(size) is none or not db.lots.has(lot) {
    fail calls.not_found("There's no such size or dye lot.")
  }

  tickets = db.floor_of_kit(Caller.of(user), lot, size)
  tally = tallies(tickets).get((lot, size)) else Tally {}
  KitDetail { lot: lots.dye_lot(db, lot), size, tally, tickets }
}

// A sewer's own bundles, and the waiting ones, best first.
pub data Work { sewing: List<Ticket>, finished: List<Ticket>, offers: List<Offer> }

export query my_work(user: User, db: State) -> Work {
  claim succeeds and ranking.is_true_queue(db, result.offers)

  caller = Caller.of(user)
  floor = db.floor(caller)
  by_kit = tallies(floor)
  Work {
    sewing: db.own_tickets(caller, :sewing, limit: Size.largest()).reversed(),
    finished: db.own_tickets(caller, :finished, limit: 8),
    offers: offers_in(db, floor, by_kit, Plan(db, by_kit)),
  }
}

pub fn plan_for(db: State, caller: Caller) -> Plan {
  claim result.is_true_of(db)

  Plan(db, tallies(db.floor(caller)))
}

// By dye lot and size.
fn tallies(tickets: [Ticket]) -> Map<(Text, Text), Tally> {
  claim every pile: Pile { tallied(result, pile) == state.pieces_on(tickets, pile) }

  var by_kit = Map<(Text, Text), Tally>()
  for done, ticket in tickets {
    invariant every pile: Pile {
      tallied(by_kit, pile) == state.pieces_on(tickets[..done], pile)
    }

    edit tally = by_kit.get_or_insert((ticket.lot.code, ticket.size), Tally {})
    count = if ticket.stage == :finished { ticket.good - ticket.released } else { ticket.cut }
    tally.add(ticket.stage, Pieces.only(ticket.part, count))
  }

  by_kit
}

spec fn tallied(by_kit: Map<(Text, Text), Tally>, pile: Pile) -> Int {
  if by_kit.get((pile.lot, pile.size)) is some(tally) {
    tally.count(pile.stage, pile.part)
  } else {
    0
  }
}

fn offers_in(
  db: State,
  floor: [Ticket],
  by_kit: Map<(Text, Text), Tally>,
  plan: Plan,
) -> List<Offer> {
  proved require db.is_whole_floor(floor) and db.lists_all_waiting(floor)
  proved require every ticket in floor { db.has_ticket(ticket) }
  proved require db.has_tallies(by_kit) and plan.is_true_of(db)
  claim ranking.is_true_queue(db, result)

  served = plan.orders_served(db, by_kit)
  offers = floor.filter(ticket => ticket.stage == :waiting).map(ticket => {
    kit = (ticket.lot.code, ticket.size)
    Offer(ticket, by_kit[kit], served[kit].by(ticket.part))
  })

  prove every offer in offers { offer.is_true_of(db) }

  ranking.best_first(offers)
}

fn stock_by_lot(db: State, floor: [Ticket]) -> List<LotStock> {
  proved require db.is_whole_floor(floor)
  claim is_true_stock(db, result)
  claim shows_all_ready(db, result)

  var by_lot = Map<Text, LotStock>()
  by_kit = tallies(floor)
  prove every kit, tally in by_kit { db.has_tally(kit.0, kit.1, tally) }
  for kit, tally in by_kit {
    invariant every key, group in by_lot { group.lot.code == key and group.is_true_of(db) }
    invariant every other: (Text, Text) {
      if db.has_ready(other.0, other.1, 1) and not _rest.has(other) {
        by_lot.get(other.0) is some(group) and group.shows(other.0, other.1)
      }
    }

    (code, size) = kit
    lot = lots.dye_lot(db, code)
    if lot.is_closed and has_only_odd_pieces(tally) { continue }
    by_lot.get_or_insert(code, LotStock { lot }).sizes.push(SizeStock { size, tally })
  }

  var stock = by_lot.values().sorted_by(it => it.lot.code[..])
  for edit lot in stock { lot.sizes.sort_by(it => codes.size_order(it.size)) }
  stock
}

fn has_only_odd_pieces(tally: Tally) -> Bool {
  tally.ready() == 0 and tally.all() == tally.finished
}

// ## What's claimed of the stock

spec fn LotStock.is_true_of(self, db: State) -> Bool {
  every it in @sizes { db.has_tally(@lot.code, it.size, it.tally) }
}

spec fn LotStock.shows(self, code: Text, size: Text) -> Bool {
  @lot.code == code and any it in @sizes { it.size == size }
}

spec fn is_true_stock(db: State, stock: [LotStock]) -> Bool {
  every group in stock { group.is_true_of(db) }
}

// No ready set is left off the board, even in a closed lot.
spec fn shows_all_ready(db: State, stock: [LotStock]) -> Bool {
  every kit: (Text, Text) {
    if db.has_ready(kit.0, kit.1, 1) {
      any group in stock { group.shows(kit.0, kit.1) }
    }
  }
}

// A release succeeds just when `has_ready` is true. So it takes any number of sets up to the one
// that is shown as ready, and no more.
pub proof fn ready_sets_can_be_released(
  db: State,
  lot: Text,
  size: Text,
  tally: Tally,
  sets: Size,
) {
  require db.has_tally(lot, size, tally)
  claim db.has_ready(lot, size, sets) == (sets <= tally.ready())

  // A release's own claim only speaks of the numbers that its type lets in.
  claim if 1 <= sets <= tally.ready() { SetCount.of(sets) is not none }
}
