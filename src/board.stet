// What's on the floor, and what to sew next. Everyone who is signed in sees this.
import calls
import server/backend { User }
import ../share/codes
import ../share/sets { Pieces }
import ../share/tally { Tally }
import ./lots { DyeLot }
import ./ranking { Offer }
import ./state { Caller, State }
import ./tickets { Ticket }

pub data SizeStock { key size: Text, tally: Tally }
pub data LotStock { lot: DyeLot, sizes: List<SizeStock> = [] }

// `next` is the bundle that's recommended, which is none only if no bundle is waiting.
pub data Board { lots: List<LotStock>, next: Offer?, waiting_count: Int, sewing: List<Ticket> }

export query overview(user: User, db: State) -> Board {
  floor = db.floor(Caller.of(user))
  offers = offers_in(floor)
  Board {
    lots: stock_by_lot(db, floor),
    next: offers.first(),
    waiting_count: offers.size,
    sewing: floor.filter(ticket => ticket.stage == :sewing).sorted_by(ticket => ticket.since),
  }
}

// One size in one dye lot, with all of its bundles that are on the floor.
pub data KitDetail { lot: DyeLot, size: Text, tally: Tally, tickets: List<Ticket> }

export query kit(user: User, db: State, lot: Text, size: Text) -> KitDetail {
  if codes.BraSize.of(size) is none or not db.lots.has(lot) {
    fail calls.not_found("There's no such size or dye lot.")
  }

  tickets = db.floor_of_kit(Caller.of(user), lot, size)
  tally = tallies(tickets).get((lot, size)) else Tally {}
  KitDetail { lot: lots.dye_lot(db, lot), size, tally, tickets }
}

// A sewer's own bundles, and the waiting ones, best first.
pub data Work { sewing: List<Ticket>, finished: List<Ticket>, offers: List<Offer> }

export query my_work(user: User, db: State) -> Work {
  caller = Caller.of(user)
  Work {
    sewing: db.own_tickets(caller, :sewing, limit: Size.largest()).reversed(),
    finished: db.own_tickets(caller, :finished, limit: 8),
    offers: offers_in(db.floor(caller)),
  }
}

// By dye lot and size.
fn tallies(tickets: [Ticket]) -> Map<(Text, Text), Tally> {
  var by_kit = Map<(Text, Text), Tally>()
  for ticket in tickets {
    edit tally = by_kit.get_or_insert((ticket.lot.code, ticket.size), Tally {})
    count = if ticket.stage == :finished { ticket.good - ticket.released } else { ticket.cut }
    tally.add(ticket.stage, Pieces.only(ticket.part, count))
  }

  by_kit
}

fn offers_in(floor: [Ticket]) -> List<Offer> {
  by_kit = tallies(floor)
  offers = floor.filter(ticket => ticket.stage == :waiting).map(ticket => {
    Offer(ticket, by_kit.get((ticket.lot.code, ticket.size)) else panic("it was just tallied"))
  })

  ranking.best_first(offers)
}

fn stock_by_lot(db: State, floor: [Ticket]) -> List<LotStock> {
  var by_lot = Map<Text, LotStock>()
  for kit, tally in tallies(floor) {
    (code, size) = kit
    lot = lots.dye_lot(db, code)
    if lot.is_closed and has_only_odd_pieces(tally) { continue }
    by_lot.get_or_insert(code, LotStock { lot }).sizes.push(SizeStock { size, tally })
  }

  var stock = by_lot.values().sorted_by(it => it.lot.code[..])
  for edit lot in stock { lot.sizes.sort_by(it => codes.size_order(it.size)) }
  stock
}

fn has_only_odd_pieces(tally: Tally) -> Bool {
  tally.ready() == 0 and tally.all() == tally.finished
}
