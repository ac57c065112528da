// The order in which waiting bundles are recommended.
import ../share/sets { Part }
import ../share/tally { Tally }
import ./plan_specs
import ./state { Pile, State }
import ./tickets { Ticket }

pub type Rank = state.Rank

// A waiting bundle, with the sets that it's worth (see tally.stet) and the order that it serves.
pub data Offer { ticket: Ticket, serves: Rank?, adds: Size, leads_to: Size }

pub fn Offer.new(ticket: Ticket, tally: Tally, serves: Rank?) -> Offer {
  claim identical(result.ticket, ticket) and result.serves == serves
  claim every db: State {
    if db.has_tally(ticket.lot.code, ticket.size, tally) { result.is_worth_what_it_says(db) }
  }

  Offer {
    ticket,
    serves,
    adds: tally.adds(ticket.part, ticket.cut),
    leads_to: tally.leads_to(ticket.part, ticket.cut),
  }
}

// The first is the one to recommend.
pub fn best_first(offers: [Offer]) -> List<Offer> {
  claim is_permutation(result, offers)
  claim every offer in offers {
    if offer.serves == result[0].serves { offer.adds <= result[0].adds }
  }

  claim is_in_order(result)

  offers.sorted_by(
    offer => (place_of(offer.serves), -offer.adds, -offer.leads_to, offer.ticket.number)
  )
}

// Sorts by rank, with none last.
fn place_of(serves: Rank?) -> (Int, Int) {
  rank = serves else return (Int.max_value(), 0)
  (rank.due.day_number(), rank.number)
}

// ## What's claimed of the queue
// These work from the saved bundles, and share no arithmetic with sets.stet or tally.stet.

// Every waiting bundle and no other, each with its true worth, and best first.
pub spec fn is_true_queue(db: State, offers: [Offer]) -> Bool {
  (every offer in offers { offer.is_true_of(db) })
    and (every number: Int {
      if db.is_waiting(number) {
        any offer in offers { offer.ticket.number == number }
      }
    })
    and is_in_order(offers)
}

// No waiting bundle could serve a higher-ranked order, and none that serves the same would add more
// sets. There's none only if no bundle is waiting.
pub spec fn is_best(db: State, next: Offer?) -> Bool {
  opaque

  (if next is some(best) { best.is_true_of(db) })
    and (every other: Ticket {
      if other.stage == :waiting and db.has_ticket(other) {
        next is some(best) and best.is_as_good_as(db, other)
      }
    })
}

spec fn Offer.is_as_good_as(self, db: State, other: Ticket) -> Bool {
  (lot, size, part) = (other.lot.code, other.size, other.part)
  (every number: Int {
    if plan_specs.could_serve(db, lot, size, part, number) {
      @serves is some(rank) and not db.outranks(number, rank.number)
    }
  })
    and if plan_specs.serves(db, lot, size, part, @serves) {
      sets_gained(db, other, false) <= @adds
    }
}

pub proof fn first_is_best(db: State, queue: [Offer]) {
  require is_true_queue(db, queue)
  claim is_best(db, queue.first())

  prove every other: Ticket {
    if other.stage == :waiting and db.has_ticket(other) {
      queue.first() is some(best) and best.is_as_good_as(db, other)
    }
  } by {
    if queue.find_where(it => it.ticket.number == other.number) is some(at) {
      prove queue[0].may_precede(queue[at])
      first_is_as_good(db, queue[0], queue[at], other)
    }
  }
}

proof fn first_is_as_good(db: State, best: Offer, offer: Offer, other: Ticket) {
  require best.is_true_of(db) and offer.is_true_of(db) and best.may_precede(offer)
  require db.has_ticket(other) and other.number == offer.ticket.number
  claim best.is_as_good_as(db, other)

  prove plan_specs.serves(db, other.lot.code, other.size, other.part, offer.serves)
  prove if plan_specs.serves(db, other.lot.code, other.size, other.part, best.serves) {
    best.serves == offer.serves
  }
}

// With no open order, the queue goes by the sets that its bundles add, and no waiting bundle at all
// would add more than the recommended one.
pub proof fn without_orders_most_sets_come_first(db: State, queue: [Offer], next: Offer?) {
  require every number: Int { not db.is_open(number) }
  require is_true_queue(db, queue) and is_best(db, next)
  claim every offer in queue { offer.serves is none and offer.adds <= queue[0].adds }
  claim every other: Ticket {
    if other.stage == :waiting and db.has_ticket(other) {
      next is some(best) and best.serves is none and sets_gained(db, other, false) <= best.adds
    }
  }
}

spec fn is_in_order(offers: [Offer]) -> Bool {
  every later in 0..offers.size {
    every earlier in 0..later { offers[earlier].may_precede(offers[later]) }
  }
}

spec fn Offer.may_precede(self, other: Offer) -> Bool {
  if @serves != other.serves {
    return @serves is some(own)
      and (other.serves is none or other.serves is some(theirs) and own.is_ahead_of(theirs))
  }

  if @adds != other.adds { return @adds > other.adds }
  if @leads_to != other.leads_to { return @leads_to > other.leads_to }
  @ticket.number <= other.ticket.number
}

pub spec fn Offer.is_true_of(self, db: State) -> Bool {
  @ticket.stage == :waiting
    and db.has_ticket(@ticket)
    and @is_worth_what_it_says(db)
    and plan_specs.serves(db, @ticket.lot.code, @ticket.size, @ticket.part, @serves)
}

spec fn Offer.is_worth_what_it_says(self, db: State) -> Bool {
  @adds == sets_gained(db, @ticket, false) and @leads_to == sets_gained(db, @ticket, true)
}

// The difference that this bundle makes, once the claimed bundles have been sewn. `with_others`
// counts the other two parts' waiting bundles as well.
spec fn sets_gained(db: State, ticket: Ticket, with_others: Bool) -> Int {
  cups = pieces_beside(db, ticket, :cup, with_others)
  bands = pieces_beside(db, ticket, :band, with_others)
  straps = pieces_beside(db, ticket, :strap, with_others)
  with_it = match ticket.part {
    :cup => sets_from(cups + ticket.cut, bands, straps)
    :band => sets_from(cups, bands + ticket.cut, straps)
    :strap => sets_from(cups, bands, straps + ticket.cut)
  }

  with_it - sets_from(cups, bands, straps)
}

spec fn pieces_beside(db: State, ticket: Ticket, part: Part, with_others: Bool) -> Int {
  (lot, size) = (ticket.lot.code, ticket.size)
  waiting = db.pieces_in(Pile { lot, size, stage: :waiting, part })
  db.pieces_in(Pile { lot, size, stage: :finished, part })
    + db.pieces_in(Pile { lot, size, stage: :sewing, part })
    + if with_others and part != ticket.part { waiting } else { 0 }
}

spec fn sets_from(cups: Int, bands: Int, straps: Int) -> Int {
  min(cups / 2, min(bands, straps / 2))
}
