// Sending sets to assembly, and the record of what was sent.
import calls
import fields
import extra/data_table { Query, ServerPage }
import server/backend { Now, Staff, Tx, User }
import ../share/codes { BraSize }
import ../share/searching { Reference, Search }
import ../share/sets { Part }
import ../share/takers { Demand, Taker }
import ./account
import ./board
import ./lots { DyeLot }
import ./order_releases { OrderRelease }
import ./paging
import ./planning { Goods }
import ./state { Caller, Kit, Release, Stamp, State }

pub type SetCount = state.SetCount

// Who did something, by name, and when.
pub data Signed { name: Text, at: Moment }

pub data ForOrder { number: Int, customer: Text }

// `order` is none for stock.
pub data Slip {
  key number: Int,
  lot: DyeLot,
  size: Text,
  sets: Int,
  order: ForOrder?,
  made: Signed,
  taken_back: Signed?,
}

pub Slip is fields.Fields

pub data PickLine { key bundle: Int, part: Part, pieces: Int }

// A release, with the bundles that its pieces come from.
pub data PickList { slip: Slip, lines: List<PickLine> }

// The orders that a release from this lot could be for.
export query demand(staff: Staff, db: State, lot: Text, size: BraSize) -> Demand {
  if not db.lots.has(lot) { fail calls.not_found("There's no such dye lot.") }
  (plan, goods) = (board.plan_for(db, Caller.of_staff(staff)), Goods.in_lot(db, lot, size))
  needs = plan.needs.filter(need => need.goods == goods and need.line.needed() > 0)
  Demand {
    ready: plan.supply(goods).ready,
    takers: needs.map(need => Taker {
      number: need.order.number,
      customer: db.listed_order(need.order.number).customer,
      due: need.order.due,
      ahead: need.ahead,
      needed: need.line.needed(),
    }),
  }
}

// Returns the release's number. With no order, it's for stock.
export mutation release(
  _: Staff,
  edit db: State,
  edit tx: Tx,
  lot: Text,
  size: BraSize,
  sets: SetCount,
  order: Int? = none,
) -> Int {
  claim succeeds
    == ((old db).has_ready(lot, size, sets) and (old db).takes(order, Kit { lot, size }, sets))
  claim if succeeds {
    db.releases.row(result) is some(it)
      and it.kit == Kit { lot, size }
      and it.sets == sets
      and it.order == order
  }

  db.release(Kit { lot, size }, sets, Stamp { user_id: tx.user_id, at: tx.now }, order)
}

// A release never changes, so its number says all that the supervisor saw.
export mutation take_back(_: Staff, edit db: State, edit tx: Tx, number: Int) {
  saved = db.saved_release(number)
  if saved.taken_back is none and Caller.making(tx).is_too_late_for(saved, tx.now) {
    fail calls.forbidden(
      "Release {number} is 24 hours old or more, so only an admin can take it back."
    )
  }

  db.take_back(number, Stamp { user_id: tx.user_id, at: tx.now })
}

// Once a release is old, it's too late for anyone but an admin to take it back.
pub data Age { is_old: Bool, is_too_late: Bool }

// This isn't in the pick list, which can be long, since a query that takes `now` is polled.
export query age(staff: Staff, db: State, now: Now, number: Int) -> Age {
  (caller, saved) = (Caller.of_staff(staff), db.saved_release(number))
  Age { is_old: saved.is_old(now), is_too_late: caller.is_too_late_for(saved, now) }
}

export query pick_list(_: Staff, db: State, number: Int) -> PickList {
  PickList { slip: slip(db, number, db.saved_release(number)), lines: pick_lines(db, number) }
}

pub fn pick_lines(db: State, release: Int) -> List<PickLine> {
  picks = db.picks.all().under(release).values().sorted_by(pick => Int(pick.part))
  picks.map(pick => PickLine { bundle: pick.bundle, part: pick.part, pieces: pick.pieces })
}

// What went into an order, newest first. Sewers may ask for this too.
export query for_order(user: User, db: State, order: Int) -> List<OrderRelease> {
  claim if succeeds { order_releases.is_true_list(db, user, order, result) }

  order_releases.list(db, user, order)
}

// Newest first.
export query history(_: Staff, db: State, query: Query) -> ServerPage<Slip> {
  numbers = find_releases(db, Search(query.search_words()))
  paging.page_of(query, numbers, number => slip(db, number, db.saved_release(number)))
}

fn find_releases(db: State, search: Search) -> List<Int> {
  var numbers = List<Int>()
  for row in db.releases.all().reversed() {
    saved = row.value()
    var references: List<Reference> = [Reference { noun: :release, number: row.key() }]
    if saved.order is some(number) { references.push(Reference { noun: :order, number }) }
    is_found = search.finds(references, () => [
      if saved.taken_back is none { "" } else { "Taken back" },
      saved.kit.size,
      saved.kit.lot,
      lots.dye_lot(db, saved.kit.lot).look.shade,
      if saved.order is none { "Stock" } else { "" },
      account.name_of(db, saved.made.user_id),
    ])

    if is_found { numbers.push(row.key()) }
  }

  numbers
}

fn slip(db: State, number: Int, saved: Release) -> Slip {
  Slip {
    number,
    lot: lots.dye_lot(db, saved.kit.lot),
    size: saved.kit.size,
    sets: saved.sets,
    order: saved.order.map(it => ForOrder { number: it, customer: db.listed_order(it).customer }),
    made: signed(db, saved.made),
    taken_back: saved.taken_back.map(stamp => signed(db, stamp)),
  }
}

fn signed(db: State, stamp: Stamp) -> Signed {
  Signed { name: account.name_of(db, stamp.user_id), at: stamp.at }
}
