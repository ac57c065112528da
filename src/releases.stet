// Sending sets to assembly, and the record of what was sent.
import calls
import fields
import extra/data_table { Query, ServerPage }
import server/backend { Now, Staff, Tx, User }
import ../share/codes { BraSize }
import ../share/searching { Reference, Search }
import ../share/sets { Part }
import ../share/takers { Demand, Taker }
import ./account
import ./board
import ./lots { DyeLot }
import ./paging
import ./planning { Goods }
import ./roles { Role }
import ./state { Caller, Kit, Release, Stamp, State }

pub type SetCount = state.SetCount

// Who did something, by name, and when.
pub data Signed { name: Text, at: Moment }

pub data ForOrder { number: Int, customer: Text }

// `order` is none for stock.
pub data Slip {
  key number: Int,
  lot: DyeLot,
  size: Text,
  sets: Int,
  order: ForOrder?,
  made: Signed,
  taken_back: Signed?,
}

pub Slip is fields.Fields

pub data PickLine { key bundle: Int, part: Part, pieces: Int }

// A release, with the bundles that its pieces come from.
pub data PickList { slip: Slip, lines: List<PickLine> }

// The orders that a release from this lot could be for.
export query demand(staff: Staff, db: State, lot: Text, size: BraSize) -> Demand {
  if not db.lots.has(lot) { fail calls.not_found("There's no such dye lot.") }
  (plan, goods) = (board.plan_for(db, Caller.of(User.of_staff(staff))), Goods.in_lot(db, lot, size))
  needs = plan.needs.filter(need => need.goods == goods and need.line.needed() > 0)
  Demand {
    ready: plan.supply(goods).ready,
    takers: needs.map(need => Taker {
      number: need.order.number,
      customer: db.listed_order(need.order.number).customer,
      due: need.order.due,
      ahead: need.ahead,
      needed: need.line.needed(),
    }),
  }
}

// Returns the release's number. With no order, it's for stock.
export mutation release(
  _: Staff,
  edit db: State,
  edit tx: Tx,
  lot: Text,
  size: BraSize,
  sets: SetCount,
  order: Int? = none,
) -> Int {
  claim succeeds
    == ((old db).has_ready(lot, size, sets) and (old db).takes(order, Kit { lot, size }, sets))
  claim if succeeds {
    db.releases.row(result) is some(it)
      and it.kit == Kit { lot, size }
      and it.sets == sets
      and it.order == order
  }

  db.release(Kit { lot, size }, sets, Stamp { user_id: tx.user_id, at: tx.now }, order)
}

// A release never changes, so its number says all that the supervisor saw.
export mutation take_back(_: Staff, edit db: State, edit tx: Tx, number: Int) {
  saved = db.saved_release(number)
  if saved.taken_back is none and Caller.making(tx).is_too_late_for(saved, tx.now) {
    fail calls.forbidden(
      "Release {number} is 24 hours old or more, so only an admin can take it back."
    )
  }

  db.take_back(number, Stamp { user_id: tx.user_id, at: tx.now })
}

// Once a release is old, it's too late for anyone but an admin to take it back.
pub data Age { is_old: Bool, is_too_late: Bool }

// This isn't in the pick list, which can be long, since a query that takes `now` is polled.
export query age(staff: Staff, db: State, now: Now, number: Int) -> Age {
  (caller, saved) = (Caller.of(User.of_staff(staff)), db.saved_release(number))
  Age { is_old: saved.is_old(now), is_too_late: caller.is_too_late_for(saved, now) }
}

export query pick_list(_: Staff, db: State, number: Int) -> PickList {
  PickList { slip: slip(db, number, db.saved_release(number)), lines: pick_lines(db, number) }
}

fn pick_lines(db: State, release: Int) -> List<PickLine> {
  picks = db.picks.all().under(release).values().sorted_by(pick => Int(pick.part))
  picks.map(pick => PickLine { bundle: pick.bundle, part: pick.part, pieces: pick.pieces })
}

// `sewer` is a name, or none if the caller isn't to know.
pub data SewnLine { pick: PickLine, sewer: Text? }

// A release as its order's screen shows it. Sewers get this too, so unlike a Slip it doesn't say
// who made the release or took it back.
pub data OrderRelease {
  key number: Int,
  made_at: Moment,
  size: Text,
  lot: DyeLot,
  sets: Int,
  is_taken_back: Bool,
  lines: List<SewnLine>,
}

// What went into an order, newest first.
export query for_order(user: User, db: State, order: Int) -> List<OrderRelease> {
  claim if succeeds { db.lists_releases_for(order, result.map(it => it.number)) }
  claim if succeeds {
    every it in result { is_as_saved(db, it) }
  }

  // An empty floor has true counts, and rules.stet shows that every mutation keeps them so.
  claim if succeeds and db.has_true_order_counts() {
    every size: Text {
      standing_sets(result, size) == (db.order_line(order, size)?.released else 0)
    }
  }

  claim if succeeds {
    every it in result {
      every line in it.lines { names_its_sewer(db, user, line) }
    }
  }

  _ = db.saved_order(order)
  numbers = db.releases_for(order)
  var listed = List<OrderRelease>()
  for done, number in numbers {
    invariant listed.map(it => it.number) == numbers[..done]

    listed.push(order_release(db, user, number))
  }

  prove every size: Text { standing_sets(listed, size) == db.released_for(order, size) } by {
    list_adds_up(db, order, listed, size)
  }

  listed
}

spec fn is_as_saved(db: State, shown: OrderRelease) -> Bool {
  saved = db.releases.row(shown.number) else return false
  shown.made_at == saved.made.at
    and shown.size == saved.kit.size
    and shown.lot.code == saved.kit.lot
    and shown.sets == saved.sets
    and shown.is_taken_back == (saved.taken_back is not none)
}

spec fn standing_sets(listed: [OrderRelease], size: Text) -> Int {
  listed.sum(it => if it.size == size and not it.is_taken_back { it.sets } else { 0 })
}

proof fn list_adds_up(db: State, order: Int, listed: [OrderRelease], size: Text) {
  require db.lists_releases_for(order, listed.map(it => it.number))
  require every it in listed { is_as_saved(db, it) }
  claim standing_sets(listed, size) == db.released_for(order, size)

  db.releases_add_up(order, listed.map(it => it.number), size)
  prove every it in listed { listed.map(shown => shown.number).has(it.number) }
  sum_same(
    listed,
    it => if it.size == size and not it.is_taken_back { it.sets } else { 0 },
    it => state.release_gives(db.releases.row(it.number), order, size),
  )
}

// Who sewed a finished bundle is told to that sewer and the supervisors, and to nobody else.
spec fn names_its_sewer(db: State, user: User, line: SewnLine) -> Bool {
  bundle = db.bundle(line.pick.bundle) else return false
  id = bundle.sewer_id else return line.sewer is none
  may_know = bundle.stage != :finished or id == user.id or user.role >= Role.supervisor.rank()
  line.sewer == if may_know { db.names.row(id) } else { none }
}

fn order_release(db: State, user: User, number: Int) -> OrderRelease {
  claim if succeeds { result.number == number and is_as_saved(db, result) }
  claim if succeeds {
    every line in result.lines { names_its_sewer(db, user, line) }
  }

  (caller, saved) = (Caller.of(user), db.saved_release(number))
  var lines = List<SewnLine>()
  for pick in pick_lines(db, number) {
    lines.push(SewnLine { pick, sewer: db.sewn_by(caller, pick.bundle) })
  }

  OrderRelease {
    number,
    made_at: saved.made.at,
    size: saved.kit.size,
    lot: lots.dye_lot(db, saved.kit.lot),
    sets: saved.sets,
    is_taken_back: saved.taken_back is not none,
    lines,
  }
}

// Newest first.
export query history(_: Staff, db: State, query: Query) -> ServerPage<Slip> {
  numbers = find_releases(db, Search(query.search_words()))
  paging.page_of(query, numbers, number => slip(db, number, db.saved_release(number)))
}

fn find_releases(db: State, search: Search) -> List<Int> {
  var numbers = List<Int>()
  for row in db.releases.all().reversed() {
    saved = row.value()
    var references: List<Reference> = [Reference { noun: :release, number: row.key() }]
    if saved.order is some(number) { references.push(Reference { noun: :order, number }) }
    is_found = search.finds(references, () => [
      if saved.taken_back is none { "" } else { "Taken back" },
      saved.kit.size,
      saved.kit.lot,
      lots.dye_lot(db, saved.kit.lot).look.shade,
      if saved.order is none { "Stock" } else { "" },
      account.name_of(db, saved.made.user_id),
    ])

    if is_found { numbers.push(row.key()) }
  }

  numbers
}

fn slip(db: State, number: Int, saved: Release) -> Slip {
  Slip {
    number,
    lot: lots.dye_lot(db, saved.kit.lot),
    size: saved.kit.size,
    sets: saved.sets,
    order: saved.order.map(it => ForOrder { number: it, customer: db.listed_order(it).customer }),
    made: signed(db, saved.made),
    taken_back: saved.taken_back.map(stamp => signed(db, stamp)),
  }
}

fn signed(db: State, stamp: Stamp) -> Signed {
  Signed { name: account.name_of(db, stamp.user_id), at: stamp.at }
}
