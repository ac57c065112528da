// The list of releases on an order's screen, which `releases.for_order` sends.
import server/backend { User }
import ./lots { DyeLot }
import ./releases { PickLine, pick_lines }
import ./roles { Role }
import ./state { Caller, State }

// `sewer` is a name, or none if the caller isn't to know.
pub data SewnLine { pick: PickLine, sewer: Text? }

// A release as its order's screen shows it. Sewers get this too, so unlike a Slip it doesn't say
// who made the release or took it back.
pub data OrderRelease {
  key number: Int,
  made_at: Moment,
  size: Text,
  lot: DyeLot,
  sets: Int,
  is_taken_back: Bool,
  lines: List<SewnLine>,
}

pub fn list(db: State, user: User, order: Int) -> List<OrderRelease> {
  claim if succeeds { is_true_list(db, user, order, result) }

  _ = db.saved_order(order)
  numbers = db.releases_for(order)
  var listed = List<OrderRelease>()
  for done, number in numbers {
    invariant listed.map(it => it.number) == numbers[..done]

    listed.push(order_release(db, user, number))
  }

  prove every size: Text { standing_sets(listed, size) == db.released_for(order, size) } by {
    list_adds_up(db, order, listed, size)
  }

  listed
}

fn order_release(db: State, user: User, number: Int) -> OrderRelease {
  claim if succeeds { result.number == number and is_as_saved(db, result) }
  claim if succeeds {
    every line in result.lines { names_its_sewer(db, user, line) }
  }

  (caller, saved) = (Caller.of(user), db.saved_release(number))
  var lines = List<SewnLine>()
  for pick in pick_lines(db, number) {
    lines.push(SewnLine { pick, sewer: db.sewn_by(caller, pick.bundle) })
  }

  OrderRelease {
    number,
    made_at: saved.made.at,
    size: saved.kit.size,
    lot: lots.dye_lot(db, saved.kit.lot),
    sets: saved.sets,
    is_taken_back: saved.taken_back is not none,
    lines,
  }
}

// ## What's claimed of the list

// An empty floor has true counts, and rules.stet shows that every mutation keeps them so.
pub spec fn is_true_list(db: State, user: User, order: Int, listed: [OrderRelease]) -> Bool {
  db.lists_releases_for(order, listed.map(it => it.number))
    and (every it in listed { is_as_saved(db, it) })
    and (if db.has_true_order_counts() {
      every size: Text {
        standing_sets(listed, size) == (db.order_line(order, size)?.released else 0)
      }
    })
    and (every it in listed {
      every line in it.lines { names_its_sewer(db, user, line) }
    })
}

spec fn is_as_saved(db: State, shown: OrderRelease) -> Bool {
  saved = db.releases.row(shown.number) else return false
  shown.made_at == saved.made.at
    and shown.size == saved.kit.size
    and shown.lot.code == saved.kit.lot
    and shown.sets == saved.sets
    and shown.is_taken_back == (saved.taken_back is not none)
}

spec fn standing_sets(listed: [OrderRelease], size: Text) -> Int {
  listed.sum(it => if it.size == size and not it.is_taken_back { it.sets } else { 0 })
}

// Who sewed a finished bundle is told to that sewer and the supervisors, and to nobody else.
spec fn names_its_sewer(db: State, user: User, line: SewnLine) -> Bool {
  bundle = db.bundle(line.pick.bundle) else return false
  id = bundle.sewer_id else return line.sewer is none
  may_know = bundle.stage != :finished or id == user.id or user.role >= Role.supervisor.rank()
  line.sewer == if may_know { db.names.row(id) } else { none }
}

proof fn list_adds_up(db: State, order: Int, listed: [OrderRelease], size: Text) {
  require db.lists_releases_for(order, listed.map(it => it.number))
  require every it in listed { is_as_saved(db, it) }
  claim standing_sets(listed, size) == db.released_for(order, size)

  db.releases_add_up(order, listed.map(it => it.number), size)
  prove every it in listed { listed.map(shown => shown.number).has(it.number) }
  sum_same(
    listed,
    it => if it.size == size and not it.is_taken_back { it.sets } else { 0 },
    it => state.release_gives(db.releases.row(it.number), order, size),
  )
}
