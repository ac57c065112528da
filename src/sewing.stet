// What a sewer does with a bundle. Changes are saved one at a time, so of two people who claim the
// same bundle, the second finds it taken.
must only panic explicitly  // So each step is proved to keep Bundle's `where`.

import calls { Edit, Seen }
import server/backend { Tx, User }
import ./state { Bundle, Caller, Correction, Stamp, State }
import ./tickets { Ticket }

pub type GoodCount = Int where it >= 0, "Enter how many pieces are good, from 0 up."

export query ticket(user: User, db: State, number: Int) -> Ticket {
  db.ticket(Caller.of(user), number)
}

// A bundle's cut never changes, so its number says all that the sewer saw.
export mutation start(edit db: State, edit tx: Tx, number: Int) {
  claim succeeds == (old db).is_waiting(number)
  claim if succeeds { is_being_sewn_by(db.bundle(number), tx.user_id) }

  bundle = db.bundle_for(Caller.making(tx), :start, number)
  db.put_bundle(number, Bundle { ..bundle, stage: :sewing, since: tx.now, sewer_id: tx.user_id })
}

export mutation finish(edit db: State, edit tx: Tx, number: Int, good: GoodCount) {
  spec was = (old db).bundle(number)
  claim succeeds == (is_being_sewn_by(was, tx.user_id) and was is some(it) and good <= it.cut)
  claim if succeeds {
    db.bundle(number) is some(it) and it.stage == :finished and it.good == good
  }

  bundle = db.bundle_for(Caller.making(tx), :finish, number)
  check_count(bundle, good)
  db.put_bundle(number, Bundle { ..bundle, stage: :finished, since: tx.now, good })
}

// This takes the ticket that was shown, so that a supervisor who means to free one sewer's bundle
// doesn't take it from another who has claimed it since.
export mutation put_back(edit db: State, edit tx: Tx, seen: Seen<Ticket>) {
  claim if succeeds { db.is_waiting(seen.value.number) }

  (caller, number) = (Caller.making(tx), seen.value.number)
  bundle = db.bundle_for(caller, :put_back, number)
  seen.check_unchanged(db.ticket(caller, number))
  db.put_bundle(number, bundle.put_back(tx.now))
}

pub data Recount { good: GoodCount }

// Corrects a finished bundle's count of good pieces. One that leaves it as it was saves nothing.
export mutation recount(
  edit db: State,
  edit tx: Tx,
  number: Int,
  change: Edit<Recount>,
) -> Recount {
  claim if succeeds { db.bundle(number) is some(it) and it.good == result.good }

  caller = Caller.making(tx)
  bundle = db.bundle_for(caller, :recount, number)
  counted = change.over(Recount { good: bundle.good })
  check_count(bundle, counted.good)
  if counted.good == bundle.good { return counted }
  correction = Correction {
    made: Stamp { user_id: caller.id, at: tx.now },
    is_by_supervisor: caller.is_supervisor,
    good_before: bundle.good,
  }

  db.put_bundle(number, Bundle { ..bundle, good: counted.good, correction })
  counted
}

fn check_count(bundle: Bundle, good: GoodCount) {
  claim succeeds == (bundle.released <= good <= bundle.cut)

  if good > bundle.cut {
    fail calls.invalid("This bundle only has {bundle.part.counted(bundle.cut)}.", field: "good")
  }

  if good < bundle.released {
    gone = bundle.part.counted(bundle.released)
    fail calls.invalid("Assembly already has {gone} from this bundle.", field: "good")
  }
}

spec fn is_being_sewn_by(saved: Bundle?, user_id: Text) -> Bool {
  saved is some(bundle) and bundle.stage == :sewing and bundle.sewer_id == user_id
}
