// These tests break each rule in rules.stet on purpose. The mutations never do, so nothing else
// would notice if a rule were weakened or removed.

const rose = Lot { shade: "Rose", color: "#c9748a" }
const kit = Kit { lot: "R-1", size: "34B" }
const waiting = Bundle { kit, part: :cup, cut: 10, since: Moment.epoch() }
const sewing = Bundle { ..waiting, stage: :sewing, sewer_id: "ann" }
const finished = Bundle { ..sewing, stage: :finished, good: 8 }

// Bundle 1 is waiting, Ann is sewing bundle 2, and she has finished bundle 3.
fn sample_state() -> State {
  var sample = State {}
  sample.lots.insert("R-1", rose)
  for i, bundle in [waiting, sewing, finished] { sample.bundles.insert(i + 1, bundle) }
  sample
}

// Whether the rules let this user make this edit. Sue is a supervisor, and the rest are sewers.
fn is_allowed(user_id: Str, make_edit: fn(edit State)) -> Bool {
  role: Role = if user_id == "sue" { :supervisor } else { :sewer }
  before = sample_state()
  var after = copy before, tx = saved_state.fake_tx(user_id, Moment.epoch(), role.rank())
  make_edit(edit after)
  saved_state.run_rules(before, after, edit tx)
  tx.broken_rule is none
}

test "only a supervisor sets someone else's name" {
  expect is_allowed(each("ann", "sue"), db => db.names.put("ann", "Ann"))
  expect not is_allowed("bo", db => db.names.put("ann", "Ann"))
}

test "only a supervisor changes a lot, and none is erased" {
  expect is_allowed("sue", db => db.lots.put("R-2", rose))
  expect not is_allowed("ann", db => db.lots.put("R-2", rose))
  expect not is_allowed("sue", db => db.lots.remove("R-1"))
}

test "only a supervisor enters or removes a bundle, and only while it waits" {
  expect is_allowed("sue", db => db.bundles.put(9, waiting))
  expect is_allowed("sue", db => db.bundles.remove(1))
  expect not is_allowed("ann", db => db.bundles.put(9, waiting))
  expect not is_allowed("ann", db => db.bundles.remove(1))
  expect not is_allowed("sue", db => db.bundles.put(9, finished))
  expect not is_allowed("sue", db => db.bundles.remove(each(2, 3)))
}

test "a bundle's cut never changes" {
  changed = each(
    Bundle { ..waiting, cut: 11 },
    Bundle { ..waiting, part: :strap },
    Bundle { ..waiting, kit: Kit { ..kit, size: "36B" } },
  )
  expect not is_allowed("sue", db => db.bundles.put(1, changed))
}

test "a bundle's dye lot exists" {
  stray = Bundle { ..waiting, kit: Kit { ..kit, lot: "R-9" } }
  expect not is_allowed("sue", db => db.bundles.put(9, stray))
}

test "a bundle has only one sewer, who claimed it" {
  expect is_allowed("ann", db => db.bundles.put(1, sewing))
  expect not is_allowed(each("bo", "sue"), db => db.bundles.put(1, sewing))
  expect not is_allowed(each("ann", "bo", "sue"), db => {
    db.bundles.put(2, Bundle { ..sewing, sewer_id: "bo" })
  })
}

test "only its sewer finishes a bundle, and it stays finished" {
  expect is_allowed("ann", db => db.bundles.put(2, finished))
  expect not is_allowed(each("bo", "sue"), db => db.bundles.put(2, finished))
  expect not is_allowed("ann", db => db.bundles.put(1, finished))
  reopened = each(waiting, sewing)
  expect not is_allowed(each("ann", "sue"), db => db.bundles.put(3, reopened))
}

test "only its sewer or a supervisor puts a bundle back or recounts it" {
  (number, changed) = each((2, waiting), (3, Bundle { ..finished, good: 9 }))
  expect is_allowed(each("ann", "sue"), db => db.bundles.put(number, changed))
  expect not is_allowed("bo", db => db.bundles.put(number, changed))
}
