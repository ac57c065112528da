// These tests break each rule in rules.stet on purpose. The mutations never do, so nothing else
// would notice if a rule were weakened or removed.

const rose = Lot { shade: "Rose", color: "#c9748a" }

fn sample_state() -> State {
  var sample = State {}
  sample.lots.insert("R-1", rose)
  sample
}

// Whether the rules let this user make this edit. Sue is a supervisor, and the rest are sewers.
fn is_allowed(user_id: Str, make_edit: fn(edit State)) -> Bool {
  role: Role = if user_id == "sue" { :supervisor } else { :sewer }
  before = sample_state()
  var after = copy before, tx = saved_state.fake_tx(user_id, Moment.epoch(), role.rank())
  make_edit(edit after)
  saved_state.run_rules(before, after, edit tx)
  tx.broken_rule is none
}

test "only a supervisor sets someone else's name" {
  expect is_allowed(each("ann", "sue"), db => db.names.put("ann", "Ann"))
  expect not is_allowed("bo", db => db.names.put("ann", "Ann"))
}

test "only a supervisor changes a lot, and none is erased" {
  expect is_allowed("sue", db => db.lots.put("R-2", rose))
  expect not is_allowed("ann", db => db.lots.put("R-2", rose))
  expect not is_allowed("sue", db => db.lots.remove("R-1"))
}
