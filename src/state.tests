// These tests break each rule in rules.stet on purpose. The mutations never do, so nothing else
// would notice if a rule were weakened or removed.

const rose = Lot { shade: "Rose", color: "#c9748a" }
const kit = Kit { lot: "R-1", size: "34B" }
const waiting = Bundle { kit, part: :cup, cut: 10, since: Moment.epoch() }
const sewing = Bundle { ..waiting, stage: :sewing, sewer_id: "ann" }
const finished = Bundle { ..sewing, stage: :finished, good: 8 }

// Bundle 1 is waiting, Ann is sewing bundle 2, and she has finished the rest. Sue has released one
// set, from bundles 3, 4 and 5.
fn sample_state() -> State {
  var sample = State { last_bundle_number: 6 }
  sample.lots.insert("R-1", rose)
  for i, bundle in [waiting, sewing, finished] { sample.bundles.insert(i + 1, bundle) }
  sample.bundles.insert(4, Bundle { ..finished, part: :band })
  sample.bundles.insert(5, Bundle { ..finished, part: :strap })
  sample.bundles.insert(6, finished)
  _ = sample.release(kit, 1, by_sue) catch e { panic("{e}") }
  sample
}

table role_of(user_id: Str) -> Role {
  "admin" => :admin
  "sue"   => :supervisor
  else    => :sewer
}

// The first rule that this user's edit breaks.
fn broken_rule(user_id: Str, make_edit: fn(edit State), before: State) -> Text? {
  var after = copy before
  var tx = saved_state.fake_tx(user_id, Moment.epoch(), role_of(user_id).rank())
  make_edit(edit after)
  saved_state.run_rules(before, after, edit tx)
  tx.broken_rule.map(rule => Text(rule.text()))
}

fn is_allowed(user_id: Str, make_edit: fn(edit State), before: State? = none) -> Bool {
  broken_rule(user_id, make_edit, before else sample_state()) is none
}

// A bad edit often breaks several rules, so each test gives some words from the one that it means.
fn breaks(words: Str, user_id: Str, make_edit: fn(edit State), before: State? = none) -> Bool {
  broken_rule(user_id, make_edit, before else sample_state())?.contains(words) == true
}

test "only a supervisor sets someone else's name" {
  expect is_allowed(each("ann", "sue"), db => db.names.put("ann", "Ann"))
  expect breaks("someone else's name", "bo", db => db.names.put("ann", "Ann"))
}

// Adds an account, and returns its id.
fn add_member(edit tx: saved_state.Tx, name: Str, role: Role) -> Text {
  id = members.add_account(edit tx, "{name}@example.com", members.no_password(), database).id
  members.set_role(edit tx, id, role.rank(), members.allowed_by_app(), database)
  id
}

test "nobody joins by an invitation that its sender could no longer send" {
  (sender, is_disabled, role, may_join) = each(
    (Role.admin, false, Role.admin, true),
    (Role.supervisor, false, Role.sewer, true),
    (Role.admin, true, Role.sewer, false),
    (Role.supervisor, false, Role.supervisor, false),
    (Role.sewer, false, Role.sewer, false),
  )
  var tx = saved_state.fake_tx("", Moment.epoch()), before = State {}
  (sender_id, id) = (add_member(edit tx, "sue", sender), add_member(edit tx, "ann", role))
  if is_disabled {
    members.disable(edit tx, sender_id, members.allowed_by_app(), database)
  }

  before.invitations.put(id, OpenInvitation { sender_id, role })
  saved_state.run_rules(before, State {}, edit tx)
  expect tx.broken_rule.map(rule => rule.text().contains("could no longer send"))
    == if may_join { none } else { true }
}

test "only a supervisor changes a lot, and none is erased" {
  expect is_allowed("sue", db => db.lots.put("R-2", rose))
  expect breaks("changes a lot", "ann", db => db.lots.put("R-2", rose))
  expect breaks("none is erased", "sue", db => db.lots.remove("R-1"))
}

// ## Bundles

// Saves any bundle at all under the next number.
fn force_entry(edit db: State, bundle: Bundle) {
  db.last_bundle_number += 1
  db.bundles.put(db.last_bundle_number, bundle)
}

test "only a supervisor enters or removes a bundle, and only while it waits" {
  expect is_allowed("sue", db => force_entry(edit db, waiting))
  expect is_allowed("sue", db => db.bundles.remove(1))
  expect breaks("enters or removes", "ann", db => force_entry(edit db, waiting))
  expect breaks("enters or removes", "ann", db => db.bundles.remove(1))
  expect breaks("while it waits", "sue", db => force_entry(edit db, finished))
  expect breaks("while it waits", "sue", db => db.bundles.remove(each(2, 6)))
}

test "a bundle's cut never changes" {
  changed = each(
    Bundle { ..waiting, cut: 11 },
    Bundle { ..waiting, part: :strap },
    Bundle { ..waiting, kit: Kit { ..kit, size: "36B" } },
  )
  expect breaks("its cut never changes", "sue", db => db.bundles.put(1, changed))
}

test "a bundle's dye lot exists" {
  stray = Bundle { ..waiting, kit: Kit { ..kit, lot: "R-9" } }
  expect breaks("dye lot exists", "sue", db => force_entry(edit db, stray))
}

test "a bundle's number is never used again" {
  var removed = sample_state()
  removed.bundles.remove(1)
  expect breaks("never used again", "sue", db => db.bundles.put(1, waiting), before: removed)
  expect breaks("never used again", "sue", db => { db.last_bundle_number -= 1 })
  expect breaks("above the last one", "sue", db => db.bundles.put(7, waiting))
}

test "a closed lot takes no new bundles, but those that it has can still be sewn" {
  var closed = sample_state()
  closed.lots.put("R-1", Lot { ..rose, is_closed: true })
  expect breaks("a closed lot", "sue", db => force_entry(edit db, waiting), before: copy closed)
  expect is_allowed("ann", db => db.bundles.put(1, sewing), before: closed)
}

test "a bundle has only one sewer, who claimed it" {
  expect is_allowed("ann", db => db.bundles.put(1, sewing))
  expect breaks("who claimed it", each("bo", "sue"), db => db.bundles.put(1, sewing))
  expect breaks("only one sewer", each("ann", "bo", "sue"), db => {
    db.bundles.put(2, Bundle { ..sewing, sewer_id: "bo" })
  })
}

test "only its sewer finishes a bundle, and it stays finished" {
  rule = "only its sewer finishes"
  expect is_allowed("ann", db => db.bundles.put(2, finished))
  expect breaks(rule, each("bo", "sue"), db => db.bundles.put(2, finished))
  expect breaks(rule, "ann", db => db.bundles.put(1, finished))
  reopened = each(waiting, sewing)
  expect breaks(rule, each("ann", "sue"), db => db.bundles.put(6, reopened))
}

test "only its sewer or a supervisor puts a bundle back or recounts it" {
  user_id = each("ann", "sue")
  expect is_allowed(user_id, db => db.bundles.put(2, waiting))
  expect is_allowed(user_id, db => force_count(edit db, 9, correction_by(user_id)))
  rule = "put it back or recount it"
  expect breaks(rule, "bo", db => db.bundles.put(2, waiting))
  expect breaks(rule, "bo", db => force_count(edit db, 9, correction_by("bo")))
}

fn correction_by(user_id: Str, good_before: Size = 8) -> Correction {
  made = Stamp { user_id, at: Moment.epoch() }
  Correction { made, is_by_supervisor: user_id == "sue", good_before }
}

// Saves any count and any record of it in bundle 3, which begins with 8 good.
fn force_count(edit db: State, good: Size, correction: Correction?) {
  db.bundles.put(3, Bundle { ..finished, good, released: 2, correction })
}

test "a sewer never changes a count that a supervisor has corrected" {
  var corrected = sample_state()
  force_count(edit corrected, 6, correction_by("sue"))
  good = each(5, 8)
  expect is_allowed(
    "sue",
    db => force_count(edit db, good, correction_by("sue", 6)),
    copy corrected,
  )
  expect breaks(
    "a sewer never",
    "ann",
    db => force_count(edit db, good, correction_by("ann", 6)),
    copy corrected,
  )
  expect breaks(
    "records the latest",
    each("ann", "sue"),
    db => force_count(edit db, 6, none),
    corrected,
  )
}

test "a bundle records the latest change to its count, truly, and nothing else" {
  (rule, honest) = ("records the latest", correction_by("sue"))
  records: List<Correction?> = [
    none,
    Correction { ..honest, is_by_supervisor: false },
    Correction { ..honest, good_before: 7 },
    Correction { ..honest, made: Stamp { ..honest.made, user_id: "ann" } },
    Correction { ..honest, made: Stamp { ..honest.made, at: honest.made.at + 1h } },
  ]
  for record in records {
    expect breaks(rule, "sue", db => force_count(edit db, 9, record))
  }

  expect breaks(rule, "sue", db => force_count(edit db, 8, honest))
}

// ## Releases

const by_sue = Stamp { user_id: "sue", at: Moment.epoch() }
const one_set = Release { kit, sets: 1, made: by_sue }
const taken_back = Release { ..one_set, taken_back: by_sue }

// Records a pick without any of `release`'s checks.
fn force_pick(edit db: State, release: Int, bundle: Int, part: Part, pieces: Size) {
  db.picks.put((release, bundle), Pick { release, bundle, part, pieces })
  _ = db.bundles.update(bundle, row => { row.released += pieces })
}

// Records release 2, as one set from the cups in bundle 3, the bands in 4 and the straps in 5.
fn force_release(
  edit db: State,
  release: Release = one_set,
  cups: Size = 2,
  bands: Size = 1,
  straps: Size = 2,
) {
  db.releases.put(2, release)
  force_pick(edit db, 2, 3, :cup, cups)
  force_pick(edit db, 2, 4, :band, bands)
  force_pick(edit db, 2, 5, :strap, straps)
}

test "only a supervisor makes a release, and only in their own name" {
  by_ann = Release { ..one_set, made: Stamp { ..by_sue, user_id: "ann" } }
  expect is_allowed("sue", db => force_release(edit db))
  expect breaks(
    "makes a release",
    each("ann", "sue"),
    db => force_release(edit db, release: by_ann),
  )
}

test "a release is taken back in the supervisor's own name" {
  undone = Release { ..one_set, taken_back: Stamp { ..by_sue, user_id: "ann" } }
  expect breaks("taken back once", each("ann", "sue"), db => db.releases.put(1, undone))
}

test "only an admin takes back a release that's 24 hours old" {
  (age, is_old) =
    each((-1h, false), (24h - 1ms, false), (24h, true), (24h + 1ms, true), (9000h, true))
  var aged = sample_state()
  aged.releases.put(1, Release { ..one_set, made: Stamp { ..by_sue, at: by_sue.at - age } })
  expect aged.saved_release(1).is_old(by_sue.at) == is_old
  expect is_allowed("admin", db => db.take_back(1, Stamp { ..by_sue, user_id: "admin" }), copy aged)
  expect is_allowed("sue", db => db.take_back(1, by_sue), copy aged) == not is_old
  expect breaks("24 hours old", "sue", db => db.take_back(1, by_sue), aged) == is_old
}

test "a release is dated by the server's clock" {
  postdated = Release { ..one_set, made: Stamp { ..by_sue, at: by_sue.at + 1h } }
  expect breaks("the server's clock", "sue", db => force_release(edit db, release: postdated))
}

test "a release isn't edited or erased" {
  backdated = Release { ..one_set, made: Stamp { ..by_sue, at: Moment.epoch() + 1h } }
  expect breaks("all that can happen to it", "sue", db => db.releases.put(1, backdated))
  expect breaks("all that can happen to it", "sue", db => db.releases.remove(1))
}

test "a release keeps its pieces until it's taken back" {
  expect breaks("keeps its pieces", "sue", db => force_return(edit db, 3))
  expect breaks("keeps its pieces", "sue", db => db.picks.remove((1, 3)))
  expect is_allowed("sue", db => {
    db.releases.put(1, taken_back)
    for bundle in [3, 4, 5] { force_return(edit db, bundle) }
  })
}

test "a release that's taken back holds no pieces" {
  returned = each(0..3)
  expect breaks("holds no pieces", "sue", db => {
    db.releases.put(1, taken_back)
    for bundle in 3..3 + returned { force_return(edit db, bundle) }
  })
}

test "a release that's taken back stays so, and gets no more pieces" {
  var undone = sample_state()
  undone.take_back(1, by_sue)
  changed = each(one_set, Release { ..one_set, taken_back: Stamp { ..by_sue, at: by_sue.at + 1h } })
  expect breaks("taken back once", "sue", db => db.releases.put(1, changed), before: copy undone)
  bundle = each(3, 6)
  expect breaks("none afterward", "sue", db => force_pick(edit db, 1, bundle, :cup, 2), undone)
}

test "a release isn't taken back before it's made" {
  expect breaks("taken back once", "sue", db => force_release(edit db, release: taken_back))
}

// Returns what release 1 took from this bundle.
fn force_return(edit db: State, bundle: Int) {
  _ = db.picks.update((1, bundle), pick => { pick.is_returned = true })
  _ = db.bundles.update(bundle, row => { row.released = 0 })
}

test "a pick is filed under its release and bundle" {
  expect breaks("is filed under", "sue", db => {
    force_release(edit db)
    db.picks.remove((2, 3))
    db.picks.put(each((9, 3), (2, 6)), Pick { release: 2, bundle: 3, part: :cup, pieces: 2 })
  })
}

test "no piece is in two releases" {
  expect breaks("in two releases", "sue", db => {
    force_release(edit db)
    _ = db.bundles.update(3, bundle => { bundle.released = 2 })
  })
}

test "a released set has the right pieces, in its own size and lot" {
  expect breaks("two cups", "sue", db => force_release(edit db, cups: each(1, 3)))
  expect breaks("one band", "sue", db => force_release(edit db, bands: each(0, 2)))
  expect breaks("two straps", "sue", db => force_release(edit db, straps: each(1, 3)))
  other = Release { ..one_set, kit: each(Kit { ..kit, size: "36B" }, Kit { ..kit, lot: "R-2" }) }
  expect breaks("its size and lot", "sue", db => force_release(edit db, release: other))
}

// ## Orders

fn wanting(sets: WantedCount, released: Size = 0, size: Str = "34B") -> Order {
  lines = Map.of([size], it => (Text(it), OrderLine { wanted: sets, released }))
  Order { customer: "Iris", shade: "ROSE", due: time.date(Moment.epoch()), lines }
}

fn with_order(order: Order) -> State {
  var sample = sample_state()
  sample.orders.put(1, order)
  sample
}

test "only a supervisor enters or changes an order, and none is erased or given to another" {
  (rule, ordered) = ("enters or changes an order", with_order(wanting(5)))
  number = each(1, 2)
  expect is_allowed("sue", db => db.orders.put(number, wanting(6)), copy ordered)
  expect breaks(rule, "ann", db => db.orders.put(number, wanting(6)), copy ordered)
  expect breaks(rule, "sue", db => db.orders.remove(1), copy ordered)
  other = each(Order { ..wanting(5), customer: "Vera" }, Order { ..wanting(5), shade: "Navy" })
  expect breaks(rule, "sue", db => db.orders.put(1, other), ordered)
}

test "cancelling is final" {
  cancelled = Order { ..wanting(5), is_cancelled: true }
  expect is_allowed("sue", db => db.orders.put(1, cancelled), with_order(wanting(5)))
  var wider = copy cancelled
  wider.lines["36C"] = OrderLine { wanted: 1 }
  changes: List<Order> = [
    wanting(5),
    wider,
    Order { ..wanting(6), is_cancelled: true },
    Order { ..wanting(5, size: "36C"), is_cancelled: true },
    Order { ..cancelled, due: time.date(Moment.epoch() + 24h) },
  ]
  for changed in changes {
    expect breaks(
      "cancelling is final",
      "sue",
      db => db.orders.put(1, changed),
      with_order(cancelled),
    )
  }
}

// Records release 2 for order 1, and saves the order as it's given.
fn force_release_for(edit db: State, order: Order) {
  force_release(edit db, release: Release { ..one_set, order: 1 })
  db.orders.put(1, order)
}

test "a release's order has its lot's shade, and isn't cancelled" {
  rule = "its lot's shade"
  expect is_allowed("sue", db => force_release_for(edit db, wanting(5, 1)), with_order(wanting(5)))
  other = each(Order { ..wanting(5), shade: "Navy" }, Order { ..wanting(5), is_cancelled: true })
  counted = Order { ..other, lines: wanting(5, 1).lines }
  expect breaks(rule, "sue", db => force_release_for(edit db, counted), with_order(other))
  expect breaks(rule, "sue", db => force_release(edit db, release: Release { ..one_set, order: 1 }))
}

test "an order's released sets are those in its standing releases" {
  (rule, ordered) = ("its standing releases", with_order(wanting(5)))
  miscounted = each(wanting(5), wanting(5, 2), wanting(5, 1, "36C"))
  expect breaks(rule, "sue", db => force_release_for(edit db, miscounted), copy ordered)
  expect breaks(rule, "sue", db => db.orders.put(each(1, 2), wanting(5, 1)), copy ordered)

  var released = ordered
  force_release_for(edit released, wanting(5, 1))
  forgetful = each(wanting(5), wanting(5, size: "36C"))
  expect breaks(rule, "sue", db => db.orders.put(1, forgetful), copy released)
  expect is_allowed("sue", db => db.take_back(2, by_sue), copy released)
  expect breaks(rule, "sue", db => {
    db.take_back(2, by_sue)
    db.orders.put(1, wanting(5, 1))
  }, released)
}
