// Steps in the proofs of bundle_lists.stet, picking.stet and order_releases.stet. You needn't read
// these to know what's proved.
part of state

// ## Adding up bundles

spec fn State.bundle_gives(self, number: Int, pile: Pile) -> Int {
  if @bundles.row(number) is some(bundle) { bundle.pieces_in(pile) } else { 0 }
}

spec fn State.bundles_give(self, numbers: [Int], pile: Pile) -> Int {
  numbers.sum(number => @bundle_gives(number, pile))
}

// Some bundles hold all of a pile, if none is listed twice and those left out give it nothing.
// That's why it's enough to walk the index.
proof fn State.adds_up(self, numbers: [Int], pile: Pile) {
  require numbers.all_distinct(number => number)
  require every number: Int { @bundle_gives(number, pile) == 0 or numbers.has(number) }
  claim @bundles_give(numbers, pile) == @pieces_in(pile)

  prove @pieces_in(pile)
    == @bundles.contents().entry_list().sum(entry => entry.value.pieces_in(pile))

  rows_add_up(@bundles.contents(), numbers, bundle => bundle.pieces_in(pile))
  sum_same(
    numbers,
    number => @bundle_gives(number, pile),
    number => row_gives(@bundles.contents().get(number), bundle => bundle.pieces_in(pile)),
  )
}

spec fn row_gives<T>(row: T?, amount: pure fn(T) -> Int) -> Int {
  if row is some(it) { amount(it) } else { 0 }
}

// By induction, taking away one row at a time.
proof fn rows_add_up<T>(rows: SpecMap<Int, T>, numbers: [Int], amount: pure fn(T) -> Int) {
  require numbers.all_distinct(number => number)
  require every number: Int {
    row_gives(rows.get(number), amount) == 0 or numbers.has(number)
  }

  claim numbers.sum(number => row_gives(rows.get(number), amount))
    == rows.entry_list().sum(entry => amount(entry.value))

  if numbers.last() is some(last) {
    rows_add_up(rows.without(last), numbers[..numbers.size - 1], amount)
  }
}

// ## Adding up an order's releases

pub spec fn release_gives(row: Release?, order: Int, size: Text) -> Int {
  if row is some(release) { release.sets_toward(order, size) } else { 0 }
}

pub proof fn State.releases_add_up(self, order: Int, numbers: [Int], size: Text) {
  require @lists_releases_for(order, numbers)
  claim numbers.sum(it => release_gives(@releases.row(it), order, size))
    == @released_for(order, size)

  rows_add_up(@releases.contents(), numbers, release => release.sets_toward(order, size))
}

// ## Picking

// Whether this pile has lost that many pieces, and every other is as it was.
spec fn has_taken_only(after: State, before: State, from: Pile, count: Int) -> Bool {
  every pile: Pile {
    after.pieces_in(pile) == before.pieces_in(pile) - if pile == from { count } else { 0 }
  }
}

// Whether this release has gained that many of this part, and no release has gained anything else.
spec fn has_picked_only(after: State, before: State, release: Int, part: Part, count: Int) -> Bool {
  every number: Int {
    every other: Part {
      picked(after, before, number, other)
        == if number == release and other == part { count } else { 0 }
    }
  }
}

// The saved rule is about all the releases at once. This lets a proof take them one at a time.
proof fn picks_follow_sets(before: State, after: State, count: u8, part: Part) {
  require after.releases.has_same_origin(before.releases)
  require every number: Int {
    picked(after, before, number, part)
      == owed(after.releases.row(number), count) - owed(before.releases.row(number), count)
  }

  claim each_set_has(before, after, count, part)
}

spec fn owed(saved: Release?, per_set: u8) -> Int {
  if saved is some(release) { release.sets * per_set } else { 0 }
}
