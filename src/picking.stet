// Taking finished pieces off the shelf for a release, and putting them back.
part of state

// Releases that many sets, and returns the release's number. If too few are ready, or the order
// can't take them, it fails, and so nothing is saved.
pub fn State.release(edit self, kit: Kit, sets: SetCount, made: Stamp, order: Int? = none) -> Int {
  claim succeeds
    == ((old self).has_ready(kit.lot, kit.size, sets) and (old self).takes(order, kit, sets))
  claim if succeeds { @releases.row(result) == Release { kit, sets, made, order } }
  claim if succeeds { has_gained_sets(self, old self, result, sets) }
  claim if succeeds { sets_are_whole(old self, self) }

  // So the first claim can't be met by panicking. The exceptions are a count past 2^56, and the
  // store's own checks, such as that a new row's key is free.
  claim never panics except [
    Pieces.plus,
    store.panic_key_is_taken,
    store.panic_row_is_left_out,
    store.panic_index_is_not_built,
    store.RawIndexes.check_has_all_entries,
    store.panic_key_has_wrong_type,
    store.panic_too_many_rows,
  ]

  ready = @on_shelf(kit).sets()
  if sets > ready { fail calls.invalid(too_few(ready), field: "sets") }
  if order is some(order_number) { @count_toward(order_number, kit, sets) }

  number = @releases.size() + 1  // No release is ever erased.
  @releases.insert(number, Release { kit, sets, made, order })
  @pick(number, kit, :cup, sets)
  @pick(number, kit, :band, sets)
  @pick(number, kit, :strap, sets)
  proof picks_follow_sets(old self, self, 2, :cup)
  proof picks_follow_sets(old self, self, 1, :band)
  proof picks_follow_sets(old self, self, 2, :strap)
  number
}

// How many pieces of one part a release has gained since `before`.
spec fn picked(after: State, before: State, release: Int, part: Part) -> Int? {
  after.picks.sum_change(before.picks, pick => if pick.release == release {
    if pick.part == part { pick.pieces } else { 0 }
  } else {
    0
  })
}

spec fn has_gained_sets(after: State, before: State, release: Int, sets: Int) -> Bool {
  picked(after, before, release, :cup) == 2 * sets
    and picked(after, before, release, :band) == sets
    and picked(after, before, release, :strap) == 2 * sets
}

table too_few(ready: Size) -> Text {
  0    => "No sets are ready now, so nothing was released."
  1    => "Only 1 set is ready now, so nothing was released."
  else => "Only {ready} sets are ready now, so nothing was released."
}

fn State.on_shelf(self, kit: Kit) -> Pieces {
  claim every part: Part { result.count(part) == @pieces_in(kit.shelf(part)) }

  var pieces = Pieces {}
  numbers = @numbers_of_kit(kit.lot, kit.size)
  for done, number in numbers {
    invariant every part: Part {
      pieces.count(part) == @bundles_give(numbers[..done], kit.shelf(part))
    }

    bundle = @listed_bundle(number)
    pieces = pieces.plus(Pieces.only(bundle.part, bundle.left()))
  }

  pieces
}

// Takes enough of one part for the sets, from the lowest-numbered bundles first.
fn State.pick(edit self, release: Int, kit: Kit, part: Part, sets: SetCount) {
  proved require sets * part.per_set <= @pieces_in(kit.shelf(part))
  claim identical(@releases, old @releases)
  claim has_picked_only(self, old self, release, part, sets * part.per_set)
  claim has_taken_only(self, old self, kit.shelf(part), sets * part.per_set)

  var needed: Size = sets * part.per_set
  numbers = @numbers_of_kit(kit.lot, kit.size)
  for done, number in numbers {
    invariant has_picked_only(self, old self, release, part, sets * part.per_set - needed)
    invariant has_taken_only(self, old self, kit.shelf(part), sets * part.per_set - needed)
    invariant every i in done..numbers.size {
      identical(@bundles.row(numbers[i]), (old @bundles).row(numbers[i]))
    }

    invariant needed
      == max(0, sets * part.per_set - (old self).bundles_give(numbers[..done], kit.shelf(part)))

    bundle = @listed_bundle(number)
    pieces = min(needed, bundle.left())
    if bundle.part != part or pieces == 0 { continue }
    @bundles.put(number, Bundle { ..bundle, released: bundle.released + pieces })
    @picks.insert((release, number), Pick { release, bundle: number, part, pieces })
    needed -= pieces
  }
}

pub fn State.saved_release(self, number: Int) -> Release {
  @releases.get(number) else fail calls.not_found("There's no release {number}.")
}

// Returns each piece to the bundle that it came from.
pub fn State.take_back(edit self, number: Int, stamp: Stamp) {
  claim if succeeds {
    every key: (Int, Int) {
      if key.0 == number and @picks.row(key) is some(pick) { pick.is_returned }
    }
  }

  claim if succeeds { @has_returned_all(number) }

  release = @saved_release(number)
  if release.taken_back is not none {
    fail calls.invalid("Release {number} has already been taken back.")
  }

  @stop_counting(release)
  @releases.put(number, Release { ..release, taken_back: stamp })
  keys = @picks.keys_in(:under(number))
  for done, key in keys {
    invariant every i in 0..done { @picks.row(keys[i])?.is_returned == true }

    pick = @picks.get(key) else panic("it was just listed")
    if key != (pick.release, pick.bundle) or pick.is_returned {
      panic("a standing release holds its own picks")
    }

    bundle = @saved_bundle(pick.bundle)
    @bundles.put(pick.bundle, Bundle { ..bundle, released: bundle.released - pick.pieces })
    @picks.put(key, Pick { ..pick, is_returned: true })
  }
}
