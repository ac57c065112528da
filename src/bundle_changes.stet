// Entering, saving, putting back and removing bundles. The caller has already asked who may.
part of state

// Returns the new bundle's number.
pub fn State.add_bundle(edit self, kit: Kit, part: Part, cut: CutCount, now: Moment) -> Int {
  @last_bundle_number += 1
  @bundles.insert(@last_bundle_number, Bundle { kit, part, cut, since: now })
  @last_bundle_number
}

pub fn State.put_bundle(edit self, number: Int, take bundle: Bundle) {
  @bundles.put(number, bundle)
}

// Puts back every bundle that someone is sewing, and returns their numbers.
pub fn State.put_back_all(edit self, user_id: Text, now: Moment) -> List<Int> {
  claim @has_put_back_only(old self, user_id)
  claim every number: Int { result.has(number) == (old self).is_sewing(user_id, number) }

  numbers = @numbers_held_by(user_id)
  for number in numbers { @bundles.put(number, @listed_bundle(number).put_back(now)) }
  numbers
}

pub fn State.remove_bundle(edit self, number: Int) {
  bundle = @bundles.get(number) else return
  if bundle.stage != :waiting {
    fail calls.invalid("Bundle {number} has been claimed, so it can't be removed.")
  }

  @bundles.remove(number)
}
