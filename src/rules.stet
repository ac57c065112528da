// The rules that every change has to follow, whichever mutation makes it. If one is broken, nothing
// is saved. A `proved require` line also has `stet prove` show that no mutation can break its rule.
part of state

pub State is saved_state.Stored {
  keeps_members = true
  keeps_jobs = true
  staff_role = Role.supervisor.rank()  // The lowest rank for an export that takes `Staff`.

  fn rules(before: State, after: State, edit tx: saved_state.Tx) {
    // A new table won't compile until it's listed here.
    State { names, invitations, lots, bundles, last_bundle_number, releases, picks, orders } = after
    author = Author {
      id: tx.user_id,
      is_supervisor: tx.role >= Role.supervisor.rank(),
      is_admin: tx.role >= Role.admin.rank(),
      at: tx.now,
    }

    only_own_name = names.all_changes(before.names, (member_id, _, _) => member_id == author.id)
    tx.guard_rule(
      "only a supervisor sets someone else's name",
      only_own_name or author.is_supervisor,
    )

    are_backed = invitations.all_changes(before.invitations, (id, was, now) => {
      is_backed_if_accepted(tx.members, id, was, now)
    })

    tx.guard_rule("nobody joins by an invitation that its sender could no longer send", are_backed)

    kept_lots = tx.keeps_rule(
      "only a supervisor changes a lot, and none is erased",
      lots.all_changes(before.lots, (_, _, now) => author.is_supervisor and now is not none),
    )
    proved require kept_lots

    kept_cuts = tx.keeps_rule(
      "only a supervisor enters or removes a bundle, while it waits, and its cut never changes",
      bundles.all_changes(before.bundles, (_, was, now) => keeps_its_cut(author, was, now)),
    )
    proved require kept_cuts

    has_fresh_numbers = bundles.all_changes(before.bundles, (number, was, _) => {
      was is not none or number > before.last_bundle_number
    })

    kept_numbers = tx.keeps_rule(
      "a bundle's number is never used again",
      has_fresh_numbers and last_bundle_number >= before.last_bundle_number,
    )
    proved require kept_numbers

    kept_closed_lots = tx.keeps_rule(
      "a closed lot takes no new bundles",
      bundles.all_new_values(
        before.bundles,
        bundle => bundle.kit.lot,
        code => lots.get(code)?.is_closed != true,
      ),
    )
    proved require kept_closed_lots

    kept_one_sewer = tx.keeps_rule(
      "a bundle has only one sewer, who claimed it",
      bundles.all_changes(before.bundles, (_, was, now) => has_one_sewer(author, was, now)),
    )
    proved require kept_one_sewer

    kept_steps = tx.keeps_rule(
      "only its sewer finishes a bundle, and only they or a supervisor put it back or recount it",
      bundles.all_changes(before.bundles, (_, was, now) => is_fair_step(author, was, now)),
    )
    proved require kept_steps

    kept_final_counts = tx.keeps_rule(
      "a sewer never changes a count that a supervisor has corrected",
      bundles.all_changes(before.bundles, (_, was, now) => keeps_final_count(author, was, now)),
    )
    proved require kept_final_counts

    // The rule above goes by this record, so nothing may skip it, forge it or erase it.
    kept_corrections = tx.keeps_rule(
      "a bundle records the latest change to its count",
      bundles.all_changes(before.bundles, (_, was, now) => records_correction(author, was, now)),
    )
    proved require kept_corrections

    kept_releases = tx.keeps_rule(
      "only a supervisor makes a release, and all that can happen to it is to be taken back once",
      releases.all_changes(
        before.releases,
        (_, was, now) => is_made_or_taken_back(author, was, now),
      ),
    )
    proved require kept_releases

    kept_old_releases = tx.keeps_rule(
      "only an admin takes back a release that's 24 hours old, by the server's clock",
      releases.all_changes(before.releases, (_, was, now) => is_in_time(author, was, now)),
    )
    proved require kept_old_releases

    kept_picks = tx.keeps_rule(
      "a release keeps its pieces until it's taken back, and gets none afterward",
      picks.all_changes(before.picks, (_, was, now) => is_picked_or_returned(after, was, now)),
    )
    proved require kept_picks

    kept_orders = tx.keeps_rule(
      "only a supervisor enters or changes an order, none is erased, and cancelling is final",
      orders.all_changes(before.orders, (_, was, now) => is_entered_or_changed(author, was, now)),
    )
    proved require kept_orders

    kept_order_shades = tx.keeps_rule(
      "a release's order has its lot's shade, and isn't cancelled",
      releases.all_changes(before.releases, (_, was, now) => suits_its_order(after, was, now)),
    )
    proved require kept_order_shades

    // A line's type keeps `released` within what's wanted. So if that follows the releases, no
    // order has more sets released than it wants.
    kept_order_counts = tx.keeps_rule(
      "an order's released sets are those in its standing releases",
      order_counts_follow(before, after),
    )
    proved require kept_order_counts

    // What that rule is for, said of every order and size, and of the releases themselves.
    if not tx.skips_proof {
      proved require if before.has_true_order_counts() {
        after.has_true_order_counts() and after.overfills_no_order()
      }
    }
  }

  // These are about how rows agree, so a new version of the app also tests the rows that it finds.
  fn invariants(before: State, after: State, edit checks: saved_state.Checks) {
    lots_exist = after.bundles.all_new_values(
      before.bundles,
      bundle => bundle.kit.lot,
      lot => after.lots.has(lot),
    )
    kept_lots_exist = checks.keeps_rule("a bundle's dye lot exists", lots_exist)
    proved require kept_lots_exist

    // So a number above the last one has never been on a ticket.
    are_counted = after.bundles.all_changes(before.bundles, (number, was, _) => {
      was is not none or number <= after.last_bundle_number
    })

    kept_last_number = checks.keeps_rule("no bundle's number is above the last one", are_counted)
    proved require kept_last_number

    // The rules below go by a pick's fields, while a pick list and a take-back find it by its key.
    are_filed = after.picks.all_changes(before.picks, (key, _, now) => is_filed_under(key, now))
    kept_pick_keys = checks.keeps_rule("a pick is filed under its release and bundle", are_filed)
    proved require kept_pick_keys

    // A bundle's type keeps `released` within its good pieces. So if that's the sum of what the
    // releases hold, no piece is in two of them.
    picks_add_up = after.picks.totals_match(
      before.picks,
      key: pick => pick.bundle,
      amount: pick => if pick.is_returned { 0 } else { pick.pieces },
      totals: after.bundles,
      totals_before: before.bundles,
      total: bundle => bundle.released,
    )
    kept_picks_add_up = checks.keeps_rule("no piece is in two releases", picks_add_up)
    proved require kept_picks_add_up

    picks_match = after.picks.all_new_values(
      before.picks,
      pick => (pick.release, pick.bundle, pick.part),
      ((release, bundle, part)) => after.fits(bundle, release, part),
    )
    kept_picks_match = checks.keeps_rule("a release's pieces share its size and lot", picks_match)
    proved require kept_picks_match

    are_emptied = after.releases.all_changes(before.releases, (number, _, now) => {
      now?.taken_back is none or after.has_returned_all(number)
    })

    kept_take_backs = checks.keeps_rule("a release that's taken back holds no pieces", are_emptied)
    proved require kept_take_backs

    kept_recipe = checks.keeps_rule(
      "a released set has two cups, one band and two straps",
      sets_are_whole(before, after),
    )
    proved require kept_recipe
  }
}

// Whoever is making a change, and when that is by the server's clock.
data Author { id: Text, is_supervisor: Bool, is_admin: Bool, at: Moment }

// In each of these, `was` is none for a row that's being added, and `now` for one that's removed.

// A withdrawn invitation's account goes with its row, and an accepted one's stays.
fn is_backed_if_accepted(
  everyone: members.Members,
  id: Text,
  was: OpenInvitation?,
  now: OpenInvitation?,
) -> Bool {
  (some(invitation), none) = (was, now) else return true
  invitee = everyone.get(id) else return true
  sender = everyone.get(invitation.sender_id) else return false
  not sender.disabled and could_send(roles.with_rank(sender.role), roles.with_rank(invitee.role))
}

table could_send(sender: Role, invitee: Role) -> Bool {
  :admin      | _      => true
  :supervisor | :sewer => true
  _           | _      => false
}

fn keeps_its_cut(author: Author, was: Bundle?, now: Bundle?) -> Bool {
  match (was, now) {
    (some(a), some(b)) => a.kit == b.kit and a.part == b.part and a.cut == b.cut
    (some(bundle), none) | (none, some(bundle)) => author.is_supervisor and bundle.stage == :waiting
    (none, none) => true
  }
}

fn has_one_sewer(author: Author, was: Bundle?, now: Bundle?) -> Bool {
  sewer_id = now?.sewer_id else return true
  if was?.sewer_id is some(earlier) { sewer_id == earlier } else { sewer_id == author.id }
}

fn is_fair_step(author: Author, was: Bundle?, now: Bundle?) -> Bool {
  (some(earlier), some(later)) = (was, now) else return true
  is_theirs = earlier.sewer_id == author.id
  match (earlier.stage, later.stage) {
    (:waiting, :finished) | (:finished, :waiting) | (:finished, :sewing) => false
    (:waiting, _) => true
    (:sewing, :finished) => is_theirs
    (_, _) => is_theirs or author.is_supervisor
  }
}

fn keeps_final_count(author: Author, was: Bundle?, now: Bundle?) -> Bool {
  author.is_supervisor or was?.correction?.is_by_supervisor != true or now?.good == was?.good
}

fn records_correction(author: Author, was: Bundle?, now: Bundle?) -> Bool {
  (some(earlier), some(later)) = (was, now) else return true
  if earlier.stage != :finished or later.good == earlier.good {
    return later.correction == earlier.correction
  }

  later.correction == Correction {
    made: Stamp { user_id: author.id, at: author.at },
    is_by_supervisor: author.is_supervisor,
    good_before: earlier.good,
  }
}

fn is_made_or_taken_back(author: Author, was: Release?, now: Release?) -> Bool {
  later = now else return false
  if not author.is_supervisor { return false }
  earlier = was else return later.made.user_id == author.id and later.taken_back is none
  earlier == Release { ..later, taken_back: none } and later.taken_back?.user_id == author.id
}

// A release that was dated later than it was made could be taken back for longer.
fn is_in_time(author: Author, was: Release?, now: Release?) -> Bool {
  earlier = was else return now?.made.at == author.at
  author.is_admin or author.at < earlier.made.at + 24h
}

fn is_picked_or_returned(after: State, was: Pick?, now: Pick?) -> Bool {
  later = now else return false
  is_taken_back = after.releases.get(later.release)?.taken_back is not none
  earlier = was else return not later.is_returned and not is_taken_back
  later == Pick { ..earlier, is_returned: true } and is_taken_back
}

fn is_entered_or_changed(author: Author, was: Order?, now: Order?) -> Bool {
  later = now else return false
  if not author.is_supervisor { return false }
  earlier = was else return true
  later.customer == earlier.customer
    and later.shade == earlier.shade
    and (not earlier.is_cancelled or (later.is_cancelled and has_same_terms(earlier, later)))
}

fn has_same_terms(earlier: Order, later: Order) -> Bool {
  later.due == earlier.due
    and earlier.lines.all((size, line) => later.lines.get(size)?.wanted == line.wanted)
    and later.lines.all((size, _) => earlier.lines.has(size))
}

fn suits_its_order(after: State, was: Release?, now: Release?) -> Bool {
  (none, some(release)) = (was, now) else return true
  number = release.order else return true
  order = after.orders.get(number) else return false
  not order.is_cancelled and after.lot_has_shade(release.kit.lot, order.shade)
}

// A count and its releases can only drift apart in a size that a changed row names.
fn order_counts_follow(before: State, after: State) -> Bool {
  by_releases = after.releases.all_changes(before.releases, (_, _, now) => {
    release = now else return true
    number = release.order else return true
    count_follows(before, after, number, release.kit.size)
  })

  by_releases and after.orders.all_changes(before.orders, (number, was, now) => {
    counts_follow(before, after, number, was) and counts_follow(before, after, number, now)
  })
}

fn counts_follow(before: State, after: State, number: Int, saved: Order?) -> Bool {
  order = saved else return true
  order.lines.all((size, _) => count_follows(before, after, number, size))
}

fn count_follows(before: State, after: State, number: Int, size: Text) -> Bool {
  gained = after.releases.total_change(before.releases, it => it.sets_toward(number, size))
  gained == i128(after.count_for(number, size)) - i128(before.count_for(number, size))
}

fn Release.sets_toward(self, order: Int, size: Text) -> Int {
  if @order == order and @kit.size == size and @taken_back is none { @sets } else { 0 }
}

fn State.count_for(self, order: Int, size: Text) -> Int {
  @orders.get(order)?.released(size) else 0
}

fn is_filed_under(key: (Int, Int), now: Pick?) -> Bool {
  pick = now else return true
  key == (pick.release, pick.bundle)
}

// Whether the bundle holds this part, in the release's size and lot.
fn State.fits(self, bundle_number: Int, release_number: Int, part: Part) -> Bool {
  bundle = @bundles.get(bundle_number) else return false
  bundle.part == part and @releases.get(release_number)?.kit == bundle.kit
}

fn State.has_returned_all(self, release: Int) -> Bool {
  @picks.keys_in(:under(release)).all(key => @picks.get(key)?.is_returned == true)
}

fn sets_are_whole(before: State, after: State) -> Bool {
  each_set_has(before, after, 2, :cup)
    and each_set_has(before, after, 1, :band)
    and each_set_has(before, after, 2, :strap)
}

fn each_set_has(before: State, after: State, count: u8, part: Part) -> Bool {
  after.picks.totals_match(
    before.picks,
    key: pick => pick.release,
    amount: pick => if pick.part == part { pick.pieces } else { 0 },
    totals: after.releases,
    totals_before: before.releases,
    total: release => release.sets * count,
  )
}
