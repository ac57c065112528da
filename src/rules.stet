// The rules that every change has to follow, whichever mutation makes it. If one is broken, nothing
// is saved. A `proved require` line also has `stet prove` show that no mutation can break its rule.
part of state

pub State is saved_state.Stored {
  keeps_members = true
  keeps_jobs = true
  staff_role = Role.supervisor.rank()  // The lowest rank for an export that takes `Staff`.

  fn rules(before: State, after: State, edit tx: saved_state.Tx) {
    // A new table won't compile until it's listed here.
    State { names, lots, bundles, last_bundle_number: _ } = after
    is_supervisor = tx.role >= Role.supervisor.rank()

    only_own_name = names.all_changes(before.names, (member_id, _, _) => member_id == tx.user_id)
    tx.guard_rule("only a supervisor sets someone else's name", only_own_name or is_supervisor)

    lots_are_kept = lots.all_changes(before.lots, (_, _, lot) => is_supervisor and lot is not none)
    kept_lots = tx.keeps_rule("only a supervisor changes a lot, and none is erased", lots_are_kept)
    proved require kept_lots

    entries_are_in_order = bundles.all_changes(before.bundles, (_, was, now) => match (was, now) {
      (some(earlier), some(later)) => earlier.is_cut_like(later)
      (some(bundle), none) | (none, some(bundle)) => is_supervisor and bundle.stage == :waiting
      (none, none) => true
    })

    kept_entries = tx.keeps_rule(
      "only a supervisor enters or removes a bundle, while it waits, and its cut never changes",
      entries_are_in_order,
    )
    proved require kept_entries

    has_one_sewer = bundles.all_changes(before.bundles, (_, was, now) => {
      sewer_id = now?.sewer_id else return true
      if was?.sewer_id is some(earlier) { sewer_id == earlier } else { sewer_id == tx.user_id }
    })

    kept_one_sewer = tx.keeps_rule("a bundle has only one sewer, who claimed it", has_one_sewer)
    proved require kept_one_sewer

    steps_are_allowed = bundles.all_changes(before.bundles, (_, was, now) => {
      (some(earlier), some(later)) = (was, now) else return true
      is_theirs = earlier.sewer_id == tx.user_id
      match (earlier.stage, later.stage) {
        (:waiting, :finished) | (:finished, :waiting) | (:finished, :sewing) => false
        (:waiting, _) => true
        (:sewing, :finished) => is_theirs
        (_, _) => is_theirs or is_supervisor
      }
    })

    kept_steps = tx.keeps_rule(
      "only its sewer finishes a bundle, and only they or a supervisor put it back or recount it",
      steps_are_allowed,
    )
    proved require kept_steps
  }

  // These are about how rows agree, so a new release also tests them on the rows that it finds.
  fn invariants(before: State, after: State, edit checks: saved_state.Checks) {
    lots_exist = after.bundles.all_new_values(
      before.bundles,
      bundle => bundle.kit.lot,
      lot => after.lots.has(lot),
    )
    kept_lots_exist = checks.keeps_rule("a bundle's dye lot exists", lots_exist)
    proved require kept_lots_exist
  }
}

fn Bundle.is_cut_like(self, other: Bundle) -> Bool {
  @kit == other.kit and @part == other.part and @cut == other.cut
}
