// The rules that every change has to follow, whichever mutation makes it. If one is broken, nothing
// is saved. A `proved require` line also has `stet prove` show that no mutation can break its rule.
part of state

pub State is saved_state.Stored {
  keeps_members = true
  keeps_jobs = true
  staff_role = Role.supervisor.rank()  // The lowest rank for an export that takes `Staff`.

  fn rules(before: State, after: State, edit tx: saved_state.Tx) {
    State { names, lots } = after  // A new table won't compile until it's listed here.
    is_supervisor = tx.role >= Role.supervisor.rank()

    only_own_name = names.all_changes(before.names, (member_id, _, _) => member_id == tx.user_id)
    tx.guard_rule("only a supervisor sets someone else's name", only_own_name or is_supervisor)

    lots_are_kept = lots.all_changes(before.lots, (_, _, lot) => is_supervisor and lot is not none)
    kept_lots = tx.keeps_rule("only a supervisor changes a lot, and none is erased", lots_are_kept)
    proved require kept_lots
  }
}
