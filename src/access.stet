// Who may see and do what with a bundle. Whatever only supervisors may do takes `Staff` instead.
part of state

// Someone who is signed in. Only this module can make one, so nobody can ask as someone else.
pub check Caller { pub readonly id: Text, pub readonly is_supervisor: Bool }

pub fn Caller.of(user: User) -> Caller {
  Caller { id: user.id, is_supervisor: user.role >= Role.supervisor.rank() }
}

// ## Seeing bundles

// Everyone sees who is sewing a bundle. But a finished one has a count of spoiled pieces, so then
// the name is only for that sewer and the supervisors.
fn shown_sewer(caller: Caller, bundle: Bundle) -> Text? {
  claim if bundle.stage == :finished and result is some(id) {
    id == caller.id or caller.is_supervisor
  }

  is_hidden =
    bundle.stage == :finished and bundle.sewer_id != caller.id and not caller.is_supervisor
  if is_hidden { none } else { bundle.sewer_id }
}

fn State.as_ticket(self, caller: Caller, number: Int, bundle: Bundle) -> Ticket {
  Ticket {
    number,
    lot: lots.dye_lot(self, bundle.kit.lot),
    size: bundle.kit.size,
    part: bundle.part,
    cut: bundle.cut,
    stage: bundle.stage,
    since: bundle.since,
    sewer: if shown_sewer(caller, bundle) is some(id) { @names.get(id) } else { none },
    good: bundle.good,
    released: bundle.released,
  }
}

fn State.saved_bundle(self, number: Int) -> Bundle {
  @bundles.get(number) else fail calls.not_found("Bundle {number} is no longer on the board.")
}

pub fn State.ticket(self, caller: Caller, number: Int) -> Ticket {
  @as_ticket(caller, number, @saved_bundle(number))
}

// ## Changing bundles

pub fn State.remove_bundle(edit self, number: Int) {
  bundle = @bundles.get(number) else return
  if bundle.stage != :waiting {
    fail calls.invalid("Bundle {number} has been claimed, so it can't be removed.")
  }

  @bundles.remove(number)
}
