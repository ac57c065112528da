// Who may see and do what with a bundle, and who may take back an old release. Whatever only
// supervisors may do takes `Staff` instead.
part of state

// Someone who is signed in. Only this module can make one, so nobody can ask as someone else.
pub check Caller {
  pub readonly id: Text,
  pub readonly is_supervisor: Bool,
  pub readonly is_admin: Bool,
}

fn Caller.new(id: Str, rank: Int) -> Caller {
  Caller {
    id,
    is_supervisor: roles.is_at_least(rank, :supervisor),
    is_admin: roles.is_at_least(rank, :admin),
  }
}

pub fn Caller.of(user: User) -> Caller { Caller(user.id, user.role) }
pub fn Caller.of_staff(staff: Staff) -> Caller { Caller.of(User.of_staff(staff)) }

// In a mutation the caller comes from the transaction, since that's who the rules are about.
pub fn Caller.making(tx: saved_state.Tx) -> Caller { Caller(tx.user_id, tx.role) }

// ## Seeing bundles

// Everyone sees who is sewing a bundle. But a finished one has a count of spoiled pieces, so then
// the name is only for that sewer and the supervisors.
fn shown_sewer(caller: Caller, bundle: Bundle) -> Text? {
  claim if bundle.stage == :finished and result is some(id) {
    id == caller.id or caller.is_supervisor
  }

  is_hidden =
    bundle.stage == :finished and bundle.sewer_id != caller.id and not caller.is_supervisor
  if is_hidden { none } else { bundle.sewer_id }
}

fn State.sewer_name(self, caller: Caller, bundle: Bundle) -> Text? {
  @names.get(try shown_sewer(caller, bundle))
}

fn State.shown_recount(self, caller: Caller, bundle: Bundle) -> LastRecount? {
  if bundle.sewer_id != caller.id and not caller.is_supervisor { return none }
  bundle.correction.map(it => LastRecount {
    name: account.name_of(self, it.made.user_id),
    at: it.made.at,
    good_before: it.good_before,
  })
}

fn State.as_ticket(self, caller: Caller, number: Int, bundle: Bundle) -> Ticket {
  claim if result.stage == :finished and result.sewer is not none {
    bundle.sewer_id == caller.id or caller.is_supervisor
  }

  claim if result.last_recount is not none { bundle.sewer_id == caller.id or caller.is_supervisor }

  Ticket {
    number,
    lot: lots.dye_lot(self, bundle.kit.lot),
    size: bundle.kit.size,
    part: bundle.part,
    cut: bundle.cut,
    stage: bundle.stage,
    since: bundle.since,
    sewer: @sewer_name(caller, bundle),
    good: bundle.good,
    released: bundle.released,
    last_recount: @shown_recount(caller, bundle),
    may_put_back: caller.refusal(:put_back, bundle) is none,
    may_recount: caller.refusal(:recount, bundle) is none,
    may_remove: caller.is_supervisor and bundle.stage == :waiting,
  }
}

fn State.saved_bundle(self, number: Int) -> Bundle {
  @bundles.get(number) else fail calls.not_found("Bundle {number} is no longer on the board.")
}

pub fn State.ticket(self, caller: Caller, number: Int) -> Ticket {
  @as_ticket(caller, number, @saved_bundle(number))
}

// The name that the bundle's ticket would give the caller.
pub fn State.sewn_by(self, caller: Caller, number: Int) -> Text? {
  @sewer_name(caller, @saved_bundle(number))
}

// ## Taking a step with a bundle

pub table Step | from_stage: Stage {
  start        | :waiting
  finish       | :sewing
  put_back     | :sewing
  recount      | :finished
}

type Refusal = taken | not_claimed | not_finished | already_finished | not_yours | final_count

// Tickets ask this too, so the page offers only what the server would allow.
fn Caller.refusal(self, step: Step, bundle: Bundle) -> Refusal? {
  // Only a supervisor's correction can replace a supervisor's, so the latest one is enough.
  is_final = bundle.correction?.is_by_supervisor == true
  step_rules(step, bundle.stage, bundle.sewer_id == @id, @is_supervisor, is_final)
}

// The first row that matches wins.
table step_rules(
  step: Step,
  stage: Stage,
  is_theirs: Bool,
  is_supervisor: Bool,
  is_final: Bool,
) -> Refusal? {
  :recount  | :finished | false | false | _    => :not_yours
  :recount  | :finished | true  | false | true => :final_count
  :recount  | :finished | _     | _     | _    => none
  :recount  | _         | _     | _     | _    => :not_finished
  _         | :finished | _     | _     | _    => :already_finished
  :start    | :waiting  | _     | _     | _    => none
  :start    | :sewing   | _     | _     | _    => :taken
  _         | :waiting  | _     | _     | _    => :not_claimed
  _         | :sewing   | true  | _     | _    => none
  :put_back | :sewing   | false | true  | _    => none
  _         | :sewing   | false | _     | _    => :not_yours
}

// Returns the bundle if the caller may take this step with it, and otherwise says why they may not.
pub fn State.bundle_for(self, caller: Caller, step: Step, number: Int) -> Bundle {
  // Building for deployment needs this to prove sewing.stet's guards. `stet prove` doesn't.
  claim if succeeds { result.stage == step.from_stage }

  bundle = @saved_bundle(number)
  reason = caller.refusal(step, bundle) else return bundle
  is_theirs = bundle.sewer_id == caller.id
  holder = if is_theirs { "You" } else { @ticket(caller, number).sewer else "Someone else" }
  fail match reason {
    :taken => calls.invalid("{holder} already claimed bundle {number}.")
    :not_claimed => calls.invalid("Bundle {number} is waiting. It may have been put back.")
    :not_finished => calls.invalid("Bundle {number} hasn't been finished.")
    :already_finished => calls.invalid("Bundle {number} is already finished.")
    :not_yours => calls.forbidden("Bundle {number} isn't yours. {holder} claimed it.")
    :final_count => calls.forbidden(
      "A supervisor has counted bundle {number}, so only a supervisor can change it."
    )
  }
}

// ## Taking releases back

// By then assembly has probably used its pieces.
pub fn Release.is_old(self, now: Moment) -> Bool { now - @made.at >= 24h }

// A release's screen asks this too, so the page offers only what the server would allow.
pub fn Caller.is_too_late_for(self, release: Release, now: Moment) -> Bool {
  release.is_old(now) and not @is_admin
}
