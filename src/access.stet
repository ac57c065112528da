// Who may see and do what with a bundle, and who may take back an old release. Whatever only
// supervisors may do takes `Staff` instead.
part of state

// Someone who is signed in. Only this module can make one, so nobody can ask as someone else.
pub check Caller {
  pub readonly id: Text,
  pub readonly is_supervisor: Bool,
  pub readonly is_admin: Bool,
}

pub fn Caller.of(user: User) -> Caller {
  Caller {
    id: user.id,
    is_supervisor: user.role >= Role.supervisor.rank(),
    is_admin: user.role >= Role.admin.rank(),
  }
}

// In a mutation the caller comes from the transaction, since that's who the rules are about.
pub fn Caller.making(tx: saved_state.Tx) -> Caller {
  Caller {
    id: tx.user_id,
    is_supervisor: tx.role >= Role.supervisor.rank(),
    is_admin: tx.role >= Role.admin.rank(),
  }
}

// ## Seeing bundles

// Everyone sees who is sewing a bundle. But a finished one has a count of spoiled pieces, so then
// the name is only for that sewer and the supervisors.
fn shown_sewer(caller: Caller, bundle: Bundle) -> Text? {
  claim if bundle.stage == :finished and result is some(id) {
    id == caller.id or caller.is_supervisor
  }

  is_hidden =
    bundle.stage == :finished and bundle.sewer_id != caller.id and not caller.is_supervisor
  if is_hidden { none } else { bundle.sewer_id }
}

fn State.sewer_name(self, caller: Caller, bundle: Bundle) -> Text? {
  @names.get(try shown_sewer(caller, bundle))
}

fn State.shown_recount(self, caller: Caller, bundle: Bundle) -> LastRecount? {
  if bundle.sewer_id != caller.id and not caller.is_supervisor { return none }
  bundle.correction.map(it => LastRecount {
    name: account.name_of(self, it.made.user_id),
    at: it.made.at,
    good_before: it.good_before,
  })
}

fn State.as_ticket(self, caller: Caller, number: Int, bundle: Bundle) -> Ticket {
  claim if result.stage == :finished and result.sewer is not none {
    bundle.sewer_id == caller.id or caller.is_supervisor
  }

  claim if result.last_recount is not none { bundle.sewer_id == caller.id or caller.is_supervisor }

  Ticket {
    number,
    lot: lots.dye_lot(self, bundle.kit.lot),
    size: bundle.kit.size,
    part: bundle.part,
    cut: bundle.cut,
    stage: bundle.stage,
    since: bundle.since,
    sewer: @sewer_name(caller, bundle),
    good: bundle.good,
    released: bundle.released,
    last_recount: @shown_recount(caller, bundle),
    may_put_back: caller.refusal(:put_back, bundle) is none,
    may_recount: caller.refusal(:recount, bundle) is none,
    may_remove: caller.is_supervisor and bundle.stage == :waiting,
  }
}

// For claims in other modules, whose code can't read the table.
pub spec fn State.bundle(self, number: Int) -> Bundle? { @bundles.row(number) }

fn State.saved_bundle(self, number: Int) -> Bundle {
  @bundles.get(number) else fail calls.not_found("Bundle {number} is no longer on the board.")
}

pub fn State.ticket(self, caller: Caller, number: Int) -> Ticket {
  @as_ticket(caller, number, @saved_bundle(number))
}

// The name that the bundle's ticket would give the caller.
pub fn State.sewn_by(self, caller: Caller, number: Int) -> Text? {
  @sewer_name(caller, @saved_bundle(number))
}

// The bundles that are unfinished, or that still have pieces on the shelf.
pub fn State.floor(self, caller: Caller) -> List<Ticket> {
  claim @is_whole_floor(result)
  claim @lists_all_waiting(result)
  claim every ticket in result { @has_ticket(ticket) }

  // The index lists each bundle once, but it takes a Set for a proof to know that.
  numbers = Set.of(@bundles.all_by(it => it.on_floor).keys()).into_list()
  prove numbers.all_distinct(number => number)
  prove every pile: Pile { @bundles_give(numbers, pile) == @pieces_in(pile) } by {
    @adds_up(numbers, pile)
  }

  @as_tickets(caller, numbers)
}

pub fn State.floor_of_kit(self, caller: Caller, lot: Text, size: Text) -> List<Ticket> {
  claim every pile: Pile {
    if pile.lot == lot and pile.size == size { pieces_on(result, pile) == @pieces_in(pile) }
  }

  @as_tickets(caller, @numbers_of_kit(lot, size))
}

fn State.as_tickets(self, caller: Caller, numbers: [Int]) -> List<Ticket> {
  proved require every number in numbers { @bundles.row(number) is not none }
  claim every pile: Pile { pieces_on(result, pile) == @bundles_give(numbers, pile) }
  claim result.size == numbers.size
  claim every i in 0..numbers.size { result[i].number == numbers[i] and @has_ticket(result[i]) }

  var shown = List<Ticket>()
  for done, number in numbers {
    invariant every pile: Pile {
      pieces_on(shown, pile) == @bundles_give(numbers[..done], pile)
    }

    invariant shown.size == done

    shown.push(@as_ticket(caller, number, @listed_bundle(number)))
  }

  shown
}

// The caller's own bundles at one stage, latest first.
pub fn State.own_tickets(self, caller: Caller, stage: Stage, limit: Size) -> List<Ticket> {
  rows = @bundles.all_by(it => it.sewer).under((caller.id, Int(stage))).reversed().limit(limit)
  rows.map(row => @as_ticket(caller, row.key(), row.value()))
}

// The bundles that someone is sewing. Everyone may know that.
pub fn State.numbers_held_by(self, user_id: Text) -> List<Int> {
  claim every number: Int { result.has(number) == @is_sewing(user_id, number) }

  @bundles.all_by(it => it.sewer).under((user_id, Int(Stage.sewing))).keys()
}

// The numbers from `first` on that were given out, and whose bundles have been removed.
pub fn State.removed_from(self, first: Int) -> List<Int> {
  var numbers = List<Int>()
  for number in max(first, 1)..=@last_bundle_number {
    if not @bundles.has(number) { numbers.push(number) }
  }

  numbers
}

// The numbers of the bundles that the search finds, and that are at one of the stages, newest
// first.
pub fn State.find_bundles(self, caller: Caller, search: Search, wanted: [Stage]) -> List<Int> {
  var numbers = List<Int>()
  for row in @bundles.all().reversed() {
    bundle = row.value()
    if not wanted.has(bundle.stage) { continue }
    is_found = search.finds([Reference { noun: :bundle, number: row.key() }], () => [
      bundle.part.many,
      bundle.kit.size,
      bundle.kit.lot,
      lots.dye_lot(self, bundle.kit.lot).look.shade,
      bundle.stage.title,
      @sewer_name(caller, bundle) else "",
    ])

    if is_found { numbers.push(row.key()) }
  }

  numbers
}

// ## Changing bundles

pub table Step | from_stage: Stage {
  start        | :waiting
  finish       | :sewing
  put_back     | :sewing
  recount      | :finished
}

type Refusal = taken | not_claimed | not_finished | already_finished | not_yours | final_count

// Tickets ask this too, so the page offers only what the server would allow.
fn Caller.refusal(self, step: Step, bundle: Bundle) -> Refusal? {
  // Only a supervisor's correction can replace a supervisor's, so the latest one is enough.
  is_final = bundle.correction?.is_by_supervisor == true
  step_rules(step, bundle.stage, bundle.sewer_id == @id, @is_supervisor, is_final)
}

// The first row that matches wins.
table step_rules(
  step: Step,
  stage: Stage,
  is_theirs: Bool,
  is_supervisor: Bool,
  is_final: Bool,
) -> Refusal? {
  :recount  | :finished | false | false | _    => :not_yours
  :recount  | :finished | true  | false | true => :final_count
  :recount  | :finished | _     | _     | _    => none
  :recount  | _         | _     | _     | _    => :not_finished
  _         | :finished | _     | _     | _    => :already_finished
  :start    | :waiting  | _     | _     | _    => none
  :start    | :sewing   | _     | _     | _    => :taken
  _         | :waiting  | _     | _     | _    => :not_claimed
  _         | :sewing   | true  | _     | _    => none
  :put_back | :sewing   | false | true  | _    => none
  _         | :sewing   | false | _     | _    => :not_yours
}

// Returns the bundle if the caller may take this step with it, and otherwise says why they may not.
pub fn State.bundle_for(self, caller: Caller, step: Step, number: Int) -> Bundle {
  // A release needs this for sewing.stet's guards, though `stet prove` doesn't.
  claim if succeeds { result.stage == step.from_stage }

  bundle = @saved_bundle(number)
  reason = caller.refusal(step, bundle) else return bundle
  is_theirs = bundle.sewer_id == caller.id
  holder = if is_theirs { "You" } else { @ticket(caller, number).sewer else "Someone else" }
  fail match reason {
    :taken => calls.invalid("{holder} already claimed bundle {number}.")
    :not_claimed => calls.invalid("Bundle {number} is waiting. It may have been put back.")
    :not_finished => calls.invalid("Bundle {number} hasn't been finished.")
    :already_finished => calls.invalid("Bundle {number} is already finished.")
    :not_yours => calls.forbidden("Bundle {number} isn't yours. {holder} claimed it.")
    :final_count => calls.forbidden(
      "A supervisor has counted bundle {number}, so only a supervisor can change it."
    )
  }
}

pub fn State.put_bundle(edit self, number: Int, take bundle: Bundle) {
  @bundles.put(number, bundle)
}

// Puts back every bundle that someone is sewing, and returns their numbers.
pub fn State.put_back_all(edit self, user_id: Text, now: Moment) -> List<Int> {
  claim @has_put_back_only(old self, user_id)
  claim every number: Int { result.has(number) == (old self).is_sewing(user_id, number) }

  numbers = @numbers_held_by(user_id)
  for number in numbers { @bundles.put(number, @listed_bundle(number).put_back(now)) }
  numbers
}

pub fn State.remove_bundle(edit self, number: Int) {
  bundle = @bundles.get(number) else return
  if bundle.stage != :waiting {
    fail calls.invalid("Bundle {number} has been claimed, so it can't be removed.")
  }

  @bundles.remove(number)
}

// ## Taking releases back

// By then assembly has probably used its pieces.
pub fn Release.is_old(self, now: Moment) -> Bool { now - @made.at >= 24h }

// A release's screen asks this too, so the page offers only what the server would allow.
pub fn Caller.is_too_late_for(self, release: Release, now: Moment) -> Bool {
  release.is_old(now) and not @is_admin
}
