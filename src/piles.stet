// What the saved bundles hold, said plainly for claims. None of this runs. It adds up every bundle
// that there is, and shares no code with the index, the board's tallies or a release's count.
part of state

// The pieces of one part, size and dye lot that are at one stage.
pub data Pile { lot: Text, size: Text, stage: Stage, part: Part }

// A finished bundle gives the good pieces that haven't been released, and any other its cut count.
spec fn Bundle.pieces_in(self, pile: Pile) -> Int {
  is_in_pile =
    @kit.lot == pile.lot and @kit.size == pile.size and @stage == pile.stage and @part == pile.part
  if not is_in_pile { 0 } else if @stage == :finished { @good - @released } else { @cut }
}

pub spec fn State.pieces_in(self, pile: Pile) -> Int {
  @bundles.sum(bundle => bundle.pieces_in(pile))
}

spec fn State.bundle_gives(self, number: Int, pile: Pile) -> Int {
  if @bundles.row(number) is some(bundle) { bundle.pieces_in(pile) } else { 0 }
}

spec fn State.bundles_give(self, numbers: [Int], pile: Pile) -> Int {
  numbers.sum(number => @bundle_gives(number, pile))
}

spec fn Kit.shelf(self, part: Part) -> Pile {
  Pile { lot: @lot, size: @size, stage: :finished, part }
}

pub spec fn State.has_ready(self, lot: Text, size: Text, sets: Int) -> Bool {
  @pieces_in(Pile { lot, size, stage: :finished, part: :cup }) >= 2 * sets
    and @pieces_in(Pile { lot, size, stage: :finished, part: :band }) >= sets
    and @pieces_in(Pile { lot, size, stage: :finished, part: :strap }) >= 2 * sets
}

// What these tickets say is in the pile.
pub spec fn pieces_on(shown: [Ticket], pile: Pile) -> Int {
  shown.sum(ticket => {
    own = Pile { lot: ticket.lot.code, size: ticket.size, stage: ticket.stage, part: ticket.part }
    if own != pile {
      0
    } else if ticket.stage == :finished {
      ticket.good - ticket.released
    } else {
      ticket.cut
    }
  })
}

pub spec fn State.is_whole_floor(self, floor: [Ticket]) -> Bool {
  every pile: Pile { pieces_on(floor, pile) == @pieces_in(pile) }
}

pub spec fn State.is_waiting(self, number: Int) -> Bool { @bundles.row(number)?.stage == :waiting }

// Whether the ticket has its bundle's lot, size, part, cut and stage.
pub spec fn State.has_ticket(self, ticket: Ticket) -> Bool {
  bundle = @bundles.row(ticket.number) else return false
  ticket.lot.code == bundle.kit.lot
    and ticket.size == bundle.kit.size
    and ticket.part == bundle.part
    and ticket.cut == bundle.cut
    and ticket.stage == bundle.stage
}

pub spec fn State.lists_all_waiting(self, floor: [Ticket]) -> Bool {
  every number: Int {
    if @is_waiting(number) {
      any ticket in floor { ticket.number == number }
    }
  }
}

pub spec fn State.has_tally(self, lot: Text, size: Text, tally: Tally) -> Bool {
  every stage: Stage {
    every part: Part {
      tally.count(stage, part) == @pieces_in(Pile { lot, size, stage, part })
    }
  }
}

proof fn State.adds_up(self, numbers: [Int], pile: Pile) {
  require numbers.all_distinct(number => number)
  require every number: Int { @bundle_gives(number, pile) == 0 or numbers.has(number) }
  claim @bundles_give(numbers, pile) == @pieces_in(pile)

  prove @pieces_in(pile) == total(@bundles.contents(), pile)

  rows_add_up(@bundles.contents(), numbers, pile)
  sum_same(
    numbers,
    number => @bundle_gives(number, pile),
    number => gives(@bundles.contents().get(number), pile),
  )
}

spec fn gives(row: Bundle?, pile: Pile) -> Int {
  if row is some(bundle) { bundle.pieces_in(pile) } else { 0 }
}

spec fn total(rows: SpecMap<Int, Bundle>, pile: Pile) -> Int {
  rows.entry_list().sum(entry => entry.value.pieces_in(pile))
}

proof fn rows_add_up(rows: SpecMap<Int, Bundle>, numbers: [Int], pile: Pile) {
  require numbers.all_distinct(number => number)
  require every number: Int { gives(rows.get(number), pile) == 0 or numbers.has(number) }
  claim numbers.sum(number => gives(rows.get(number), pile)) == total(rows, pile)

  if numbers.last() is some(last) {
    others = numbers[..numbers.size - 1]
    rest = rows.without(last)
    rows_add_up(rest, others, pile)
    sum_same(
      others,
      number => gives(rows.get(number), pile),
      number => gives(rest.get(number), pile),
    )
    prove total(rows, pile) == total(rest, pile) + gives(rows.get(last), pile)
  } else {
    prove every entry in rows.entry_list() {
      gives(rows.get(entry.key), pile) == entry.value.pieces_in(pile)
    }
  }
}
