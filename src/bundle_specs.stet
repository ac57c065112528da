// What the saved bundles hold, said plainly for claims. None of this runs. It adds up every bundle
// that there is, and shares no code with the index, the board's tallies or a release's count.
part of state

// For claims in other modules, whose code can't read the table.
pub spec fn State.bundle(self, number: Int) -> Bundle? { @bundles.row(number) }

// The pieces of one part, size and dye lot that are at one stage.
pub data Pile { lot: Text, size: Text, stage: Stage, part: Part }

// A finished bundle gives the good pieces that haven't been released, and any other its cut count.
spec fn Bundle.pieces_in(self, pile: Pile) -> Int {
  is_in_pile =
    @kit.lot == pile.lot and @kit.size == pile.size and @stage == pile.stage and @part == pile.part
  if not is_in_pile { 0 } else if @stage == :finished { @good - @released } else { @cut }
}

pub spec fn State.pieces_in(self, pile: Pile) -> Int {
  claim result >= 0

  @bundles.sum(bundle => bundle.pieces_in(pile))
}

spec fn Kit.shelf(self, part: Part) -> Pile {
  Pile { lot: @lot, size: @size, stage: :finished, part }
}

// Whether the finished pieces are enough for that many sets, by the brief's recipe.
pub spec fn State.has_ready(self, lot: Text, size: Text, sets: Int) -> Bool {
  @pieces_in(Pile { lot, size, stage: :finished, part: :cup }) >= 2 * sets
    and @pieces_in(Pile { lot, size, stage: :finished, part: :band }) >= sets
    and @pieces_in(Pile { lot, size, stage: :finished, part: :strap }) >= 2 * sets
}

// ## Whether what's shown agrees with the bundles

// What these tickets say is in the pile.
pub spec fn pieces_on(shown: [Ticket], pile: Pile) -> Int {
  shown.sum(ticket => {
    own = Pile { lot: ticket.lot.code, size: ticket.size, stage: ticket.stage, part: ticket.part }
    if own != pile {
      0
    } else if ticket.stage == :finished {
      ticket.good - ticket.released
    } else {
      ticket.cut
    }
  })
}

pub spec fn State.is_whole_floor(self, floor: [Ticket]) -> Bool {
  every pile: Pile { pieces_on(floor, pile) == @pieces_in(pile) }
}

pub spec fn State.is_waiting(self, number: Int) -> Bool { @bundles.row(number)?.stage == :waiting }

// Whether the ticket has its bundle's lot, size, part, cut and stage.
pub spec fn State.has_ticket(self, ticket: Ticket) -> Bool {
  bundle = @bundles.row(ticket.number) else return false
  ticket.lot.code == bundle.kit.lot
    and ticket.size == bundle.kit.size
    and ticket.part == bundle.part
    and ticket.cut == bundle.cut
    and ticket.stage == bundle.stage
}

pub spec fn State.lists_all_waiting(self, floor: [Ticket]) -> Bool {
  every number: Int {
    if @is_waiting(number) {
      any ticket in floor { ticket.number == number }
    }
  }
}

pub spec fn State.has_tally(self, lot: Text, size: Text, tally: Tally) -> Bool {
  every stage: Stage {
    every part: Part {
      tally.count(stage, part) == @pieces_in(Pile { lot, size, stage, part })
    }
  }
}

// A kit that's left out has no pieces.
pub spec fn State.has_tallies(self, by_kit: Map<(Text, Text), Tally>) -> Bool {
  every kit: (Text, Text) { @has_tally(kit.0, kit.1, by_kit.get(kit) else Tally {}) }
}

// ## Who is sewing what

pub spec fn State.is_sewing(self, user_id: Text, number: Int) -> Bool {
  @bundles.row(number) is some(bundle) and bundle.stage == :sewing and bundle.sewer_id == user_id
}

pub spec fn State.sews_nothing(self, user_id: Text) -> Bool {
  every number: Int { not @is_sewing(user_id, number) }
}

// Whether the bundles that they were sewing are waiting, and every other is as it was.
pub spec fn State.has_put_back_only(self, before: State, user_id: Text) -> Bool {
  every number: Int {
    if before.is_sewing(user_id, number) {
      @is_waiting(number)
    } else {
      identical(@bundles.row(number), before.bundles.row(number))
    }
  }
}
