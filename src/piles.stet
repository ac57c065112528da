// What the saved bundles hold, said plainly for claims. None of this runs. It adds up every bundle
// that there is, and shares no code with the index, the board's tallies or a release's count.
part of state

// For claims in other modules, whose code can't read the table.
pub spec fn State.bundle(self, number: Int) -> Bundle? { @bundles.row(number) }

// The pieces of one part, size and dye lot that are at one stage.
pub data Pile { lot: Text, size: Text, stage: Stage, part: Part }

// A finished bundle gives the good pieces that haven't been released, and any other its cut count.
spec fn Bundle.pieces_in(self, pile: Pile) -> Int {
  is_in_pile =
    @kit.lot == pile.lot and @kit.size == pile.size and @stage == pile.stage and @part == pile.part
  if not is_in_pile { 0 } else if @stage == :finished { @good - @released } else { @cut }
}

pub spec fn State.pieces_in(self, pile: Pile) -> Int {
  claim result >= 0

  @bundles.sum(bundle => bundle.pieces_in(pile))
}

spec fn Kit.shelf(self, part: Part) -> Pile {
  Pile { lot: @lot, size: @size, stage: :finished, part }
}

// Whether the finished pieces are enough for that many sets, by the brief's recipe.
pub spec fn State.has_ready(self, lot: Text, size: Text, sets: Int) -> Bool {
  @pieces_in(Pile { lot, size, stage: :finished, part: :cup }) >= 2 * sets
    and @pieces_in(Pile { lot, size, stage: :finished, part: :band }) >= sets
    and @pieces_in(Pile { lot, size, stage: :finished, part: :strap }) >= 2 * sets
}

// ## Whether what's shown agrees with the bundles

// What these tickets say is in the pile.
pub spec fn pieces_on(shown: [Ticket], pile: Pile) -> Int {
  shown.sum(ticket => {
    own = Pile { lot: ticket.lot.code, size: ticket.size, stage: ticket.stage, part: ticket.part }
    if own != pile {
      0
    } else if ticket.stage == :finished {
      ticket.good - ticket.released
    } else {
      ticket.cut
    }
  })
}

pub spec fn State.is_whole_floor(self, floor: [Ticket]) -> Bool {
  every pile: Pile { pieces_on(floor, pile) == @pieces_in(pile) }
}

pub spec fn State.is_waiting(self, number: Int) -> Bool { @bundles.row(number)?.stage == :waiting }

// Whether the ticket has its bundle's lot, size, part, cut and stage.
pub spec fn State.has_ticket(self, ticket: Ticket) -> Bool {
  bundle = @bundles.row(ticket.number) else return false
  ticket.lot.code == bundle.kit.lot
    and ticket.size == bundle.kit.size
    and ticket.part == bundle.part
    and ticket.cut == bundle.cut
    and ticket.stage == bundle.stage
}

pub spec fn State.lists_all_waiting(self, floor: [Ticket]) -> Bool {
  every number: Int {
    if @is_waiting(number) {
      any ticket in floor { ticket.number == number }
    }
  }
}

pub spec fn State.has_tally(self, lot: Text, size: Text, tally: Tally) -> Bool {
  every stage: Stage {
    every part: Part {
      tally.count(stage, part) == @pieces_in(Pile { lot, size, stage, part })
    }
  }
}

// A kit that's left out has no pieces.
pub spec fn State.has_tallies(self, by_kit: Map<(Text, Text), Tally>) -> Bool {
  every kit: (Text, Text) { @has_tally(kit.0, kit.1, by_kit.get(kit) else Tally {}) }
}

// ## Who is sewing what

pub spec fn State.is_sewing(self, user_id: Text, number: Int) -> Bool {
  @bundles.row(number) is some(bundle) and bundle.stage == :sewing and bundle.sewer_id == user_id
}

pub spec fn State.sews_nothing(self, user_id: Text) -> Bool {
  every number: Int { not @is_sewing(user_id, number) }
}

// Whether the bundles that they were sewing are waiting, and every other is as it was.
pub spec fn State.has_put_back_only(self, before: State, user_id: Text) -> Bool {
  every number: Int {
    if before.is_sewing(user_id, number) {
      @is_waiting(number)
    } else {
      identical(@bundles.row(number), before.bundles.row(number))
    }
  }
}

// ## Orders

pub spec fn Rank.is_ahead_of(self, other: Rank) -> Bool {
  if @due == other.due {
    @number < other.number
  } else {
    @due.day_number() < other.due.day_number()
  }
}

pub spec fn State.outranks(self, first: Int, second: Int) -> Bool {
  @orders.row(first) is some(a)
    and @orders.row(second) is some(b)
    and Rank { due: a.due, number: first }.is_ahead_of(Rank { due: b.due, number: second })
}

pub spec fn State.is_open(self, number: Int) -> Bool {
  @orders.row(number) is some(order)
    and not order.is_cancelled
    and any _, line in order.lines { line.released < line.wanted }
}

// Every open order and no other, by rank.
pub spec fn State.lists_open_orders(self, numbers: [Int]) -> Bool {
  (every number: Int { numbers.has(number) == @is_open(number) })
    and (every later in 0..numbers.size {
      every earlier in 0..later { @outranks(numbers[earlier], numbers[later]) }
    })
}

// Whether these sets may go to that order. Stock takes any.
pub spec fn State.takes(self, order: Int?, kit: Kit, sets: Int) -> Bool {
  number = order else return true
  @orders.row(number) is some(it)
    and not it.is_cancelled
    and @lots.row(kit.lot) is some(lot)
    and shade_key(lot.shade) == shade_key(it.shade)
    and it.lines.get(kit.size) is some(line)
    and line.released + sets <= line.wanted
}

// Every release that was made for the order and no other, each once, newest first.
pub spec fn State.lists_releases_for(self, order: Int, numbers: [Int]) -> Bool {
  (every number: Int {
    numbers.has(number) == (@releases.row(number)?.order == order)
  })
    and (every later in 0..numbers.size {
      every earlier in 0..later { numbers[earlier] > numbers[later] }
    })
}

// The sets in an order's releases that haven't been taken back.
pub spec fn State.released_for(self, number: Int, size: Text) -> Int {
  @releases.sum(it => if it.order == number and it.kit.size == size and it.taken_back is none {
    it.sets
  } else {
    0
  })
}

pub spec fn State.order_line(self, number: Int, size: Text) -> OrderLine? {
  (try @orders.row(number)).lines.get(size)
}

pub spec fn State.has_true_order_counts(self) -> Bool {
  every number: Int {
    every size: Text {
      @released_for(number, size) == (@order_line(number, size)?.released else 0)
    }
  }
}

spec fn State.overfills_no_order(self) -> Bool {
  every number: Int {
    every size: Text {
      @released_for(number, size) <= (@order_line(number, size)?.wanted else 0)
    }
  }
}

pub proof fn empty_floor_has_true_order_counts() { claim State {}.has_true_order_counts() }
