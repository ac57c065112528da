// What the saved orders and their releases hold, said plainly for claims. None of this runs. It
// shares no code with the indexes or with saved_orders.stet, apart from `shade_key`.
part of state

// ## Which orders are open, and their ranks

pub spec fn Rank.is_ahead_of(self, other: Rank) -> Bool {
  if @due == other.due {
    @number < other.number
  } else {
    @due.day_number() < other.due.day_number()
  }
}

pub spec fn State.outranks(self, first: Int, second: Int) -> Bool {
  @orders.row(first) is some(a)
    and @orders.row(second) is some(b)
    and Rank { due: a.due, number: first }.is_ahead_of(Rank { due: b.due, number: second })
}

pub spec fn State.is_open(self, number: Int) -> Bool {
  @orders.row(number) is some(order)
    and not order.is_cancelled
    and any _, line in order.lines { line.released < line.wanted }
}

// Every open order and no other, by rank.
pub spec fn State.lists_open_orders(self, numbers: [Int]) -> Bool {
  (every number: Int { numbers.has(number) == @is_open(number) })
    and (every later in 0..numbers.size {
      every earlier in 0..later { @outranks(numbers[earlier], numbers[later]) }
    })
}

// ## An order's releases

// Whether these sets may go to that order. Stock takes any.
pub spec fn State.takes(self, order: Int?, kit: Kit, sets: Int) -> Bool {
  number = order else return true
  @orders.row(number) is some(it)
    and not it.is_cancelled
    and @lots.row(kit.lot) is some(lot)
    and shade_key(lot.shade) == shade_key(it.shade)
    and it.lines.get(kit.size) is some(line)
    and line.released + sets <= line.wanted
}

// Every release that was made for the order and no other, each once, newest first.
pub spec fn State.lists_releases_for(self, order: Int, numbers: [Int]) -> Bool {
  (every number: Int {
    numbers.has(number) == (@releases.row(number)?.order == order)
  })
    and (every later in 0..numbers.size {
      every earlier in 0..later { numbers[earlier] > numbers[later] }
    })
}

// The sets in an order's releases that haven't been taken back.
pub spec fn State.released_for(self, number: Int, size: Text) -> Int {
  @releases.sum(it => if it.order == number and it.kit.size == size and it.taken_back is none {
    it.sets
  } else {
    0
  })
}

pub spec fn State.order_line(self, number: Int, size: Text) -> OrderLine? {
  (try @orders.row(number)).lines.get(size)
}

pub spec fn State.has_true_order_counts(self) -> Bool {
  every number: Int {
    every size: Text {
      @released_for(number, size) == (@order_line(number, size)?.released else 0)
    }
  }
}

spec fn State.overfills_no_order(self) -> Bool {
  every number: Int {
    every size: Text {
      @released_for(number, size) <= (@order_line(number, size)?.wanted else 0)
    }
  }
}

pub proof fn empty_floor_has_true_order_counts() { claim State {}.has_true_order_counts() }
