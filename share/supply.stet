// The sets of one shade and size, and how orders share them.
import ./tally { Tally }

// `waiting` is the further sets that the waiting bundles would complete.
pub data Supply { ready: Size = 0, on_the_way: Size = 0, waiting: Size = 0 }

// The sets in one dye lot.
pub fn Supply.of(tally: Tally) -> Supply {
  Supply {
    ready: tally.ready(),
    on_the_way: tally.on_the_way(),
    waiting: tally.all().sets() - tally.expected().sets(),
  }
}

pub fn Supply.plus(self, more: Supply) -> Supply {
  Supply {
    ready: @ready + more.ready,
    on_the_way: @on_the_way + more.on_the_way,
    waiting: @waiting + more.waiting,
  }
}

pub fn Supply.expected(self) -> Size { @ready + @on_the_way }
pub fn Supply.total(self) -> Size { @expected() + @waiting }

// The sets stand in one line: ready, then on the way, then waiting. Higher-ranked orders take the
// first `ahead` of them, and this returns the next `needed`, or as many as there are.
pub fn Supply.share(self, ahead: Size, needed: Size) -> Supply {
  ready = (@ready - ahead).clamp(0, needed)
  expected = (@expected() - ahead).clamp(0, needed)
  total = (@total() - ahead).clamp(0, needed)
  Supply { ready, on_the_way: expected - ready, waiting: total - expected }
}

test "an order gets the soonest sets that those ahead of it leave" {
  supply = Supply { ready: 10, on_the_way: 2, waiting: 3 }
  expect supply.share(0, 7) == Supply { ready: 7 }
  expect supply.share(7, 10) == Supply { ready: 3, on_the_way: 2, waiting: 3 }
  expect supply.share(11, 2) == Supply { on_the_way: 1, waiting: 1 }
  expect supply.share(17, 5) == Supply {}
}
