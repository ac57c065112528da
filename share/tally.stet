// Where the pieces of one size and dye lot are, and what sewing one more bundle would do for it.
import ./sets { Part, Pieces }
import ./stages { Stage }

// `finished` has only good pieces that haven't been released. The others are counted as cut.
pub data Tally {
  finished: Pieces = Pieces {},
  sewing: Pieces = Pieces {},
  waiting: Pieces = Pieces {},
}

// Claims read a tally by this, so that a slip in `at` or `Pieces.count` can't hide in them.
pub spec fn Tally.count(self, stage: Stage, part: Part) -> Int {
  pieces = if stage == :finished {
    @finished
  } else if stage == :sewing {
    @sewing
  } else {
    @waiting
  }

  if part == :cup { pieces.cups } else if part == :band { pieces.bands } else { pieces.straps }
}

pub fn Tally.at(self, stage: Stage) -> Pieces {
  claim every part: Part { result.count(part) == @count(stage, part) }

  match stage {
    :waiting => @waiting
    :sewing => @sewing
    :finished => @finished
  }
}

pub fn Tally.add(edit self, stage: Stage, pieces: Pieces) {
  claim every other: Stage {
    every part: Part {
      @count(other, part)
        == (old self).count(other, part) + if other == stage { pieces.count(part) } else { 0 }
    }
  }

  match stage {
    :waiting => @waiting = @waiting.plus(pieces)
    :sewing => @sewing = @sewing.plus(pieces)
    :finished => @finished = @finished.plus(pieces)
  }
}

// What will be on the shelf once the sewers finish what they've claimed, if none of it is spoiled.
pub fn Tally.expected(self) -> Pieces { @finished.plus(@sewing) }
pub fn Tally.all(self) -> Pieces { @expected().plus(@waiting) }

pub fn Tally.ready(self) -> Size { @finished.sets() }
pub fn Tally.on_the_way(self) -> Size { @expected().sets() - @ready() }

// The sets that a waiting bundle would add. Bundles that are being sewn count as done, so that two
// sewers aren't sent to fill the same gap.
pub fn Tally.adds(self, part: Part, cut: Size) -> Size {
  claim result == @expected().plus(Pieces.only(part, cut)).sets() - @expected().sets()

  // It never promises sets that the bundle is too small for, or that another part is lacking for.
  claim result <= cut.ceil_div(part.per_set)
  claim every other: Part {
    if other != part { result * other.per_set <= @expected().count(other) }
  }

  gain(@expected(), part, cut)
}

// The sets that it would add if the other two parts' waiting bundles were sewn too. On a new lot no
// bundle adds a set by itself, and this tells which are worth starting on.
pub fn Tally.leads_to(self, part: Part, cut: Size) -> Size {
  claim result >= @adds(part, cut)

  others = match part {
    :cup => Pieces { ..@waiting, cups: 0 }
    :band => Pieces { ..@waiting, bands: 0 }
    :strap => Pieces { ..@waiting, straps: 0 }
  }

  gain(@expected().plus(others), part, cut)
}

// Whether too few of this part are finished or claimed for the lot to make `gap` more sets than it
// expects to, or as many more as its waiting bundles allow.
pub fn Tally.is_short_of(self, part: Part, gap: Int) -> Bool {
  target = min(@expected().sets() + gap, @all().sets())
  @expected().count(part) < target * part.per_set
}

fn gain(pieces: Pieces, part: Part, cut: Size) -> Size {
  pieces.plus(Pieces.only(part, cut)).sets() - pieces.sets()
}

test "a bundle adds what the scarcest other part allows, less what's already covered" {
  tally = Tally {
    finished: Pieces { cups: 5, bands: 9, straps: 10 },
    sewing: Pieces { straps: 6 },
    waiting: Pieces { cups: 40, bands: 3, straps: 20 },
  }

  expect tally.ready() == 2 and tally.on_the_way() == 0
  expect tally.adds(:cup, 1) == 1 and tally.adds(:cup, 40) == 6 and tally.adds(:band, 3) == 0
  expect tally.leads_to(:cup, 40) == 10 and tally.leads_to(:band, 3) == 3
}
