// What makes a set, and how many sets a pile of pieces makes.

pub table Part | per_set: Int | one: Str | many: Str | title: Str {
  cup          | 2            | "cup"    | "cups"    | "Cups"
  band         | 1            | "band"   | "bands"   | "Bands"
  strap        | 2            | "strap"  | "straps"  | "Straps"
}

// Such as "1 band" or "48 cups".
pub fn Part.counted(self, count: Int) -> Text { count.with_noun(@one, @many) }

// Pieces of one size and dye lot.
pub data Pieces { cups: Size = 0, bands: Size = 0, straps: Size = 0 }

pub fn Pieces.count(self, part: Part) -> Size {
  match part {
    :cup => @cups
    :band => @bands
    :strap => @straps
  }
}

pub fn Pieces.only(part: Part, count: Size) -> Pieces {
  claim every other: Part {
    result.count(other) == if other == part { count } else { 0 }
  }

  match part {
    :cup => Pieces { cups: count }
    :band => Pieces { bands: count }
    :strap => Pieces { straps: count }
  }
}

pub fn Pieces.plus(self, more: Pieces) -> Pieces {
  claim every part: Part { result.count(part) == @count(part) + more.count(part) }

  Pieces { cups: @cups + more.cups, bands: @bands + more.bands, straps: @straps + more.straps }
}

// The brief's recipe, written out apart from the table above so that a slip in either is caught.
spec fn are_enough(pieces: Pieces, sets: Int) -> Bool {
  pieces.cups >= 2 * sets and pieces.bands >= sets and pieces.straps >= 2 * sets
}

pub fn Pieces.sets(self) -> Size {
  claim are_enough(self, result) and not are_enough(self, result + 1)

  min(@sets_worth(:cup), min(@sets_worth(:band), @sets_worth(:strap)))
}

// How many sets there are enough of this one part for.
pub fn Pieces.sets_worth(self, part: Part) -> Size { @count(part) / part.per_set }

// The pieces to cut so that every piece here goes into a set, with no more cut than that takes.
pub fn Pieces.missing(self) -> Pieces {
  spec sets = @bands + result.bands
  claim @cups + result.cups == 2 * sets and @straps + result.straps == 2 * sets
  claim result.sets() == 0

  wanted = max(@cups.ceil_div(2), max(@bands, @straps.ceil_div(2)))
  Pieces { cups: 2 * wanted - @cups, bands: wanted - @bands, straps: 2 * wanted - @straps }
}

expect Pieces { cups: 9, bands: 5, straps: 12 }.sets() == 4
expect Pieces { cups: 40, straps: 40 }.sets() == 0
expect Pieces { cups: 9, bands: 5, straps: 12 }.missing() == Pieces { cups: 3, bands: 1 }
expect Pieces {}.missing() == Pieces {}
