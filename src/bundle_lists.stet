// Lists of bundles: those on the floor, a sewer's own, and those that a search finds. access.stet
// says what each caller is shown of them.
part of state

// ## The floor

// The bundles that are unfinished, or that still have pieces on the shelf.
pub fn State.floor(self, caller: Caller) -> List<Ticket> {
  claim @is_whole_floor(result)
  claim @lists_all_waiting(result)
  claim every ticket in result { @has_ticket(ticket) }

  // The index lists each bundle once, but it takes a Set for a proof to know that.
  numbers = Set.of(@bundles.all_by(it => it.on_floor).keys()).into_list()
  prove numbers.all_distinct(number => number)
  prove every pile: Pile { @bundles_give(numbers, pile) == @pieces_in(pile) } by {
    @adds_up(numbers, pile)
  }

  @as_tickets(caller, numbers)
}

pub fn State.floor_of_kit(self, caller: Caller, lot: Text, size: Text) -> List<Ticket> {
  claim every pile: Pile {
    if pile.lot == lot and pile.size == size { pieces_on(result, pile) == @pieces_in(pile) }
  }

  @as_tickets(caller, @numbers_of_kit(lot, size))
}

// The kit's bundles that are unfinished, or that still have pieces on the shelf, lowest first.
fn State.numbers_of_kit(self, lot: Text, size: Text) -> List<Int> {
  claim result.all_distinct(number => number)
  claim every number in result {
    @bundles.row(number) is some(bundle) and bundle.kit.lot == lot and bundle.kit.size == size
  }

  claim every pile: Pile {
    if pile.lot == lot and pile.size == size { @bundles_give(result, pile) == @pieces_in(pile) }
  }

  numbers = @bundles.all_with_key(it => it.on_floor, (lot, size)).keys()
  prove every pile: Pile {
    if pile.lot == lot and pile.size == size { @bundles_give(numbers, pile) == @pieces_in(pile) }
  } by {
    @adds_up(numbers, pile)
  }

  numbers
}

fn State.listed_bundle(self, number: Int) -> Bundle {
  proved require @bundles.row(number) is not none

  @bundles.get(number) else panic("it was just listed")
}

fn State.as_tickets(self, caller: Caller, numbers: [Int]) -> List<Ticket> {
  proved require every number in numbers { @bundles.row(number) is not none }
  claim every pile: Pile { pieces_on(result, pile) == @bundles_give(numbers, pile) }
  claim result.size == numbers.size
  claim every i in 0..numbers.size { result[i].number == numbers[i] and @has_ticket(result[i]) }

  var shown = List<Ticket>()
  for done, number in numbers {
    invariant every pile: Pile {
      pieces_on(shown, pile) == @bundles_give(numbers[..done], pile)
    }

    invariant shown.size == done

    shown.push(@as_ticket(caller, number, @listed_bundle(number)))
  }

  shown
}

// ## One person's bundles

// The caller's own bundles at one stage, latest first.
pub fn State.own_tickets(self, caller: Caller, stage: Stage, limit: Size) -> List<Ticket> {
  rows = @bundles.all_by(it => it.sewer).under((caller.id, Int(stage))).reversed().limit(limit)
  rows.map(row => @as_ticket(caller, row.key(), row.value()))
}

// The bundles that someone is sewing. Everyone may know that.
pub fn State.numbers_held_by(self, user_id: Text) -> List<Int> {
  claim every number: Int { result.has(number) == @is_sewing(user_id, number) }

  @bundles.all_by(it => it.sewer).under((user_id, Int(Stage.sewing))).keys()
}

// ## Every bundle that has been entered

// The numbers from `first` on that were given out, and whose bundles have been removed.
pub fn State.removed_from(self, first: Int) -> List<Int> {
  var numbers = List<Int>()
  for number in max(first, 1)..=@last_bundle_number {
    if not @bundles.has(number) { numbers.push(number) }
  }

  numbers
}

// The numbers of the bundles that the search finds, and that are at one of the stages, newest
// first.
pub fn State.find_bundles(self, caller: Caller, search: Search, wanted: [Stage]) -> List<Int> {
  var numbers = List<Int>()
  for row in @bundles.all().reversed() {
    bundle = row.value()
    if not wanted.has(bundle.stage) { continue }
    is_found = search.finds([Reference { noun: :bundle, number: row.key() }], () => [
      bundle.part.many,
      bundle.kit.size,
      bundle.kit.lot,
      lots.dye_lot(self, bundle.kit.lot).look.shade,
      bundle.stage.title,
      @sewer_name(caller, bundle) else "",
    ])

    if is_found { numbers.push(row.key()) }
  }

  numbers
}
