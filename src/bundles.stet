// What a supervisor does with the bundles that come from the cutting room.
import calls
import extra/data_table { Query, ServerPage }
import server/backend { Staff, Tx }
import ../share/codes
import ../share/searching { Search }
import ../share/sets { Part }
import ../share/stages { Stage }
import ./paging
import ./state { Caller, Kit, State }
import ./tickets { Ticket }

pub type CutCount = state.CutCount
pub type Copies = Int where 1 <= it <= 50, "Enter from 1 to 50 bundles of each part."

// What was cut in one size and lot. Each part that has a count makes `copies` bundles of that many.
pub data Cutting {
  lot: Text,
  size: Text,
  cups: CutCount? = none,
  bands: CutCount? = none,
  straps: CutCount? = none,
  copies: Copies = 1,
}

// Returns the new bundles' tickets.
export mutation enter(staff: Staff, edit db: State, edit tx: Tx, cutting: Cutting) -> List<Ticket> {
  kit = open_kit(db, cutting)
  counts = [(Part.cup, cutting.cups), (Part.band, cutting.bands), (Part.strap, cutting.straps)]
  var numbers = List<Int>()
  for _ in 0..cutting.copies {
    for (part, count) in counts {
      if count is some(cut) { numbers.push(db.add_bundle(kit, part, cut, tx.now)) }
    }
  }

  if numbers.is_empty() {
    fail calls.invalid("Enter a count of cups, bands or straps.")
  }

  numbers.map(number => db.ticket(Caller.of_staff(staff), number))
}

fn open_kit(db: State, cutting: Cutting) -> Kit {
  lot = db.lots.get(cutting.lot) else fail calls.invalid("Choose a dye lot.", field: "lot")
  if lot.is_closed {
    fail calls.invalid("{cutting.lot} is closed. Reopen it to enter more bundles.", field: "lot")
  }

  size = codes.read_bra_size(cutting.size)
    else fail calls.invalid("Enter a size such as 34B or 75DD.", field: "size")
  Kit { lot: cutting.lot, size }
}

// A bundle's cut never changes, so its number says all that the supervisor saw.
export mutation remove(_: Staff, edit db: State, number: Int) { db.remove_bundle(number) }

// For a screen that's holding tickets, of which `first` is the lowest-numbered.
export query removed_from(_: Staff, db: State, first: Int) -> List<Int> { db.removed_from(first) }

// Every bundle that has been entered, newest first.
export query list(staff: Staff, db: State, query: Query) -> ServerPage<Ticket> {
  caller = Caller.of_staff(staff)
  ticked = query.filter_values("stage")
  wanted = Stage.all.filter(stage => ticked.is_empty() or ticked.has(stage.name))
  numbers = db.find_bundles(caller, Search(query.search_words()), wanted)
  paging.page_of(query, numbers, number => db.ticket(caller, number))
}
