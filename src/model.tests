// A slow model of SPEC.md and NOTES.md, which shifts.tests compares with the real server. It shares
// no logic with the server: it makes sets one at a time, from a heap of single pieces.
import ../share/sets { Part }
import ../share/stages { Stage }

// The second differs from the first only in its size, and the third only in its lot.
pub table Shelf | lot: Str | size: Str {
  first         | "R-1"    | "34B"
  second        | "R-1"    | "34C"
  third         | "R-2"    | "34B"
}

pub table Person | is_supervisor: Bool | shown_as: Str {
  sue            | true                | "sue"
  ann            | false               | "ann"
  admin          | true                | "Admin"
  bo             | false               | "bo"
}

pub type Place = waiting | sewing | shelved | released(Int) | spoiled
pub data Piece { bundle: Int, shelf: Shelf, part: Part, place: Place }

pub type Hue = rose | navy

// `wanted` is by size, and `day` is in March.
pub data Demand { hue: Hue, day: Int, wanted: Map<Text, Int>, is_cancelled: Bool = false }

// `bundles` and `releases` count all that there have ever been.
pub data Model {
  pieces: List<Piece> = [],
  sewers: Map<Int, Person> = Map(),  // by bundle
  recounts: Map<Int, (Person, Int)> = Map(),  // by bundle: who last changed it, and from what
  final_counts: Set<Int> = Set(),  // the bundles whose count a supervisor has ever changed
  closed_lots: Set<Text> = Set(),
  hours_old: Map<Int, Int> = Map(),      // by release
  hues: Map<Text, Hue> = Map(),          // by lot, if it has been edited
  orders: List<Demand> = [],             // Order 1 is first.
  released_for: Map<Int, Int> = Map(),   // by release: its order
  taken: Map<Int, List<Piece>> = Map(),  // by release: its pieces, even once they've gone back
  bundles: Int = 0,
  releases: Int = 0,
}

const recipe: List<Part> = [:cup, :cup, :band, :strap, :strap]

// ## Questions

fn Model.count_sets(self, shelf: Shelf, is_usable: fn(Piece) -> Bool) -> Int {
  var heap = @pieces.filter(it => it.shelf == shelf and is_usable(it)).map(it => it.part), count = 0
  loop {
    for part in recipe { _ = heap.remove(heap.find(part) else return count) }
    count += 1
  }
}

fn Piece.is_expected(self) -> Bool { @place is :shelved | :sewing }
fn Piece.is_on_floor(self) -> Bool { @place is :shelved | :sewing | :waiting }

pub fn Model.ready(self, shelf: Shelf) -> Int { @count_sets(shelf, it => it.place == :shelved) }

pub fn Model.on_the_way(self, shelf: Shelf) -> Int {
  @count_sets(shelf, it => it.is_expected()) - @ready(shelf)
}

// Makes sets until no piece is left, and returns the pieces that it had to do without.
pub fn Model.short_of(self, shelf: Shelf) -> List<Part> {
  var heap = @pieces.filter(it => it.shelf == shelf and it.is_on_floor()).map(it => it.part)
  var missing = List<Part>()
  while not heap.is_empty() {
    for part in recipe {
      if heap.find(part) is some(at) { _ = heap.remove(at) } else { missing.push(part) }
    }
  }

  missing
}

pub fn Model.is_on_board(self, shelf: Shelf) -> Bool {
  here = @pieces.filter(it => it.shelf == shelf and it.is_on_floor())
  if not @closed_lots.has(shelf.lot) { return not here.is_empty() }
  @ready(shelf) > 0 or here.any(it => it.place != :shelved)
}

// Each waiting bundle's number, the sets that it adds and that it leads to, and the order that it
// serves, best first.
pub fn Model.queue(self) -> List<(Int, Int, Int, Int?)> {
  turns: List<Int?> = @open_orders().map(number => some(number)) + [none]
  turns.flat_map(order => @queue_for(order).map(it => (it.0, it.1, it.2, order)))
}

fn Model.queue_for(self, order: Int?) -> List<(Int, Int, Int)> {
  var queue = List<(Int, Int, Int)>()
  for piece in @pieces {
    if piece.place != :waiting or queue.any(it => it.0 == piece.bundle) { continue }
    if @order_served(piece) != order { continue }
    adds = @gain(piece, it => it.is_expected())
    leads_to =
      @gain(piece, it => it.is_expected() or (it.place == :waiting and it.part != piece.part))
    at = queue.find_where(it => (it.1, it.2) < (adds, leads_to)) else queue.size
    queue.insert(at, (piece.bundle, adds, leads_to))
  }

  queue
}

// How many more sets the usable pieces make, if this piece's bundle joins them.
fn Model.gain(self, piece: Piece, is_usable: fn(Piece) -> Bool) -> Int {
  @count_sets(piece.shelf, it => is_usable(it) or it.bundle == piece.bundle)
    - @count_sets(piece.shelf, it => is_usable(it))
}

// This is none if there's no such bundle.
pub fn Model.stage(self, number: Int) -> Stage? {
  match (try @pieces.first_where(it => it.bundle == number)).place {
    :waiting => :waiting
    :sewing => :sewing
    else => :finished
  }
}

pub fn Model.bundles_at(self, stage: Stage) -> List<Int> {
  List.filled_by(@bundles, i => Int(i) + 1).filter(number => @stage(number) == stage)
}

pub fn Model.count(self, number: Int, fits: fn(Place) -> Bool) -> Int {
  @pieces.count(it => it.bundle == number and fits(it.place))
}

pub fn Model.good(self, number: Int) -> Int { @count(number, it => it is :shelved | :released(_)) }

pub fn Model.answers_for(self, person: Person, number: Int) -> Bool {
  person.is_supervisor or @sewers.get(number) == person
}

pub fn Model.may_recount(self, person: Person, number: Int) -> Bool {
  if @final_counts.has(number) { return person.is_supervisor }
  @stage(number) == :finished and @answers_for(person, number)
}

// ## Questions about orders

pub fn Model.hue(self, lot: Str) -> Hue { @hues.get(lot) else :rose }

fn Model.shelves_for(self, order: Int, size: Str) -> List<Shelf> {
  Shelf.all.filter(it => it.size == size and @hue(it.lot) == @orders[order - 1].hue)
}

// A set has one band.
fn Model.released(self, order: Int, size: Str) -> Int {
  @pieces.count(it => {
    :released(release) = it.place else return false
    it.part == :band and it.shelf.size == size and @released_for.get(release) == order
  })
}

pub fn Model.needed(self, order: Int, size: Str) -> Int {
  (@orders[order - 1].wanted.get(size) else 0) - @released(order, size)
}

// Newest first.
pub fn Model.releases_for(self, order: Int) -> List<Int> {
  List.filled_by(@releases, i => @releases - i).filter(it => @released_for.get(it) == order)
}

// By rank.
pub fn Model.open_orders(self) -> List<Int> {
  var open = List<Int>()
  for day in 1..=31 {
    for i, order in @orders {
      is_filled = order.wanted.all((size, _) => @needed(i + 1, size) == 0)
      if order.day == day and not order.is_cancelled and not is_filled { open.push(i + 1) }
    }
  }

  open
}

// An open order's released, ready, on the way, waiting and to cut. It hands out one set at a time.
pub fn Model.progress(self, order: Int, size: Str) -> List<Int> {
  var heap = List<Int>()  // each set's place in that list
  for shelf in @shelves_for(order, size) {
    expected = @count_sets(shelf, it => it.is_expected())
    for i in 0..@count_sets(shelf, it => it.is_on_floor()) {
      heap.push(if i < @ready(shelf) { 1 } else if i < expected { 2 } else { 3 })
    }
  }

  heap = heap.sorted().reversed()
  var figures: List<Int> = [@released(order, size), 0, 0, 0, 0]
  for taker in @open_orders() {
    if @orders[taker - 1].hue != @orders[order - 1].hue { continue }
    for _ in 0..@needed(taker, size) {
      place = heap.pop() else 4
      if taker == order { figures[place] += 1 }
    }
  }

  figures
}

fn Model.order_served(self, piece: Piece) -> Int? {
  shelf = piece.shelf
  var needed = 0
  for order in @open_orders() {
    shelves = @shelves_for(order, shelf.size)
    if not shelves.has(shelf) or not @orders[order - 1].wanted.has(shelf.size) { continue }
    needed += @needed(order, shelf.size)
    gap = needed - shelves.sum(it => @ready(it) + @on_the_way(it))
    target =
      min(@ready(shelf) + @on_the_way(shelf) + gap, @count_sets(shelf, it => it.is_on_floor()))
    pieces = @pieces.count(it => it.shelf == shelf and it.part == piece.part and it.is_expected())
    if pieces < target * recipe.count(part => part == piece.part) { return order }
  }

  none
}

// ## Moves
// Each returns whether it's allowed, and changes nothing if it isn't.

pub fn Model.enter(edit self, person: Person, shelf: Shelf, part: Part, count: Int) -> Bool {
  if not person.is_supervisor or @closed_lots.has(shelf.lot) { return false }
  @bundles += 1
  for _ in 0..count {
    @pieces.push(Piece { bundle: @bundles, shelf, part, place: :waiting })
  }

  true
}

pub fn Model.remove(edit self, person: Person, number: Int) -> Bool {
  if not person.is_supervisor or @stage(number) != :waiting { return false }
  @pieces.retain(it => it.bundle != number)
  true
}

pub fn Model.set_closed(edit self, person: Person, lot: Str, is_closed: Bool) -> Bool {
  if not person.is_supervisor { return false }
  if is_closed { @closed_lots.add(lot) } else { @closed_lots.swap_remove(lot) }
  true
}

pub fn Model.start(edit self, person: Person, number: Int) -> Bool {
  if @stage(number) != :waiting { return false }
  @move_bundle(number, :waiting, :sewing)
  @sewers[number] = person
  true
}

pub fn Model.put_back(edit self, person: Person, number: Int) -> Bool {
  if @stage(number) != :sewing or not @answers_for(person, number) { return false }
  @move_bundle(number, :sewing, :waiting)
  _ = @sewers.swap_remove(number)
  true
}

pub fn Model.disable(edit self, person: Person, leaver: Person) -> Bool {
  is_above = if person == :admin { leaver != :admin } else { not leaver.is_supervisor }
  if not person.is_supervisor or not is_above { return false }
  for number in @bundles_at(:sewing) {
    if @sewers.get(number) == leaver { _ = @put_back(person, number) }
  }

  true
}

pub fn Model.finish(edit self, person: Person, number: Int, good: Int) -> Bool {
  if @stage(number) != :sewing or @sewers.get(number) != person { return false }
  if good > @count(number, _ => true) { return false }
  @move_bundle(number, :sewing, :shelved, limit: good)
  @move_bundle(number, :sewing, :spoiled)
  true
}

pub fn Model.recount(edit self, person: Person, number: Int, good: Int) -> Bool {
  if not @may_recount(person, number) { return false }
  gone = @count(number, it => it is :released(_))
  if good < gone or good > @count(number, _ => true) { return false }
  was = @good(number)
  if good == was { return true }
  @recounts[number] = (person, was)
  if person.is_supervisor { @final_counts.add(number) }
  @move_bundle(number, :shelved, :spoiled)
  @move_bundle(number, :spoiled, :shelved, limit: good - gone)
  true
}

pub fn Model.release(edit self, person: Person, shelf: Shelf, count: Int, order: Int?) -> Bool {
  if not person.is_supervisor or count > @ready(shelf) { return false }
  if order is some(number) {
    fits = @open_orders().has(number) and @shelves_for(number, shelf.size).has(shelf)
    if not fits or count > @needed(number, shelf.size) { return false }
    @released_for[@releases + 1] = number
  }

  @releases += 1
  @hours_old[@releases] = 0
  for part in recipe {
    @move(
      :released(@releases),
      count,
      it => it.shelf == shelf and it.part == part and it.place == :shelved,
    )
  }

  @taken[@releases] = @pieces.filter(it => it.place == :released(@releases))
  true
}

pub fn Model.take_back(edit self, person: Person, number: Int) -> Bool {
  held = @pieces.count(it => it.place == :released(number))
  if not person.is_supervisor or held == 0 { return false }
  if @hours_old[number] >= 24 and person != :admin { return false }
  @move(:shelved, held, it => it.place == :released(number))
  true
}

pub fn Model.reshade(edit self, person: Person, lot: Str, hue: Hue) -> Bool {
  if person.is_supervisor { @hues[lot] = hue }
  person.is_supervisor
}

pub fn Model.enter_order(edit self, person: Person, order: Demand) -> Bool {
  if not person.is_supervisor or order.wanted.is_empty() { return false }
  @orders.push(order)
  true
}

// Only the day and the sizes are taken from `edited`.
pub fn Model.change_order(edit self, person: Person, number: Int, edited: Demand) -> Bool {
  if not @may_change(person, number) or edited.wanted.is_empty() { return false }
  if Shelf.all.any(it => (edited.wanted.get(it.size) else 0) < @released(number, it.size)) {
    return false
  }

  @orders[number - 1] = Demand { ..edited, hue: @orders[number - 1].hue }
  true
}

pub fn Model.cancel_order(edit self, person: Person, number: Int) -> Bool {
  if not @may_change(person, number) { return false }
  @orders[number - 1].is_cancelled = true
  true
}

fn Model.may_change(self, person: Person, number: Int) -> Bool {
  person.is_supervisor and @orders.get(number - 1)?.is_cancelled == false
}

pub fn Model.pass_hours(edit self, hours: Int) {
  for number in 1..=@releases { @hours_old[number] += hours }
}

// Moves the oldest pieces that fit, up to a limit.
fn Model.move(edit self, to: Place, limit: Int, fits: fn(Piece) -> Bool) {
  var moved = 0
  for edit piece in @pieces {
    if moved < limit and fits(piece) {
      piece.place = to
      moved += 1
    }
  }
}

fn Model.move_bundle(edit self, number: Int, from: Place, to: Place, limit: Int = 99) {
  @move(to, limit, it => it.bundle == number and it.place == from)
}
