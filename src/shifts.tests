// Has two sewers, a supervisor and an admin play generated shifts, against both the real server and
// the model in model.tests.
import calls { Seen }
import random
import server/scenarios { TestClient, kill, start, wait }
import ../share/codes
import ../share/sets { Part }
import ../share/stages { Stage }
import ../share/tally { Tally }
import ./account_helpers { id_of, invited, joined, signed_in }
import ./board
import ./bundles
import ./floor_helpers {
  cancelling, changing, claiming, cut, march, open_floor, order, recounting, reshade, ticket_of,
}
import ./lots
import ./main { play }
import ./model { Demand, Hue, Model, Person, Shelf }
import ./order_releases { OrderRelease }
import ./orders { WantedCount }
import ./people
import ./releases
import ./sewing
import ./tickets { Ticket }

with scenarios

type Kind =
  | enter
  | start
  | finish
  | release
  | recount
  | put_back
  | take_back
  | remove
  | close_or_reopen
  | disable
  | order
  | change_order
  | cancel_order
  | release_for_order
  | reshade

type Count = Int where 0 <= it <= 7
type Choice = Int where 0 <= it <= 20

// Each kind reads the fields that it needs. `choice` picks among the people, bundles, releases or
// orders that there are by then. Few random moves would be allowed, so a careful one goes to a
// bundle at the right stage, and is handed to someone who may make it.
data Move {
  kind: Kind,
  person: Person = :sue,
  shelf: Shelf = :first,
  part: Part = :cup,
  count: Count = 7,
  choice: Choice = 0,
  is_careful: Bool = true,
}

// Orders are small and share a few dates, so that they tie, are filled, and compete for the sets.
fn Move.sizes(self) -> List<(Str, WantedCount)> {
  var sizes = List<(Str, WantedCount)>()
  if WantedCount.of(@count) is some(sets) { sizes.push(("34B", sets)) }
  if WantedCount.of(Int(@part)) is some(sets) { sizes.push(("34C", sets)) }
  sizes
}

fn Move.day(self) -> Int { 9 + @choice % 3 }

fn Move.hue(self) -> Hue {
  if @choice % 5 == 4 { :navy } else { :rose }
}

fn Move.shade(self) -> lots.Shade {
  if @hue() == :navy { "Navy" } else if @choice % 2 == 0 { "rose" } else { " RO SE" }
}

fn Move.demand(self) -> Demand {
  Demand { hue: @hue(), day: @day(), wanted: Map.of(@sizes(), it => (Text(it.0), Int(it.1))) }
}

// `clients` is in the order of Person's cases.
type Shift { clients: List<TestClient>, model: Model = Model {} }

// Random moves seldom complete a set, so each shift begins with every part finished or being sewn,
// and with more of each waiting.
fn Shift.open() -> Shift {
  admin = open_floor()
  var shift = Shift { clients: [invited("sue", :supervisor).0, joined("ann"), admin, joined("bo")] }
  for shelf in Shelf.all {
    for part in Part.all {
      person: Person = if part == :cup { :ann } else { :bo }
      expect shift.play(Move { kind: :enter, shelf, part })
      expect shift.play(Move { kind: :start, person })
      if shelf == :third and part == :strap { continue }
      expect shift.play(Move { kind: :finish, count: if Int(part) == Int(shelf) { 2 } else { 7 } })
    }
  }

  for shelf in Shelf.all {
    for part in Part.all {
      expect shift.play(Move { kind: :enter, shelf, part, count: 3 })
    }
  }

  shift
}

// Makes the move in both, and expects the server to allow it just when the model does. Returns
// whether they did.
fn Shift.play(edit self, move: Move) -> Bool {
  if move.kind == :take_back and move.count % 2 == 1 { @break_for(hours: 12) }
  number = @aim(move)
  person = @mover(move, number)
  client = copy @clients[Int(person)]
  (shelf, good, count) = (move.shelf, move.count, max(move.count, 1))
  (is_allowed, is_refused) = match move.kind {
    :enter => (
      @model.enter(person, shelf, move.part, count),
      refuses(() => cut(client, count, move.part, size: shelf.size, lot: shelf.lot)),
    )
    :remove => {
      // Removing a bundle that has already gone does nothing, and isn't refused.
      is_gone = person.is_supervisor and @model.stage(number) is none
      (
        is_gone or @model.remove(person, number),
        refuses(() => client.send(Server.bundles.remove(number))),
      )
    }
    :close_or_reopen => {
      is_closed = not @model.closed_lots.has(shelf.lot)
      closing = Server.lots.set_closed(shelf.lot, is_closed)
      (@model.set_closed(person, shelf.lot, is_closed), refuses(() => client.send(closing)))
    }
    :start => (@model.start(person, number), refuses(() => client.send(claiming(number))))
    :finish => (
      @model.finish(person, number, good),
      refuses(() => client.send(Server.sewing.finish(number, good))),
    )
    :put_back => (
      @model.put_back(person, number),
      refuses(() => client.send(Server.sewing.put_back(Seen.of(ticket_of(client, number))))),
    )
    :recount => {
      call = recounting(number, @model.good(number), good)
      (@model.recount(person, number, good), refuses(() => client.send(call)))
    }
    :release | :release_for_order => {
      size = codes.BraSize.of(shelf.size) else panic("it's a size")
      for_order: Int? = if move.kind == :release { none } else { number }
      sets = if for_order is none { count } else { 1 + count / 5 }
      releasing = Server.releases.release(shelf.lot, size, sets, for_order)
      (@model.release(person, shelf, sets, for_order), refuses(() => client.send(releasing)))
    }
    :order => (
      @model.enter_order(person, move.demand()),
      refuses(() => order(client, move.sizes(), move.day(), move.shade())),
    )
    :change_order => (
      @model.change_order(person, number, move.demand()),
      refuses(() => client.send(changing(client, number, move.sizes(), move.day()))),
    )
    :cancel_order =>
      (@model.cancel_order(person, number), refuses(() => client.send(cancelling(client, number))))
    :reshade => (
      @model.reshade(person, shelf.lot, move.hue()),
      refuses(() => reshade(client, shelf.lot, move.shade())),
    )
    :take_back => (
      @model.take_back(person, number),
      refuses(() => client.send(Server.releases.take_back(number))),
    )
    :disable => {
      leaver = Person.all[move.choice % Person.all.size]
      id = id_of(@clients[Int(Person.admin)], leaver.name)
      disabling = Server.people.set_disabled(id, true)
      outcome = (@model.disable(person, leaver), refuses(() => client.send(disabling)))

      // They come back once the floor has been compared, so that the shift keeps its four people.
      @compare(person)
      if not outcome.1 {
        _ = client.send(Server.people.set_disabled(id, false))
        @clients[Int(leaver)] = signed_in(leaver.name)
      }

      outcome
    }
  }

  expect is_allowed != is_refused
  is_allowed
}

// Everyone signs in afresh afterward, since enough breaks would outlast a session.
fn Shift.break_for(edit self, hours: Int) {
  wait(1h * hours)
  @model.pass_hours(hours)
  @clients = Person.all.map(person => signed_in(person.name))
}

// A broken rule or a panic would stop a call too, but that isn't a refusal.
fn refuses<T>(send: fn() -> T fails calls.CallError) -> Bool {
  _ = send() catch e {
    if e.kind is not :invalid | :forbidden | :not_found { panic("{e.message}") }
    return true
  }

  false
}

table stage_for(kind: Kind) -> Stage? {
  :start or :remove    => :waiting
  :finish or :put_back => :sewing
  :recount             => :finished
  else                 => none
}

// The number of the bundle, release or order that the move is about, which may not exist.
fn Shift.aim(self, move: Move) -> Int {
  if move.kind is :change_order | :cancel_order | :release_for_order {
    open = @model.open_orders()
    if move.is_careful and not open.is_empty() { return open[move.choice % open.size] }
    return move.choice % (@model.orders.size + 1) + 1
  }

  stage = stage_for(move.kind) else return move.choice % (@model.releases + 1) + 1
  fitting = @model.bundles_at(stage)
  if move.is_careful and not fitting.is_empty() { return fitting[move.choice % fitting.size] }
  move.choice % (@model.bundles + 1) + 1
}

fn Shift.mover(self, move: Move, number: Int) -> Person {
  if not move.is_careful or move.kind == :start { return move.person }
  if move.person.is_supervisor and move.kind != :finish { return move.person }
  if stage_for(move.kind) is none { :sue } else { @model.sewers.get(number) else :sue }
}

// ## Comparing what's shown

fn Shift.compare(self, viewer: Person) {
  client = @clients[Int(viewer)]
  (shown, work) = (client.send(Server.board.overview()), client.send(Server.board.my_work()))
  expect work.offers.map(
    it => (it.ticket.number, Int(it.adds), Int(it.leads_to), it.serves?.number)
  ) == @model.queue()
  expect shown.next == work.offers.first() and shown.waiting_count == work.offers.size
  expect numbers_on(shown.sewing) == @model.bundles_at(:sewing)
  expect numbers_on(work.sewing)
    == @model.bundles_at(:sewing).filter(number => @model.sewers.get(number) == viewer)

  @compare_orders(client, shown.orders)
  @compare_order_releases(viewer)
  for shelf in Shelf.all {
    kit = client.send(Server.board.kit(shelf.lot, shelf.size))
    @compare_tally(shelf, kit.tally)
    for ticket in kit.tickets { @compare_ticket(viewer, ticket) }

    sizes = shown.lots.filter(it => it.lot.code == shelf.lot).flat_map(it => it.sizes)
    cards = sizes.filter(it => it.size == shelf.size)
    expect cards.size == Int(@model.is_on_board(shelf)) and cards.all(it => it.tally == kit.tally)
  }
}

fn Shift.compare_orders(self, client: TestClient, counts: board.OpenOrders) {
  open = @model.open_orders()
  expect client.send(Server.orders.open()).map(it => it.number) == open
  expect counts.due_dates == open.map(number => march(@model.orders[number - 1].day))
  var with_sets_to_cut = 0
  for number in open {
    sizes = client.send(Server.orders.progress(number))
    expect sizes.map(it => (it.size, Int(it.progress.wanted)))
      == @model.orders[number - 1].wanted.map((size, sets) => (size, sets))
    for shown in sizes {
      it = shown.progress
      figures = [it.released, it.share.ready, it.share.on_the_way, it.share.waiting, it.to_cut]
      expect figures.map(sets => Int(sets)) == @model.progress(number, shown.size)
    }

    with_sets_to_cut += Int(sizes.any(it => it.progress.to_cut > 0))
  }

  expect counts.with_sets_to_cut == with_sets_to_cut
}

fn numbers_on(shown: [Ticket]) -> List<Int> { shown.map(it => it.number).sorted() }

fn Shift.compare_tally(self, shelf: Shelf, shown: Tally) {
  expect shown.ready() == @model.ready(shelf)
  expect shown.on_the_way() == @model.on_the_way(shelf)
  short_of = @model.short_of(shelf)
  for part in Part.all {
    expect shown.all().missing().count(part) == short_of.count(it => it == part)
  }
}

fn Shift.compare_ticket(self, viewer: Person, ticket: Ticket) {
  number = ticket.number
  (stage, is_theirs) = (@model.stage(number), @model.answers_for(viewer, number))
  expect ticket.stage == stage and ticket.cut == @model.count(number, _ => true)
  expect ticket.good == @model.good(number)
  expect ticket.released == @model.count(number, it => it is :released(_))
  expect ticket.may_put_back == (stage == :sewing and is_theirs)
  expect ticket.may_recount == @model.may_recount(viewer, number)
  expect ticket.may_remove == (stage == :waiting and viewer.is_supervisor)
  sewer = @model.sewers.get(number).map(it => Text(it.shown_as))
  expect ticket.sewer == if stage == :sewing or is_theirs { sewer } else { none }
  recount = @model.recounts.get(number).map(it => (Text(it.0.shown_as), it.1))
  expect ticket.last_recount.map(it => (it.name, Int(it.good_before)))
    == if is_theirs { recount } else { none }
}

fn Shift.compare_newest_pick_list(self) {
  number = @model.releases
  lines = @clients[Int(Person.sue)].send(Server.releases.pick_list(number)).lines
  listed = lines.flat_map(line => List.filled(line.pieces, (Int(line.part), line.bundle)))
  taken = @model.pieces.filter(it => it.place == :released(number))
  expect listed == taken.map(it => (Int(it.part), it.bundle)).sorted()
}

// For every order, whatever has become of it.
fn Shift.compare_order_releases(self, viewer: Person) {
  client = @clients[Int(viewer)]
  for number in 1..=@model.orders.size {
    shown = client.send(Server.releases.for_order(number))
    expect shown.map(it => it.number) == @model.releases_for(number)
    for release in shown { @compare_order_release(viewer, release) }
    for line in client.send(Server.orders.progress(number)) {
      standing = shown.filter(it => it.size == line.size and not it.is_taken_back)
      expect standing.sum(it => it.sets) == line.progress.released
    }
  }
}

fn Shift.compare_order_release(self, viewer: Person, shown: OrderRelease) {
  taken = @model.taken[shown.number]
  expect taken.all(it => it.shelf.lot == shown.lot.code and it.shelf.size == shown.size)
  expect shown.sets == taken.count(it => it.part == :band)
  expect shown.is_taken_back == not @model.pieces.any(it => it.place == :released(shown.number))
  listed =
    shown.lines.flat_map(it => List.filled(it.pick.pieces, (Int(it.pick.part), it.pick.bundle)))
  expect listed == taken.map(it => (Int(it.part), it.bundle)).sorted()
  for line in shown.lines {
    sewer = Text(@model.sewers[line.pick.bundle].shown_as)
    expect line.sewer == if @model.answers_for(viewer, line.pick.bundle) { sewer } else { none }
  }
}

// Plays a whole shift, and returns each move's kind and whether it was allowed.
fn play_shift(moves: [Move]) -> List<(Kind, Bool)> {
  var shift = Shift.open(), outcomes = List<(Kind, Bool)>()
  for move in moves {
    is_allowed = shift.play(move)
    outcomes.push((move.kind, is_allowed))
    shift.compare(move.person)
    if is_allowed and move.kind is :release | :release_for_order {
      shift.compare_newest_pick_list()
    }
  }

  // The indexes aren't saved, so a restart has to come to the same board from the rows alone.
  kill()
  start([])
  for viewer in Person.all { shift.compare(viewer) }
  outcomes
}

test "the server agrees with a heap of single pieces" (moves: List<Move>) {
  set_time_limit(5m)
  play(() => { _ = play_shift(moves) })
}

test "they agree over a long shift, in which each kind of move is both allowed and refused" {
  set_time_limit(5m)
  var dice = random.new(1), moves = List<Move>()
  for _ in 0..450 {
    moves.push(Move {
      kind: Kind.all[dice.below(Kind.all.size)],
      person: Person.all[dice.below(4)],
      shelf: Shelf.all[dice.below(3)],
      part: Part.all[dice.below(3)],
      count: dice.below(8),
      choice: dice.below(21),
      is_careful: dice.below(3) > 0,
    })
  }

  play(() => {
    outcomes = play_shift(moves)
    for kind in Kind.all {
      expect outcomes.has((kind, true)) and outcomes.has((kind, false))
    }
  })
}

// These have several orders competing for a floor that's kept stocked.
test "they agree over short shifts that begin with several orders" {
  set_time_limit(5m)
  var dice = random.new(each(1..=6)), moves = List<Move>()
  kinds: List<Kind> = [
    :enter, :enter, :start, :finish, :release_for_order, :release_for_order, :take_back,
    :change_order,
  ]
  for i in 0..40 {
    moves.push(Move {
      kind: if i < 4 { :order } else { kinds[dice.below(kinds.size)] },
      shelf: Shelf.all[dice.below(3)],
      part: Part.all[dice.below(3)],
      count: dice.below(8),
      choice: dice.below(21),
    })
  }

  play(() => { _ = play_shift(moves) })
}
