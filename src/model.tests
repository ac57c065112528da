// Plays generated shifts against the real server and against a slow model of the brief. The model
// shares no code with the server: it makes sets one at a time, from a heap of single pieces.
import calls { Seen }
import server/scenarios { TestClient }
import ../share/codes
import ../share/sets { Part }
import ./board
import ./floor { claiming, cut, open_floor, ticket_of }
import ./main { play }
import ./releases
import ./sewing

// The second differs from the first only in its size, and the third only in its lot.
table Shelf | lot: Str | size: Str {
  first     | "R-1"    | "34B"
  second    | "R-1"    | "34C"
  third     | "R-2"    | "34B"
}

type Few = Int where 1 <= it <= 7
type Choice = Int where 0 <= it <= 20

// A Choice picks one of the bundles or releases that there are by then.
type Move =
  | enter(Shelf, Part, Few)
  | start(Choice)
  | finish(Choice, Few)
  | put_back(Choice)
  | release(Shelf, Few)
  | take_back(Choice)

type Place = waiting | sewing | shelved | released(Int) | spoiled
data Piece { bundle: Int, shelf: Shelf, part: Part, place: Place }
data Model { pieces: List<Piece> = [], bundles: Int = 0, releases: Int = 0 }

const recipe: List<Part> = [:cup, :cup, :band, :strap, :strap]

fn count_sets(pieces: [Piece], shelf: Shelf, is_usable: fn(Piece) -> Bool) -> Int {
  var heap = pieces.filter(it => it.shelf == shelf and is_usable(it)).map(it => it.part), count = 0
  loop {
    for part in recipe { _ = heap.remove(heap.find(part) else return count) }
    count += 1
  }
}

fn Model.ready(self, shelf: Shelf) -> Int { count_sets(@pieces, shelf, it => it.place == :shelved) }

// The sets that there would be if the claimed bundles and this one were all sewn.
fn Model.sets_with(self, bundle: Int) -> Int {
  Shelf.all.sum(shelf => {
    count_sets(@pieces, shelf, it => it.place is :shelved | :sewing or it.bundle == bundle)
  })
}

// Moves the pieces that fit, up to a limit, and returns whether there were any.
fn Model.move(edit self, to: Place, limit: Int, fits: fn(Piece) -> Bool) -> Bool {
  var moved = 0
  for edit piece in @pieces {
    if moved < limit and fits(piece) {
      piece.place = to
      moved += 1
    }
  }

  moved > 0
}

fn Model.move_bundle(edit self, number: Int, from: Place, to: Place, limit: Int = 99) -> Bool {
  @move(to, limit, it => it.bundle == number and it.place == from)
}

// Makes the move in both, and expects the server to refuse it just when the model does.
fn Model.play_move(edit self, boss: TestClient, move: Move) {
  match move {
    :enter(shelf, part, count) => {
      @bundles += 1
      expect cut(boss, count, part, size: shelf.size, lot: shelf.lot) == @bundles
      for _ in 0..count {
        @pieces.push(Piece { bundle: @bundles, shelf, part, place: :waiting })
      }
    }
    :start(choice) => {
      number = choice % @bundles + 1
      expect @move_bundle(number, :waiting, :sewing) != (boss.send(claiming(number)) fails _)
    }
    :finish(choice, good) => {
      number = choice % @bundles + 1
      is_allowed = good <= @pieces.count(it => it.bundle == number and it.place == :sewing)
      expect is_allowed != (boss.send(Server.sewing.finish(number, good)) fails _)
      if is_allowed {
        _ = @move_bundle(number, :sewing, :shelved, limit: good)
        _ = @move_bundle(number, :sewing, :spoiled)
      }
    }
    :put_back(choice) => {
      number = choice % @bundles + 1
      putting_back = Server.sewing.put_back(Seen.of(ticket_of(boss, number)))
      expect @move_bundle(number, :sewing, :waiting) != (boss.send(putting_back) fails _)
    }
    :release(shelf, count) => @play_release(boss, shelf, count)
    :take_back(choice) => {
      number = choice % (@releases + 1) + 1
      is_allowed = @move(:shelved, 999, it => it.place == :released(number))
      expect is_allowed != (boss.send(Server.releases.take_back(number)) fails _)
    }
  }
}

fn Model.play_release(edit self, boss: TestClient, shelf: Shelf, count: Few) {
  size = codes.BraSize.of(shelf.size) else panic("it's a size")
  is_allowed = count <= @ready(shelf)
  expect is_allowed != (boss.send(Server.releases.release(shelf.lot, size, count)) fails _)
  if not is_allowed { return }
  @releases += 1
  for part in recipe {
    _ = @move(
      :released(@releases),
      count,
      it => it.shelf == shelf and it.part == part and it.place == :shelved,
    )
  }

  for line in boss.send(Server.releases.pick_list(@releases)).lines {
    expect line.pieces
      == @pieces.count(it => it.bundle == line.bundle and it.place == :released(@releases))
  }
}

fn Model.compare_board(self, boss: TestClient) {
  shown = boss.send(Server.board.overview())
  for shelf in Shelf.all {
    sizes = shown.lots.filter(it => it.lot.code == shelf.lot).flat_map(it => it.sizes)
    expect (sizes.first_where(it => it.size == shelf.size)?.tally.ready() else 0) == @ready(shelf)
  }

  waiting = @pieces.filter(it => it.place == :waiting).map(it => it.bundle)
  expect (shown.next is none) == waiting.is_empty()
  best = shown.next else return
  expect waiting.has(best.ticket.number)
  expect best.adds == @sets_with(best.ticket.number) - @sets_with(0)
  expect waiting.map(number => @sets_with(number)).max() == @sets_with(best.ticket.number)
}

// Random moves seldom complete a set, so each shift begins with every part finished or being sewn.
fn opening_moves() -> List<Move> {
  var moves = List<Move>(), number: Choice = 0
  for shelf in Shelf.all {
    for part in Part.all {
      moves.extend([:enter(shelf, part, 7), :start(number)])
      if shelf != :second or part != :band {
        moves.push(:finish(number, if part == :band { 2 } else { 7 }))
      }

      number += 1
    }
  }

  moves
}

test "the server agrees with a heap of single pieces" (moves: List<Move>) with scenarios {
  set_time_limit(5m)
  play(() => {
    boss = open_floor()
    var model = Model {}
    for move in opening_moves() { model.play_move(boss, move) }
    for move in moves {
      model.play_move(boss, move)
      model.compare_board(boss)
    }
  })
}
