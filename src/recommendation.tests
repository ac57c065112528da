// What a press on "Claim this bundle" does when the recommendation has changed.
import calls { Seen }
import random { Rng }
import test_tabs { BrowserTab, css }
import server/scenarios { TestClient, becomes_true, wait }
import ../share/sets { Part }
import ./account_helpers { invited, joined }
import ./board
import ./bundles
import ./floor_helpers { claiming, cut, open_floor, sew, ticket_of }
import ./main { play }
import ./sewing

with scenarios, test_tabs

const changed = "The recommendation has changed, so nothing was claimed. Check it, and press again."

fn recommended(tab: BrowserTab) -> Int? {
  (try tab.texts(css(".recommended .bundle-number")).first()).strip_prefix("Bundle ")?.to_int()
}

test "one press claims a bundle that has been recommended for a while, on either screen" {
  play(() => {
    (boss, ann, bo, (sue, _)) =
      (open_floor(), joined("ann"), joined("bo"), invited("sue", :supervisor))
    for _ in 0..5 { _ = cut(boss, 10, :band) }
    tab = ann.open_tab("/sewing")
    tab.click("Claim this bundle")
    bo.send(claiming(2))
    wait(5m)
    tab.type("Good bands, out of 10", "10")
    tab.click("Finish bundle 1")
    tab.click("Claim this bundle")
    expect ticket_of(boss, 3).sewer == "ann"

    board = sue.open_tab("/")
    expect recommended(board) == 4
    bo.send(claiming(4))
    expect becomes_true(15s, () => recommended(board) == 5)
    wait(10s)
    board.click("Claim this bundle")
    expect ticket_of(boss, 5).sewer == "sue"
  })
}

test "the first press on a bundle that someone else has just put there claims nothing" {
  play(() => {
    (boss, ann, bo) = (open_floor(), joined("ann"), joined("bo"))
    for _ in 0..3 { _ = cut(boss, 10, :band) }
    tab = ann.open_tab(each("/sewing", "/"))
    bo.send(claiming(1))
    expect becomes_true(15s, () => recommended(tab) == 2)
    wait(each(1s, 2500ms))
    if each(true, false) {
      tab.click("Claim this bundle")
    } else {
      tab.double_click("Claim this bundle")
    }

    expect tab.is_visible(changed) and [2, 3].all(it => ticket_of(boss, it).sewer is none)
    tab.click("Claim this bundle")
    expect ticket_of(boss, 2).sewer == "ann" and not tab.is_visible(changed)
  })
}

test "a bundle that appears where there was none stops a press, and a row's own button never does" {
  play(() => {
    (boss, ann) = (open_floor(), joined("ann"))
    tab = ann.open_tab("/sewing")
    for _ in 0..4 { _ = cut(boss, 10, :band) }
    expect becomes_true(15s, () => tab.is_visible("Claim bundle 4"))
    tab.click("Claim this bundle")
    expect tab.is_visible(changed)
    boss.send(claiming(1))
    expect becomes_true(15s, () => recommended(tab) == 2)
    tab.click("Claim bundle 3")
    expect [2, 3, 4].map(it => ticket_of(boss, it).sewer) == [none, "ann", none]
  })
}

test "someone else's claim stops a press, even if it arrives with the answer to her own save" {
  play(() => {
    (boss, ann, bo) = (open_floor(), joined("ann"), joined("bo"))
    for _ in 0..4 { _ = cut(boss, 10, :band) }
    ann.send(claiming(1))
    tab = ann.open_tab("/sewing")
    tab.type("Good bands, out of 10", "10")
    tab.set_network(:late_request(2s))
    tab.click(each("Finish bundle 1", "Claim this bundle", "Claim bundle 4"))
    tab.set_network(:ok)
    bo.send(claiming(2))
    expect becomes_true(15s, () => recommended(tab) == 3)
    wait(2s)
    tab.click("Claim this bundle")
    expect tab.is_visible(changed) and ticket_of(boss, 3).sewer is none
  })
}

test "her claim in another tab stops a press, and choosing a part lets the next one through" {
  play(() => {
    (boss, ann) = (open_floor(), joined("ann"))
    for part in [Part.band, :band, :band, :cup] { _ = cut(boss, 10, part) }
    (first, second) = (ann.open_tab("/sewing"), ann.open_tab("/sewing"))
    second.click("Claim this bundle")
    expect becomes_true(15s, () => recommended(first) == 2)
    wait(1s)
    first.click("Claim this bundle")
    expect first.is_visible(changed) and ticket_of(boss, 2).sewer is none

    boss.send(claiming(2))
    expect becomes_true(15s, () => recommended(first) == 3)
    first.click("Cups")
    first.click("Claim this bundle")
    expect [1, 2, 3, 4].map(it => ticket_of(boss, it).sewer) == ["ann", "Admin", none, "ann"]
  })
}

test "the removal of a bundle that she's claiming stops her next press, on either screen" {
  play(() => {
    (boss, ann) = (open_floor(), joined("ann"))
    for _ in 0..2 { _ = cut(boss, 10, :band) }
    tab = ann.open_tab(each("/sewing", "/"))
    tab.set_network(:late_request(2s))
    tab.click("Claim this bundle")
    tab.set_network(:ok)
    boss.send(Server.bundles.remove(1))
    expect becomes_true(15s, () => recommended(tab) == 2)
    wait(2s)
    tab.click("Claim this bundle")
    expect tab.is_visible(changed) and ticket_of(boss, 2).sewer is none
  })
}

test "her own claim, finish, recount or put-back changes the recommendation, and stops nothing" {
  play(() => {
    (boss, ann) = (open_floor(), joined("ann"))
    sew(boss, cut(boss, 40, :strap), 40)
    ann.send(claiming(cut(boss, 40, :cup)))
    for _ in 0..5 { _ = cut(boss, 2, :band) }  // 3 to 7
    for _ in 0..2 { _ = cut(boss, 2, :cup) }   // 8 and 9
    tab = ann.open_tab("/sewing")
    tab.set_network(each(:ok, :late_request(400ms)))
    expect [press(tab), press(tab)] == [3, 4]
    tab.type("Good cups, out of 40", "0")
    tab.click("Finish bundle 2")
    expect press(tab) == 8
    tab.click("Recount bundle 2")
    tab.type("Good pieces in all", "40")
    tab.click("Save count")
    expect press(tab) == 5
    tab.click("Put back bundle 3")
    tab.click("Put it back")
    expect press(tab) == 3
  })
}

// Presses once the last save has had time to end, and returns the bundle that this has claimed.
fn press(tab: BrowserTab) -> Int {
  wait(1500ms)
  number = recommended(tab) else panic("a bundle is waiting")
  tab.click("Claim this bundle")
  wait(1s)
  expect tab.is_visible("Finish bundle {number}")
  number
}

// ## Drawn shifts

type Move = take_best | take_any | finish | put_back | recount | enter | remove | choose_part

fn pick<T: Copy + Owned>(edit dice: Rng, choices: [T]) -> T? {
  if choices.is_empty() { none } else { copy choices[dice.below(choices.size)] }
}

// A supervisor somewhere else. They put back anyone's bundle.
fn move_elsewhere(boss: TestClient, move: Move, shown: Int?, edit dice: Rng) {
  work = boss.send(Server.board.my_work())
  waiting = pick(edit dice, work.offers.map(it => it.ticket.number))
  match move {
    :take_best => boss.send(claiming(shown else return))
    :take_any => boss.send(claiming(waiting else return))
    :remove => boss.send(Server.bundles.remove(shown else return))
    :finish => boss.send(Server.sewing.finish(pick(edit dice, work.sewing)?.number else return, 0))
    :put_back => {
      ticket = pick(edit dice, boss.send(Server.board.overview()).sewing) else return
      boss.send(Server.sewing.put_back(Seen.of(ticket)))
    }
    else => _ = cut(boss, 2 + dice.below(20), Part.all[dice.below(3)])
  }

  wait(300ms)
}

// Presses one of the screen's buttons whose label begins so, and returns whether it had any.
fn press_any(tab: BrowserTab, label: Str, edit dice: Rng) -> Bool {
  screen = tab.screen()
  numbers = List.filled_by(120, i => i).filter(it => screen.contains("[{label} bundle {it}]"))
  tab.click("{label} bundle {pick(edit dice, numbers) else return false}")
  true
}

fn move_on_screen(tab: BrowserTab, move: Move, edit dice: Rng) {
  if move == :put_back {
    if press_any(tab, "Put back", edit dice) { tab.click("Put it back") }
  } else if tab.address() == "/sewing" {
    match move {
      :take_any => _ = press_any(tab, "Claim", edit dice)
      :finish => if tab.count(css("form.finish")) > 0 {
        tab.type(css("article:first-of-type form.finish input"), "{dice.below(2)}")
        tab.click(css("article:first-of-type form.finish button"))
      }
      :recount => if press_any(tab, "Recount", edit dice) {
        tab.type("Good pieces in all", "2")
        tab.click("Save count")
      }
      else => tab.click(["Any part", "Any part", "Cups", "Bands", "Straps"][dice.below(5)])
    }
  }
}

test "whatever changes it, a press claims what's shown, unless someone else just put it there" {
  set_time_limit(5m)
  address = each("/sewing", "/")
  var dice = random.new(each(1..=4))
  play(() => {
    (boss, (sue, _)) = (open_floor(), invited("sue", :supervisor))
    tab = sue.open_tab(address)
    var surprised_at: Moment? = none, outcomes = Set<Bool>()
    for _ in 0..120 {
      var move = Move.all[dice.below(Move.all.size)], is_own = dice.below(2) == 0
      if surprised_at is not none and dice.below(3) == 0 { (move, is_own) = (:take_best, true) }
      shown = recommended(tab)
      if not is_own {
        move_elsewhere(boss, move, shown, edit dice)
      } else if move is not :take_best | :remove {
        move_on_screen(tab, move, edit dice)
      } else if shown is some(number) {
        // The test can't tell just when the screen changed, so it stays clear of the third second.
        if surprised_at is some(at) and Clock.now() - at > 2500ms { wait(1s) }
        is_stopped = surprised_at is some(at) and Clock.now() - at < 3s
        held = sue.send(Server.board.my_work()).sewing.map(it => it.number)
        tab.click("Claim this bundle")
        gained = sue.send(Server.board.my_work()).sewing
          .map(it => it.number)
          .filter(it => not held.has(it))
        expect gained == if is_stopped { [] } else { [number] }
        expect tab.is_visible(changed) == is_stopped
        if tab.address() != address { tab.click("Board") }
        outcomes.add(is_stopped)
        surprised_at = none
      }

      if recommended(tab) != shown {
        surprised_at = if is_own { none } else { Clock.now() }
      }

      wait([600ms, 600ms, 600ms, 2s, 1m][dice.below(5)])
    }

    expect outcomes.size == 2
  })
}
