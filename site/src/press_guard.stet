// Stops one press of "Claim this bundle" on a bundle that someone else has just put on the screen,
// since it may have been meant for the one before. The server doesn't say who changed the
// recommendation, so this goes by what the person was doing when it changed.
import ../../share/sets { Part }
import ../../src/board { Board }
import ../../src/ranking { Offer }
import ../../src/sewing
import ../../src/tickets { Ticket }

// A screen that recommends a bundle, and what it shows.
pub type Screen = board(Board) | my_sewing(offers: List<Offer>, held: List<Ticket>, part: Part?)

// The screen makes this, and not the recommendation, so that it also sees a first bundle appear.
pub helper press_guard(screen: Screen) {
  live shown = screen.recommended()
  live part = screen.part()

  // A claim from the board leads away from it, so a change that's seen there is never that claim's.
  live is_saving = match screen {
    :board(_) => Server.sewing.put_back.pending.size > 0
    :my_sewing(_, _, _) => Server.sewing.start.pending.size > 0
      or Server.sewing.finish.pending.size > 0
      or Server.sewing.put_back.pending.size > 0
      or Server.sewing.recount.pending.size > 0
  }

  var earlier = (@shown, @is_saving, @part)
  var surprised_at: MonotonicTime? = none
  var has_stopped = false

  // A change is the person's own if they chose another part. So is one that comes as they're
  // saving, unless someone else has taken the bundle that was shown.
  task watch {
    restart on @shown, @is_saving, @part

    (was_shown, was_saving, was_part) = @earlier
    if @shown != was_shown {
      is_own =
        @part != was_part or (was_saving and not (was_shown is some(it) and screen.has_lost(it)))
      @surprised_at = if is_own { none } else { Clock.monotonic() }
    }

    @earlier = (@shown, @is_saving, @part)
  }

  // A double click is one press.
  pub fn stops(click_count: Int) -> Bool {
    is_too_soon = @surprised_at is some(at) and Clock.monotonic() - at < 3s
    @has_stopped = is_too_soon or (@has_stopped and click_count > 1)
    @surprised_at = none
    @has_stopped
  }
}

fn Screen.part(self) -> Part? {
  match self {
    :board(_) => none
    :my_sewing(_, _, part) => part
  }
}

fn Screen.recommended(self) -> Int? {
  match self {
    :board(floor) => floor.next?.ticket.number
    :my_sewing(offers, _, _) => offers.first()?.ticket.number
  }
}

// Whether a bundle that was recommended has gone to someone else. The board isn't sent the queue,
// and My sewing isn't sent the others' bundles, so each tells in its own way.
fn Screen.has_lost(self, number: Int) -> Bool {
  match self {
    :board(floor) => floor.sewing.any(it => it.number == number)
    :my_sewing(offers, held, _) =>
      not offers.any(it => it.ticket.number == number) and not held.any(it => it.number == number)
  }
}
