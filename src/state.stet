// What the server saves. rules.stet has the rules that every change follows, and access.stet says
// who may see and do what.
part access
part bundle_changes
part bundle_lists
part bundle_specs
part lemmas
part order_specs
part picking
part rules
part saved_orders

import calls
import time
import unicode
import server/backend { Staff, User }
import server/members
import server/saved_state
import server/store
import ../share/codes { BraSize }
import ../share/color { Color }
import ../share/order_status { Status }
import ../share/searching { Reference, Search }
import ../share/sets { Part, Pieces }
import ../share/stages { Stage }
import ../share/tally { Tally }
import ./account
import ./lots
import ./roles { Role }
import ./shades { shade_key }
import ./tickets { LastRecount, Ticket }

// A form shows the message that follows each `where`.
pub type UserName = Text
  where not it.is_blank() and it.char_count() <= 100, "Enter a name of up to 100 characters."

pub type Shade = Text
  where not it.is_blank() and it.char_count() <= 40, "Name the shade, in up to 40 characters."

// Whoever was the last to send an invitation or to set its role, and the role that they gave.
pub data OpenInvitation { sender_id: Text, role: Role }

// Fabric that was colored in one bath. Two lots may have the same shade, and still don't match.
pub data Lot { shade: Shade, color: Color, is_closed: Bool = false }

// A size in a dye lot. Pieces only make a set with others of their kit.
pub data Kit { lot: Text, size: BraSize }

pub type CutCount = Int where 1 <= it <= 9_999, "Enter a count from 1 to 9,999."

// A change to a finished bundle's count. `is_by_supervisor` goes by the person's role at the time.
pub data Correction { made: Stamp, is_by_supervisor: Bool, good_before: Size }

// Cut pieces of one part. `since` is when it reached its stage, `released` is how many of its good
// pieces have gone to assembly, and `correction` is the latest recount that changed its count.
pub data Bundle {
  kit: Kit,
  part: Part,
  cut: CutCount,
  stage: Stage = :waiting,
  since: Moment,
  sewer_id: Text? = none,
  good: Size = 0,
  released: Size = 0,
  correction: Correction? = none,
}
  where released <= good <= cut
    and (stage == :finished or (good == 0 and correction is none))
    and (stage == :waiting) == (sewer_id is none)

// The good pieces that are still on the shelf.
fn Bundle.left(self) -> Size { @good - @released }

// The bundle as it is once it's waiting again.
pub fn Bundle.put_back(self, now: Moment) -> Bundle {
  Bundle { ..self, stage: :waiting, since: now, sewer_id: none }
}

// A bundle leaves the floor once it's finished and has no pieces left. One with odd pieces stays,
// even in a closed lot, since reopening that brings them back. So the board reads it every time.
data BundleIndexes {
  on_floor: store.Index<(Text, Text)>,      // by dye lot and size
  sewer: store.Index<(Text, Int, Moment)>,  // by sewer, stage and time
}

BundleIndexes is store.Indexes<Int, Bundle> {
  fn add_keys(edit self, _number: Int, bundle: Bundle) {
    if bundle.stage != :finished or bundle.left() > 0 {
      @on_floor.add((bundle.kit.lot, bundle.kit.size))
    }

    if bundle.sewer_id is some(id) { @sewer.add((id, Int(bundle.stage), bundle.since)) }
  }
}

pub type Customer = Text
  where not unicode.trim(it).is_empty() and it.char_count() <= 60,
    "Name the customer, in up to 60 characters."

pub type WantedCount = Int where 1 <= it <= 9_999, "Enter from 1 to 9,999 sets."

// One size of an order. `released` is the sets in its releases that haven't been taken back.
pub data OrderLine { wanted: WantedCount, released: Size = 0 } where released <= wanted

// Sets that a customer wants by a date, from any dye lots of one shade.
pub data Order {
  customer: Customer,
  shade: Shade,
  due: time.Date,
  lines: Map<Text, OrderLine>,  // by size
  is_cancelled: Bool = false,
}

data OrderIndexes { open: store.Index<time.Date> }  // by due date

OrderIndexes is store.Indexes<Int, Order> {
  fn add_keys(edit self, _number: Int, order: Order) {
    if order.status() == :open { @open.add(order.due) }
  }
}

pub type SetCount = Size where it >= 1, "Enter how many sets to release, from 1 up."

// Who did something, and when.
pub data Stamp { user_id: Text, at: Moment }

// Sets that a supervisor has sent to assembly. `order` is none if they're for stock.
pub data Release {
  kit: Kit,
  sets: SetCount,
  made: Stamp,
  taken_back: Stamp? = none,
  order: Int? = none,
}

data ReleaseIndexes { order: store.Index<Int> }

ReleaseIndexes is store.Indexes<Int, Release> {
  fn add_keys(edit self, _number: Int, release: Release) {
    if release.order is some(number) { @order.add(number) }
  }
}

// The pieces that one release took from one bundle. They're returned if it's taken back.
pub data Pick { release: Int, bundle: Int, part: Part, pieces: Size, is_returned: Bool = false }

pub type State {
  // By user id. Show these to others, and not email addresses.
  pub names: store.Table<Text, UserName> = store.Table(),

  // By the invitee's id, until they accept. One that an earlier version saved has no row.
  pub invitations: store.Table<Text, OpenInvitation> = store.Table(),
  pub lots: store.Table<Text, Lot> = store.Table(),  // by code

  // By number. This is private, so other modules only get what access.stet lets a caller see.
  bundles: store.Table<Int, Bundle, store.InMemory, BundleIndexes> = store.Table(),
  last_bundle_number: Int = 0,

  // By number.
  pub releases: store.Table<Int, Release, store.InMemory, ReleaseIndexes> = store.Table(),
  pub picks: store.Table<(Int, Int), Pick> = store.Table(),  // by release, and then by bundle

  // By number.
  pub orders: store.Table<Int, Order, store.InMemory, OrderIndexes> = store.Table(),
}

pub State is store.Tables

pub const database = saved_state.Database<State>.new()

// Users sign in with an email address that they've shown is theirs. Their session is in a cookie.
pub const store_options: saved_state.Options = saved_state.Options {
  members: members.Options {
    token_transport: :cookie,
    names: :confirmed_emails,
    top_role: Role.admin.rank(),  // so that an admin who leaves can be removed by another
  },
}
