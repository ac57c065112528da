// What customers have ordered. Supervisors keep the orders, and everyone who is signed in sees
// them.
import calls { Edit, Seen }
import time
import server/backend { Staff, User }
import ../share/codes
import ../share/order_status { Status }
import ./state { Order, OrderLine, State }

pub type Customer = state.Customer
pub type Shade = state.Shade
pub type WantedCount = state.WantedCount

const most_sizes = 50

// A row of an order's form. `row` only tells the form's rows apart, and isn't saved.
pub data Wanted { key row: Text = "", size: Text, sets: WantedCount }

pub data NewOrder { customer: Customer, shade: Shade, due: time.Date, sizes: List<Wanted> }

// What can be changed. It leaves out what has been released, so a release doesn't stop an edit.
pub data Terms { due: time.Date, sizes: List<Wanted> }

fn Terms.new(order: Order) -> Terms {
  sizes = order.lines.map((size, line) => Wanted { row: size, size, sets: line.wanted })
  Terms { due: order.due, sizes: sizes.sorted_by(it => codes.size_order(it.size)) }
}

pub data Sheet { key number: Int, customer: Text, shade: Text, terms: Terms, status: Status }

fn Sheet.new(number: Int, order: Order) -> Sheet {
  Sheet {
    number,
    customer: order.customer,
    shade: order.shade,
    terms: Terms(order),
    status: order.status(),
  }
}

export query sheet(_: User, db: State, number: Int) -> Sheet {
  Sheet(number, db.saved_order(number))
}

// Returns the order's number.
export mutation enter(_: Staff, edit db: State, new: NewOrder) -> Int {
  lines = read_lines(new.sizes, Map())
  number = db.orders.size() + 1  // No order is ever erased.
  db.orders.insert(number, Order { customer: new.customer, shade: new.shade, due: new.due, lines })
  number
}

export mutation change(_: Staff, edit db: State, number: Int, edited: Edit<Terms>) -> Terms {
  saved = db.standing_order(number)
  terms = edited.over(Terms(saved))
  order = Order { ..saved, due: terms.due, lines: read_lines(terms.sizes, saved.lines) }
  db.orders.put(number, order)
  Terms(order)
}

// This takes the sheet that was shown, so that an order that has just been changed isn't cancelled
// unseen.
export mutation cancel(_: Staff, edit db: State, seen: Seen<Sheet>) {
  number = seen.value.number
  saved = db.standing_order(number)
  seen.check_unchanged(Sheet(number, saved))
  db.orders.put(number, Order { ..saved, is_cancelled: true })
}

// Each size keeps what has been released for it in `earlier`.
fn read_lines(sizes: [Wanted], earlier: Map<Text, OrderLine>) -> Map<Text, OrderLine> {
  if not 1 <= sizes.size <= most_sizes { fail calls.invalid("Enter from 1 to {most_sizes} sizes.") }
  var lines = Map<Text, OrderLine>()
  for i, wanted in sizes {
    field = "sizes[{i}].size"
    size = codes.read_bra_size(wanted.size)
      else fail calls.invalid("Enter a size such as 34B or 75DD.", field: field)
    if lines.has(size) {
      fail calls.invalid("{size} is already in this order.", field: field)
    }

    released = earlier.get(size)?.released else 0
    if wanted.sets < released {
      fail calls.invalid("{size} already has {released} released.", field: "sizes[{i}].sets")
    }

    lines[size] = OrderLine { wanted: wanted.sets, released }
  }

  for size, line in earlier {
    if line.released > 0 and not lines.has(size) {
      fail calls.invalid("{size} already has {line.released} released, so it can't be dropped.")
    }
  }

  lines
}
