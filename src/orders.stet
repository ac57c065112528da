// What customers have ordered. Supervisors keep the orders, and everyone who is signed in sees
// them.
import calls { Edit, Seen }
import fields
import locale
import messages
import time
import extra/data_table { Query, ServerPage }
import server/backend { Staff, User }
import ../share/codes
import ../share/order_status { Status }
import ../share/searching { Reference, Search }
import ./board
import ./paging
import ./planning { Progress }
import ./plan_specs
import ./state { Caller, Order, OrderLine, State }

pub type Customer = state.Customer
pub type Shade = state.Shade
pub type WantedCount = state.WantedCount

const most_sizes = 50

// A row of an order's form. `row` only tells the form's rows apart, and isn't saved.
pub data Wanted { key row: Text = "", size: Text, sets: WantedCount }

pub data NewOrder { customer: Customer, shade: Shade, due: time.Date, sizes: List<Wanted> }

// What can be changed. It leaves out what has been released, so a release doesn't stop an edit.
pub data Terms { due: time.Date, sizes: List<Wanted> }

fn Terms.new(order: Order) -> Terms {
  sizes = order.lines.map((size, line) => Wanted { row: size, size, sets: line.wanted })
  Terms { due: order.due, sizes: sizes.sorted_by(it => codes.size_order(it.size)) }
}

pub data Sheet { key number: Int, customer: Text, shade: Text, terms: Terms, status: Status }

fn Sheet.new(number: Int, order: Order) -> Sheet {
  Sheet {
    number,
    customer: order.customer,
    shade: order.shade,
    terms: Terms(order),
    status: order.status(),
  }
}

export query sheet(_: User, db: State, number: Int) -> Sheet {
  Sheet(number, db.saved_order(number))
}

pub data SizeProgress { key size: Text, progress: Progress }

pub SizeProgress is fields.Fields

// In order of size. An order that isn't open only has what was wanted and what's released.
export query progress(user: User, db: State, number: Int) -> List<SizeProgress> {
  claim if db.is_open(number) {
    succeeds and every it in result {
      plan_specs.is_true_progress(db, number, it.size, it.progress)
    }
  }

  order = db.saved_order(number)
  sizes = if order.status() == :open {
    plan = board.plan_for(db, Caller.of(user))
    plan.needs
      .filter(need => need.order.number == number)
      .map(need => SizeProgress { size: need.goods.size, progress: plan.progress(need) })
  } else {
    order.lines.map((size, line) => SizeProgress {
      size,
      progress: Progress { wanted: line.wanted, released: line.released },
    })
  }

  sizes.sorted_by(it => codes.size_order(it.size))
}

// An order in a list, with the sum of its sizes.
pub data Summary {
  key number: Int,
  customer: Text,
  shade: Text,
  due: time.Date,
  status: Status,
  total: Progress,
}

pub Summary is fields.Fields

fn Summary.new(number: Int, order: Order, total: Progress) -> Summary {
  Summary {
    number,
    customer: order.customer,
    shade: order.shade,
    due: order.due,
    status: order.status(),
    total,
  }
}

// By rank.
export query open(user: User, db: State) -> List<Summary> {
  totals = board.plan_for(db, Caller.of(user)).totals()
  totals.map((number, total) => Summary(number, db.listed_order(number), total))
}

// The filled and the cancelled orders, newest first.
export query history(_: User, db: State, query: Query) -> ServerPage<Summary> {
  numbers = find_past_orders(db, Search(query.search_words()))
  paging.page_of(query, numbers, number => past_summary(number, db.listed_order(number)))
}

// An order that isn't open has no share of the floor's sets.
fn past_summary(number: Int, order: Order) -> Summary {
  lines = order.lines.values()
  total = Progress {
    wanted: lines.sum(it => Int(it.wanted)),
    released: lines.sum(it => Int(it.released)),
  }

  Summary(number, order, total)
}

fn find_past_orders(db: State, search: Search) -> List<Int> {
  var numbers = List<Int>()
  for row in db.orders.all().reversed() {
    order = row.value()
    status = order.status()
    if status == :open { continue }
    is_found = search.finds([Reference { noun: :order, number: row.key() }], () => [
      status.title,
      order.customer,
      order.shade,
      if search.looks_in_dates() { in_full(order.due) } else { "" },
    ])

    if is_found { numbers.push(row.key()) }
  }

  numbers
}

// The month's whole name has each short one that a browser may show, such as "Sep" or "Sept".
fn in_full(date: time.Date) -> Text {
  with Intl = messages.English {} { locale.date(date, :long) }
}

// Returns the order's number.
export mutation enter(_: Staff, edit db: State, new: NewOrder) -> Int {
  lines = read_lines(new.sizes, Map())
  number = db.orders.size() + 1  // No order is ever erased.
  db.orders.insert(number, Order { customer: new.customer, shade: new.shade, due: new.due, lines })
  number
}

export mutation change(_: Staff, edit db: State, number: Int, edited: Edit<Terms>) -> Terms {
  saved = db.standing_order(number)
  terms = edited.over(Terms(saved))
  order = Order { ..saved, due: terms.due, lines: read_lines(terms.sizes, saved.lines) }
  db.orders.put(number, order)
  Terms(order)
}

// This takes the sheet that was shown, so that an order that has just been changed isn't cancelled
// unseen.
export mutation cancel(_: Staff, edit db: State, seen: Seen<Sheet>) {
  number = seen.value.number
  saved = db.standing_order(number)
  seen.check_unchanged(Sheet(number, saved))
  db.orders.put(number, Order { ..saved, is_cancelled: true })
}

// Each size keeps what has been released for it in `earlier`.
fn read_lines(sizes: [Wanted], earlier: Map<Text, OrderLine>) -> Map<Text, OrderLine> {
  claim if succeeds {
    every size: Text {
      (result.get(size)?.released else 0) == (earlier.get(size)?.released else 0)
    }
  }

  if not 1 <= sizes.size <= most_sizes { fail calls.invalid("Enter from 1 to {most_sizes} sizes.") }
  var lines = Map<Text, OrderLine>()
  for i, wanted in sizes {
    field = "sizes[{i}].size"
    size = codes.read_bra_size(wanted.size)
      else fail calls.invalid("Enter a size such as 34B or 75DD.", field: field)
    if lines.has(size) {
      fail calls.invalid("{size} is already in this order.", field: field)
    }

    released = earlier.get(size)?.released else 0
    if wanted.sets < released {
      fail calls.invalid("{size} already has {released} released.", field: "sizes[{i}].sets")
    }

    lines[size] = OrderLine { wanted: wanted.sets, released }
  }

  for size, line in earlier {
    if line.released > 0 and not lines.has(size) {
      fail calls.invalid("{size} already has {line.released} released, so it can't be dropped.")
    }
  }

  lines
}
