// The saved orders: what each still needs, how they rank, and counting releases toward them.
part of state

pub fn OrderLine.needed(self) -> Size { @wanted - @released }

pub fn Order.released(self, size: Text) -> Size { @lines.get(size)?.released else 0 }

pub fn Order.status(self) -> Status {
  if @is_cancelled { return :cancelled }
  if @lines.any((_, line) => line.needed() > 0) { :open } else { :filled }
}

// An open order's place in line, which goes by its due date and then by its number.
pub data Rank { due: time.Date, number: Int }

// Their numbers, by rank.
pub fn State.open_orders(self) -> List<Int> {
  claim @lists_open_orders(result)

  // The index has them in this order, and each once, but a proof doesn't know that.
  numbers = Set.of(@orders.all_by(it => it.open).keys()).into_list()
  numbers.sorted_by(number => (@listed_order(number).due.day_number(), number))
}

// The numbers of the releases that were made for an order, newest first.
pub fn State.releases_for(self, order: Int) -> List<Int> {
  claim @lists_releases_for(order, result)

  @releases.all_with_key(it => it.order, order).keys().reversed()
}

// For a number that comes from a saved row.
pub fn State.listed_order(self, number: Int) -> Order {
  @orders.get(number) else panic("no order is ever erased")
}

pub fn State.saved_order(self, number: Int) -> Order {
  @orders.get(number) else fail calls.not_found("There's no order {number}.")
}

// For whatever a cancelled order refuses.
pub fn State.standing_order(self, number: Int) -> Order {
  order = @saved_order(number)
  if order.is_cancelled { fail calls.invalid("Order {number} has been cancelled.") }
  order
}

fn State.lot_has_shade(self, code: Text, shade: Str) -> Bool {
  @lots.get(code) is some(lot) and shade_key(lot.shade) == shade_key(shade)
}

// Fails unless the order can take all of these sets.
fn State.count_toward(edit self, number: Int, kit: Kit, sets: SetCount) {
  var order = @standing_order(number)
  if not @lot_has_shade(kit.lot, order.shade) {
    fail calls.invalid("Order {number} is for {order.shade.trim()}, which isn't {kit.lot}'s shade.")
  }

  line = order.lines.get(kit.size) else fail calls.invalid("Order {number} has no {kit.size}.")
  if sets > line.needed() {
    fail calls.invalid(too_many(number, kit.size, line.needed()), field: "sets")
  }

  order.lines[kit.size] = OrderLine { ..line, released: line.released + sets }
  @orders.put(number, order)
}

fn too_many(number: Int, size: Str, needed: Size) -> Text {
  more = if needed == 0 { "no more" } else { "only {needed} more" }
  "Order {number} needs {more} of {size}, so nothing was released."
}

// For a release that's being taken back, whatever has become of its order or its lot's shade.
fn State.stop_counting(edit self, release: Release) {
  number = release.order else return
  var order = @saved_order(number)
  line = order.lines.get(release.kit.size) else panic("a size with sets released is never dropped")
  order.lines[release.kit.size] = OrderLine { ..line, released: line.released - release.sets }
  @orders.put(number, order)
}
