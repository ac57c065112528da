// What a saved order still needs.
part of state

pub fn OrderLine.needed(self) -> Size { @wanted - @released }

pub fn Order.released(self, size: Text) -> Size { @lines.get(size)?.released else 0 }

pub fn Order.status(self) -> Status {
  if @is_cancelled { return :cancelled }
  if @lines.any((_, line) => line.needed() > 0) { :open } else { :filled }
}

pub fn State.saved_order(self, number: Int) -> Order {
  @orders.get(number) else fail calls.not_found("There's no order {number}.")
}

// For whatever a cancelled order refuses.
pub fn State.standing_order(self, number: Int) -> Order {
  order = @saved_order(number)
  if order.is_cancelled { fail calls.invalid("Order {number} has been cancelled.") }
  order
}
