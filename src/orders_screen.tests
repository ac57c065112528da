import test_tabs { css, open_blank_tab }
import time
import server/scenarios { anonymous, becomes_true, wait }
import ./account_helpers { joined, sign_in_by_form }
import ./floor_helpers {
  cancelling, changing, open_shades, order, releasing, stock, three_lots, wanting,
}
import ./main { play }
import ./orders { NewOrder }

with scenarios, test_tabs

test "with no orders, the board and the list say so" {
  play(() => {
    tab = joined("ann").open_tab("/")
    expect tab.texts(css(".order-counts > *")) == ["0 open orders", "0 late", "0 with sets to cut"]
    tab.click("0 open orders")
    expect tab.is_visible("No orders are open.")
    expect tab.is_visible("No order has been filled or cancelled yet.")
  })
}

test "a sewer sees the open orders by rank, and each one's sizes, as they change" {
  play(() => {
    ((_, sue), ann) = (open_shades(), joined("ann"))
    three_lots(sue, ann)
    _ = (order(sue, [("36C", 1000), ("34B", 11)], day: 20), order(sue, [("34B", 7)], day: 10))
    _ = sue.send(releasing(1, 2))
    tab = ann.open_tab("/orders")
    expect tab.texts(css(".open-orders th")) == [
      "Order", "Customer", "Shade", "Due", "Wanted", "Released", "Ready", "On the way", "Waiting",
      "To cut",
    ]
    expect tab.texts(css(".open-orders td")) == [
      "Order 2", "Iris", "Rose", "Mar 10, 2027", "7", "1", "6", "0", "0", "0",
      "Order 1", "Iris", "Rose", "Mar 20, 2027", "1,011", "0", "3", "2", "2", "1,004",
    ]
    tab.click("Order 1")
    expect tab.texts(css("hgroup > *")) == ["Order 1 Open", "Iris · Rose · due Mar 20, 2027"]
    expect tab.texts(css("td")) == [
      "34B", "11", "0", "3", "2", "2", "4",
      "36C", "1,000", "0", "0", "0", "0", "1,000",
    ]
    _ = sue.send(releasing(1, 1))
    _ = sue.send(changing(sue, 2, [("34B", 10)]))
    expect becomes_true(
      15s,
      () => tab.texts(css("td"))[..7] == ["34B", "11", "1", "0", "1", "2", "7"],
    )
  })
}

test "filled and cancelled orders can be looked up, and are never late" {
  play(() => {
    ((_, sue), ann) = (open_shades(), joined("ann"))
    stock(sue, 9)
    _ = sue.send(releasing(4, order(sue, [("34B", 4)], day: 1)))
    _ = sue.send(releasing(2, order(sue, [("34B", 5)], day: 1)))
    sue.send(cancelling(sue, 2))
    wait(24h)
    tab = ann.open_tab("/orders")
    expect tab.is_visible("No orders are open.")
    expect tab.texts(css(".past-orders td")) == [
      "Order 2 Cancelled", "Iris", "Rose", "Mar 1, 2027", "5", "2",
      "Order 1 Filled", "Iris", "Rose", "Mar 1, 2027", "4", "4",
    ]
    tab.type("Search", "cancel")
    wait(1s)
    expect tab.texts(css(".row-link")) == ["Order 2"]
    tab.click("Order 2")
    expect tab.texts(css("hgroup > *")) == ["Order 2 Cancelled", "Iris · Rose · due Mar 1, 2027"]
    expect tab.texts(css("td")) == ["34B", "5", "2"]
    tab.visit("/orders/3")
    expect tab.is_visible("There's no order 3.")
  })
}

test "an order is late after its date, and a visitor doesn't see it" {
  play(() => {
    ((_, sue), ann) = (open_shades(), joined("ann"))
    for day in ["2027-02-28", "2027-03-01"] {
      due = time.Date.parse(day) else panic("it's a date")
      new = NewOrder { customer: "Iris", shade: "Ivory", due, sizes: wanting([("34B", 5)]) }
      _ = sue.send(Server.orders.enter(new))
    }

    (board, list) = (ann.open_tab("/"), ann.open_tab("/orders"))
    expect board.texts(css(".order-counts > *"))
      == ["2 open orders", "1 late", "2 with sets to cut"]
    expect list.texts(css("td:nth-child(4)")) == ["Feb 28, 2027 Late", "Mar 1, 2027"]
    expect not anonymous().open_tab(each("/orders", "/orders/1")).has_text(css("body"), "Iris")
  })
}

test "an order becomes late at midnight in the viewer's time zone, with no reload" {
  play(() => {
    (_, sue) = open_shades()
    _ = (order(sue, [("34B", 5)], day: 1), order(sue, [("34B", 5)], day: 2))
    wait(1h)  // It's now just after 23:00 on March 1 in Auckland, and 10:00 in UTC.
    tab = open_blank_tab()
    tab.set_time_zone("Pacific/Auckland")
    tab.visit("/")
    sign_in_by_form(tab, "sue", "a-password")
    wait(59m)
    expect tab.is_visible("0 late")
    wait(1m)
    expect tab.is_visible("1 late")
  })
}

test "all fifty sizes of an order are shown" {
  play(() => {
    (_, sue) = open_shades()
    sizes = List.filled_by(50, i => "{30 + i}B")
    _ = order(sue, sizes.map(size => (size[..], orders.WantedCount(9999))))
    expect sue.open_tab("/orders/1").texts(css("td:first-child")) == sizes
  })
}
