import test_tabs { BrowserTab, css }
import server/scenarios { becomes_true, wait }
import ./account_helpers { joined }
import ./floor_helpers { cancelling, changing, open_shades, order, reads, releasing, stock }
import ./main { play }
import ./orders

with scenarios, test_tabs

// Fills in an order for 5 of 34B and 2 of 36C.
fn fill_in(tab: BrowserTab) {
  tab.click("Add a size")
  for (label, typed) in [
    ("Customer", "Iris"), ("Shade", "Ivory"), ("Due date", "2027-02-28"),
    ("Size 1", "36 c"), ("Sets of size 1", "2"), ("Size 2", "34B"), ("Sets of size 2", "5"),
  ] {
    tab.type(label, typed)
  }
}

test "a supervisor enters an order once, whatever the network does" {
  play(() => {
    (_, sue) = open_shades()
    tab = sue.open_tab("/orders")
    tab.click("Enter an order")
    fill_in(tab)
    tab.set_network(each(:ok, :lost_request(1), :lost_reply(1), :repeat(5s)))
    tab.click("Enter order")
    wait(45s)
    expect tab.texts(css("hgroup > *")) == ["Order 1 Open", "Iris · Ivory · due Feb 28, 2027 Late"]
    expect tab.texts(css("td:nth-child(-n + 2)")) == ["34B", "5", "36C", "2"]
    expect sue.send(Server.orders.open()).size == 1

    tab.click("Orders")
    tab.click("Enter an order")
    expect tab.value("Customer") == "" and tab.count(css(".sizes input")) == 2
  })
}

test "the form says what's wrong with an order, and saves nothing" {
  play(() => {
    (_, sue) = open_shades()
    tab = sue.open_tab("/orders/new")
    fill_in(tab)
    for (label, typed, message) in [
      ("Customer", " ", "Name the customer, in up to 60 characters."),
      ("Shade", " ", "Name the shade, in up to 40 characters."),
      ("Size 1", "34 b", "34B is already in this order."),
      ("Size 2", "4B", "Enter a size such as 34B or 75DD."),
      ("Sets of size 2", "0", "Enter from 1 to 9,999 sets."),
      ("Sets of size 2", "10000", "Enter from 1 to 9,999 sets."),
      ("Due date", "", "This is required."),
    ] {
      good = tab.value(label)
      tab.type(label, typed)
      tab.click("Enter order")
      expect tab.texts(css(".field-error")) == [message]
      tab.type(label, good)
    }

    for _ in 0..2 { tab.click("Remove size 1") }
    tab.click("Enter order")
    expect tab.is_visible("Enter from 1 to 50 sizes.")
    expect sue.send(Server.orders.open()).is_empty()
  })
}

test "a supervisor changes an order, but not to less than has been released" {
  play(() => {
    (admin, sue) = open_shades()
    stock(sue, 10)
    number = order(sue, [("34B", 10), ("36C", 5)])
    tab = sue.open_tab("/orders/1")
    tab.click("Change")
    tab.type("Sets of size 1", "5")
    _ = admin.send(releasing(6, number))
    tab.click("Save")
    expect tab.texts(css(".field-error")) == ["34B already has 6 released."]
    tab.type("Sets of size 1", "6")
    tab.click("Remove size 2")
    tab.click("Save")
    expect tab.texts(css("h1")) == ["Order 1 Filled"] and not tab.is_visible("Save")

    tab.click("Change")
    tab.type("Due date", "2027-04-02")
    tab.click("Add a size")
    tab.type("Size 2", "32 a")
    tab.type("Sets of size 2", "3")
    tab.click("Save")
    expect tab.texts(css("hgroup > *")) == ["Order 1 Open", "Iris · Rose · due Apr 2, 2027"]
    expect reads(sue, number) == "0 / 0 / 0 / 0 / 3, 6 / 0 / 0 / 0 / 0"
  })
}

test "two supervisors change different sizes at once, and neither change is lost" {
  play(() => {
    (admin, sue) = open_shades()
    number = order(sue, [("34B", 10), ("36C", 5)])
    tab = sue.open_tab("/orders/1")
    tab.click("Change")
    tab.type("Sets of size 1", "7")
    _ = admin.send(changing(admin, number, [("34B", 10), ("36C", 9)]))
    for _ in 0..2 { tab.click("Save") }  // The first press is stopped, to show the other's change.
    expect reads(sue, number) == "0 / 0 / 0 / 0 / 7, 0 / 0 / 0 / 0 / 9"
  })
}

test "cancelling asks first, even if the order is filled, and is final" {
  play(() => {
    (_, sue) = open_shades()
    stock(sue, 4)
    _ = sue.send(releasing(4, order(sue, [("34B", each(4, 5))])))
    tab = sue.open_tab("/orders/1")
    tab.click("Cancel order")
    tab.click("Keep it")
    expect sue.send(Server.orders.sheet(1)).status != :cancelled
    tab.click("Cancel order")
    tab.click("Cancel the order")
    expect tab.texts(css("h1")) == ["Order 1 Cancelled"] and tab.count(css("main button")) == 0
  })
}

test "a change to an order that has just been cancelled is refused" {
  play(() => {
    (admin, sue) = open_shades()
    number = order(sue, [("34B", 10)])
    tab = sue.open_tab("/orders/1")
    tab.click("Change")
    tab.type("Sets of size 1", "7")
    admin.send(cancelling(admin, number))
    expect becomes_true(15s, () => tab.is_visible("Cancelled"))
    tab.click("Save")
    expect tab.is_visible("Order 1 has been cancelled.")
  })
}

test "a sewer isn't offered to enter, change or cancel an order" {
  play(() => {
    _ = order(open_shades().1, [("34B", 10)])
    tab = joined("ann").open_tab("/orders")
    expect not tab.is_visible("Enter an order")
    tab.click("Order 1")
    expect tab.is_visible("34B") and tab.count(css("main button")) == 0
    tab.visit("/orders/new")
    expect not tab.is_visible("Customer")
  })
}
