import test_tabs { css }
import server/scenarios
import ./account_helpers { joined, signed_in }
import ./main { play }

test "a supervisor adds a dye lot, renames its shade and closes it" with scenarios, test_tabs {
  play(() => {
    tab = signed_in("admin").open_tab("/lots")
    expect tab.has_text(css(".empty"), "No dye lots yet")
    for code in ["r-2041", "R-2042"] {
      tab.type("Code", code)
      tab.type("Shade", "Rose")
      tab.click("Add dye lot")
    }

    tab.click("Edit R-2041")
    tab.type("Name of the shade", "Dusty rose")
    tab.click("Save")
    tab.click("Close R-2041")
    expect tab.texts(css(".lot-name")) == ["R-2042 Rose", "R-2041 Dusty rose"]
    tab.click("Reopen R-2041")
    expect tab.texts(css(".lot-name")) == ["R-2041 Dusty rose", "R-2042 Rose"]
  })
}

test "a code can't be used twice, however it's typed" with scenarios {
  play(() => {
    admin = signed_in("admin")
    admin.send(Server.lots.add("R-1", "Rose", "#c9748a"))
    expect admin.send(Server.lots.add(" r - 1", "Black", "#000000")) fails e
      and e.message == "There's already a dye lot R-1."
    expect admin.send(Server.lots.add("R/1", "Black", "#000000")) fails e and e.field == "code"
  })
}

test "a sewer isn't offered the dye lots, and is refused them" with scenarios, test_tabs {
  play(() => {
    ann = joined("ann")
    expect not ann.open_tab("/account").is_visible("Dye lots")
    expect ann.send(Server.lots.add("R-1", "Rose", "#c9748a")) fails e and e.kind is :forbidden
  })
}
