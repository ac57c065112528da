// Follows README.md's example, step by step. Change the two together.
import test_tabs { css, open_tab }
import server/scenarios { wait }
import ./account_helpers { sign_in_by_form }
import ./main { play }

test "the example leads from an empty floor to its pick list" with scenarios, test_tabs {
  play(() => {
    tab = open_tab("/")
    sign_in_by_form(tab, "admin", "a-password")
    expect tab.is_visible("There are no bundles on the floor.")

    tab.click("Dye lots")
    tab.type("Code", "R-1")
    tab.type("Shade", "Rose")
    tab.click("Add dye lot")

    tab.click("Bundles")
    tab.click("Enter bundles")
    tab.type("Dye lot", "R-1 · Rose")
    tab.type("Size", "34B")
    tab.type("Cups in a bundle", "20")
    tab.type("Bands in a bundle", "10")
    tab.type("Straps in a bundle", "20")
    tab.click(css("button", text: "Enter bundles"))
    expect tab.texts(css(".ticket .bundle-number")) == ["Bundle 1", "Bundle 2", "Bundle 3"]

    tab.click("Orders")
    tab.click("Enter an order")
    tab.type("Customer", "Iris")
    tab.type("Shade", "Rose")
    tab.type("Due date", each("2020-01-01", "2027-03-10"))
    tab.type("Size 1", "34B")
    tab.type("Sets of size 1", "6")
    tab.click("Enter order")
    expect tab.texts(css("td")) == ["34B", "6", "0", "0", "0", "6", "0"]

    tab.click("My sewing")
    for (number, field, good) in [
      (1, "Good cups, out of 20", "17"),
      (2, "Good bands, out of 10", "10"),
      (3, "Good straps, out of 20", "20"),
    ] {
      expect tab.texts(css(".recommended .bundle-number")) == ["Bundle {number}"]
      tab.click("Claim this bundle")
      tab.type(field, good)
      tab.click("Finish bundle {number}")
      wait(1s)
    }

    tab.click("Board")
    expect tab.texts(css(".stats .ready-count")) == ["8"]
    expect tab.has_text(css(".kits"), "Short of 3 cups")

    tab.click("Releases")
    tab.click("Release 34B in R-1")
    expect tab.value("Release for") == "1" and tab.value("Sets to release") == "6"
    tab.click(css("dialog .primary"))
    expect tab.texts(css(".slip :is(h2, .lot-name, .destination, li)")) == [
      "6 sets of 34B", "R-1 Rose", "For order 1, Iris", "12 cups from bundle 1",
      "6 bands from bundle 2", "12 straps from bundle 3",
    ]

    tab.click("order 1")
    expect tab.texts(css("h1")) == ["Order 1 Filled"]
    tab.click("Board")
    expect tab.texts(css(".stats .ready-count")) == ["2"]
  })
}
