import test_tabs { css }
import server/scenarios
import ./account { joined }
import ./main { play }

with scenarios, test_tabs

test "a sewer goes back to the board by its link in the header" {
  play(() => {
    tab = joined("ann").open_tab("/sewing")
    tab.click("Board")
    expect tab.address() == "/" and tab.texts(css("nav [aria-current]")) == ["Board"]
  })
}
