import test_tabs { BrowserTab, css }
import server/scenarios { becomes_true, consistently, kill, start, wait }
import ./account_helpers { invited, joined, signed_in }
import ./board
import ./bundles
import ./floor_helpers { claiming, cut, open_floor }
import ./lots
import ./main { play }
import ./sewing

with scenarios, test_tabs

test "a supervisor enters a cutting, gets its tickets, and goes on in the same lot" {
  play(() => {
    tab = open_floor().open_tab("/")
    tab.click("Enter bundles")
    tab.type("Dye lot", "R-2")
    for (field, typed) in [
      ("Size", "B34"), ("Cups in a bundle", "15"), ("Bands in a bundle", "8"),
      ("Straps in a bundle", "16"), ("Bundles of each", "2"),
    ] {
      tab.type(field, typed)
    }

    expect tab.is_visible("In all: 30 cups, 16 bands, 32 straps. That's 15 sets by itself.")
    tab.click(css("form button"))
    expect tab.is_visible("Enter a size such as 34B or 75DD.")
      and tab.value("Cups in a bundle") == "15"
    tab.type("Size", "34b")
    tab.click(css("form button"))
    expect tab.texts(css(".ticket h3"))[..3]
      == ["15 cups · 34B", "8 bands · 34B", "16 straps · 34B"]
    expect tab.count(css(".ticket .lot-name", text: "R-2 Rose")) == 6
    expect [tab.value("Dye lot"), tab.value("Size"), tab.value("Cups in a bundle")]
      == ["R-2", "", ""]
  })
}

test "a cutting is entered once, whatever the network does" {
  play(() => {
    boss = open_floor()
    tab = boss.open_tab("/bundles/new?lot=R-1&size=34B&bands=12")
    tab.set_network(each(:lost_request(1), :lost_reply(1), :repeat(5s)))
    tab.click(css("form button"))
    wait(45s)
    expect tab.texts(css(".ticket h3")) == ["12 bands · 34B"]
      and tab.value("Bands in a bundle") == ""
    expect boss.send(Server.board.overview()).waiting_count == 1
  })
}

// The tickets on the screen, which are what it prints.
fn tickets_in(tab: BrowserTab) -> List<Text> { tab.texts(css(".ticket .bundle-number")) }

test "a bundle that's removed elsewhere leaves the tickets to print, and the typing stays" {
  play(() => {
    (admin, (sue, _)) = (open_floor(), invited("sue", :supervisor))
    tab = sue.open_tab("/bundles/new?lot=R-1&size=34B&cups=20&bands=10&straps=20")
    tab.click(css("form button"))
    tab.type("Size", "36C")
    admin.send(Server.bundles.remove(2))
    expect becomes_true(3s, () => tickets_in(tab) == ["Bundle 1", "Bundle 3"])
    expect tab.value("Size") == "36C" and tab.is_visible("Print tickets")
    for number in [1, 3] { admin.send(Server.bundles.remove(number)) }
    expect becomes_true(3s, () => not tab.is_visible("Print tickets"))
    expect tickets_in(tab).is_empty() and tab.value("Size") == "36C"
  })
}

test "a removed bundle's ticket doesn't come back while the server is out of reach" {
  is_offline = each(true, false)
  play(() => {
    boss = open_floor()
    tab = boss.open_tab("/bundles/new?lot=R-1&size=34B&cups=20&bands=10")
    tab.click(css("form button"))
    boss.send(Server.bundles.remove(1))
    wait(3s)
    if is_offline { tab.set_network(:offline) } else { kill() }
    expect consistently(1m, () => tickets_in(tab) == ["Bundle 2"])
    if is_offline { tab.set_network(:ok) } else { start([]) }
    boss.send(Server.bundles.remove(2))
    expect becomes_true(1m, () => tickets_in(tab).is_empty())
  })
}

// Something that happens while the form is open. `choice` picks one of the bundles so far.
type Event = enter_here | enter_elsewhere | remove(choice: u8) | start(choice: u8)

// Each one checks every ticket, so long runs are slow.
type Events = List<Event> where it.size <= 10

test "the tickets to print are just those entered here that still exist" (events: Events) {
  set_time_limit(5m)
  play(() => {
    (admin, (sue, _)) = (open_floor(), invited("sue", :supervisor))
    tab = sue.open_tab("/bundles/new?lot=R-1")
    var last = cut(admin, 5, :strap), entered_here = List<Int>()
    for event in [Event.enter_here] + events {
      match event {
        :enter_here => {
          tab.type("Size", "34B")
          for field in ["Cups in a bundle", "Bands in a bundle"] { tab.type(field, "4") }
          tab.click(css("form button"))
          entered_here = [last + 1, last + 2] + entered_here
          last += 2
        }
        :enter_elsewhere => last = cut(admin, 5, :strap)
        :remove(choice) => _ = admin.post_call(Server.bundles.remove(choice % last + 1))
        :start(choice) => _ = admin.post_call(claiming(choice % last + 1))
      }

      wait(3s)
      existing =
        entered_here.filter(it => admin.post_call(Server.sewing.ticket(it)).status() == 200)
      expect tickets_in(tab) == existing.map(number => "Bundle {number}")
      expect tab.is_visible("Print tickets") == not existing.is_empty()
    }
  })
}

// This is the only other screen that prints a ticket.
test "a removed bundle's own screen stops offering its ticket" {
  play(() => {
    boss = open_floor()
    tab = boss.open_tab("/bundles/{cut(boss, 10, :cup)}")
    boss.send(Server.bundles.remove(1))
    expect becomes_true(3s, () => tab.is_visible("Bundle 1 is no longer on the board."))
    expect tickets_in(tab).is_empty() and not tab.is_visible("Print ticket")
  })
}

test "with no open lot, the supervisor is sent to add one" {
  play(() => {
    admin = signed_in("admin")
    admin.send(Server.lots.add("R-1", "Rose", "#c9748a"))
    admin.send(Server.lots.set_closed("R-1", true))
    expect admin.open_tab("/bundles/new").is_visible("Add a dye lot")
  })
}

test "a sewer isn't offered the form" {
  play(() => {
    tab = joined("ann").open_tab("/")
    expect not tab.is_visible("Enter bundles")
    tab.visit("/bundles/new")
    expect tab.count(css("form")) == 0 and tab.is_visible("Go to the board")
  })
}
