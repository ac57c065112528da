// How long a release can be taken back, and by whom.
import test_tabs { css }
import server/scenarios { TestClient, becomes_true, move_clock, wait }
import ./account_helpers { invited }
import ./floor_helpers { open_floor, race, ready, stock }
import ./main { play }
import ./releases

with scenarios, test_tabs

const too_old = "Release 2 is 24 hours old or more, so only an admin can take it back."

test "a supervisor can take a release back for 24 hours, and then only an admin can" {
  play(() => {
    (admin, (sue, _)) = (open_floor(), invited("sue", :supervisor))
    stock(sue, 10)
    releasing = Server.releases.release("R-1", "34B", 5)
    expect race(() => sue.post_call(releasing), () => sue.post_call(releasing)) == (true, true)
    wait(23h + 59m)
    sue.send(Server.releases.take_back(1))
    expect ready(sue) == 5
    wait(1m)
    expect sue.send(Server.releases.take_back(2)) fails e and e.message == too_old
    expect ready(sue) == 5
    expect sue.send(Server.releases.take_back(1)) fails e
      and e.message == "Release 1 has already been taken back."
    wait(72h)
    admin.send(Server.releases.take_back(2))
    expect ready(sue) == 10
  })
}

// Releases 5 of 10 sets twice, and returns the admin and a supervisor.
fn two_releases() -> (TestClient, TestClient) {
  (admin, (sue, _)) = (open_floor(), invited("sue", :supervisor))
  stock(sue, 10)
  for _ in 0..2 { _ = sue.send(Server.releases.release("R-1", "34B", 5)) }
  (admin, sue)
}

const only_an_admin = "After 24 hours, only an admin can take a release back."

test "a take-back from a screen that was left open is refused, with the reason" {
  play(() => {
    (_, sue) = two_releases()
    wait(23h + 59m)
    tab = sue.open_tab("/releases/2")
    expect not tab.is_visible(only_an_admin)
    tab.click("Take back")
    move_clock(1m)  // This takes no time, so the page hasn't heard when the answer is given.
    tab.click("Take it back")
    expect tab.has_text(css("body"), too_old) and ready(sue) == 0
    expect tab.is_visible(only_an_admin) and not tab.is_visible("Take back")
    expect tab.is_visible("Print")
  })
}

test "a pick list that's left alone follows the server's clock, and other people's take-backs" {
  play(() => {
    (admin, sue) = two_releases()
    tab = sue.open_tab("/releases/2")
    tab.click("Take back")
    move_clock(24h)
    expect becomes_true(5s, () => tab.is_visible(only_an_admin))
    expect tab.texts(css("main button")) == ["Print"] and not tab.is_visible("Take it back")
    admin.send(Server.releases.take_back(2))
    expect becomes_true(3s, () => tab.has_text(css("main"), "Admin took this back"))
    expect not tab.is_visible(only_an_admin)
  })
}

test "an admin who takes back an old release is told when it was made" {
  (age, is_told) = each((23h, false), (72h, true))
  play(() => {
    (admin, _) = two_releases()
    wait(age)
    tab = admin.open_tab("/releases/2")
    tab.click("Take back")
    expect tab.has_text(css("dialog"), "It was made on Mar 1, 2027, 9:00 AM.") == is_told
    tab.click("Take it back")
    expect ready(admin) == 5
  })
}
