// What becomes of someone's invitations when they're disabled or demoted.
import test_tabs { css }
import server/scenarios { TestClient, anonymous, checkpoint, kill, start, wait }
import ./account { mailed_code, signed_in }
import ./main { play }
import ./people { id_of, invited }
import ./reset
import ./roles { Role }

with scenarios, test_tabs

// Returns the code in the link that's mailed.
fn invite(sender: TestClient, name: Str, role: Role) -> Text {
  since = checkpoint()
  sender.send(Server.people.invite(name, "{name}@example.com", role))
  mailed_code(name, since)
}

// Returns whether the link worked.
fn accept(code: Str) -> Bool {
  anonymous().send(Server.reset.set_password(code, "a-password")) catch e {
    expect e.code == "bad-link"
    return false
  }

  true
}

fn invitees(viewer: TestClient) -> List<Text> {
  viewer.send(Server.people.list()).filter(it => it.is_invited).map(it => it.name)
}

test "a disabled admin's invitation is withdrawn for good, and nobody else's is" {
  play(() => {
    (m, (n, _)) = (signed_in("admin"), invited("n", :admin))
    x_link = invite(n, "x", :admin)
    expect accept(invite(n, "y", :sewer))
    z_link = invite(m, "z", :sewer)
    kill()
    start([])

    tab = m.open_tab("/people")
    tab.click("Disable n@example.com")
    wait(1m)
    expect tab.is_visible("Withdrew n's invitation to x@example.com.")
    expect not tab.has_text(css("main"), "x@example.com") and not accept(x_link)

    wait(1h)
    since = checkpoint()
    anonymous().send(Server.reset.send_link("x@example.com"))
    wait(1m)
    expect since.outgoing_calls("MAIL x@example.com").is_empty()
    expect signed_in("y").send(Server.account.my_name()) == "y" and accept(z_link)

    tab.click("Enable n@example.com")
    expect tab.is_visible("Disable n@example.com") and not accept(x_link)
    expect accept(invite(m, "x", :sewer))
  })
}

test "a demotion withdraws the invitations that are theirs, and that the new role couldn't send" {
  play(() => {
    (m, (n, n_id), (s, _)) = (signed_in("admin"), invited("n", :admin), invited("s", :supervisor))
    (p_link, q_link, _) =
      (invite(n, "p", :supervisor), invite(n, "q", :sewer), invite(n, "r", :sewer))
    (r_link, t_link) = (invite(s, "r", :sewer), invite(s, "t", :sewer))
    _ = n.send(Server.people.set_role(id_of(n, "t"), :admin))
    expect s.send(Server.people.set_disabled(n_id, true)) fails e and e.kind is :forbidden
    expect invitees(m) == ["p", "q", "r", "t"]

    tab = m.open_tab("/people")
    tab.click("Make n@example.com supervisor")
    expect invitees(m) == ["q", "r"] and not accept(p_link) and not accept(t_link)
    expect tab.is_visible("Withdrew n's invitations to p@example.com and t@example.com.")
    tab.click("Make n@example.com sewer")
    expect tab.is_visible("Withdrew n's invitation to q@example.com.")
    tab.click("Make n@example.com admin")
    expect invitees(m) == ["r"] and not accept(q_link) and accept(r_link)
  })
}
