// What becomes of someone's invitations when they're disabled or demoted.
import random
import tasks
import test_tabs { css }
import server/scenarios { Reply, TestClient, anonymous, checkpoint, kill, start, wait }
import ./account
import ./account_helpers { accept, id_of, invite, invited, signed_in }
import ./floor_helpers { claiming, cut, open_floor, ticket_of }
import ./main { play }
import ./people
import ./reset
import ./roles { Role }

with scenarios, test_tabs

fn invitees(viewer: TestClient) -> List<Text> {
  viewer.send(Server.people.list()).filter(it => it.is_invited).map(it => it.name)
}

test "a disabled admin's invitation is withdrawn for good, and nobody else's is" {
  play(() => {
    (m, (n, _)) = (signed_in("admin"), invited("n", :admin))
    x_link = invite(n, "x", :admin)
    expect accept(invite(n, "y", :sewer))
    z_link = invite(m, "z", :sewer)
    kill()
    start([])

    tab = m.open_tab("/people")
    tab.click("Disable n@example.com")
    wait(1m)
    expect tab.is_visible("Withdrew n's invitation to x@example.com.")
    expect not tab.has_text(css("main"), "x@example.com") and not accept(x_link)

    wait(1h)
    since = checkpoint()
    anonymous().send(Server.reset.send_link("x@example.com"))
    wait(1m)
    expect since.outgoing_calls("MAIL x@example.com").is_empty()
    expect signed_in("y").send(Server.account.my_name()) == "y" and accept(z_link)

    tab.click("Enable n@example.com")
    expect tab.is_visible("Disable n@example.com") and not accept(x_link)
    expect accept(invite(m, "x", :sewer))
  })
}

test "a demotion withdraws the invitations that are theirs, and that the new role couldn't send" {
  play(() => {
    (m, (n, n_id), (s, _)) = (signed_in("admin"), invited("n", :admin), invited("s", :supervisor))
    (p_link, q_link, _) =
      (invite(n, "p", :supervisor), invite(n, "q", :sewer), invite(n, "r", :sewer))
    (r_link, t_link) = (invite(s, "r", :sewer), invite(s, "t", :sewer))
    _ = n.send(Server.people.set_role(id_of(n, "t"), :admin))
    expect s.send(Server.people.set_disabled(n_id, true)) fails e and e.kind is :forbidden
    expect invitees(m) == ["p", "q", "r", "t"]

    tab = m.open_tab("/people")
    tab.click("Make n@example.com supervisor")
    expect invitees(m) == ["q", "r"] and not accept(p_link) and not accept(t_link)
    expect tab.is_visible("Withdrew n's invitations to p@example.com and t@example.com.")
    tab.click("Make n@example.com sewer")
    expect tab.is_visible("Withdrew n's invitation to q@example.com.")
    tab.click("Make n@example.com admin")
    expect invitees(m) == ["r"] and not accept(q_link) and accept(r_link)
  })
}

test "disabling a supervisor puts their bundle back, and withdraws the invitation that's left" {
  play(() => {
    (m, (s, _)) = (open_floor(), invited("s", :supervisor))
    (x_link, y_link) = (invite(s, "x", :sewer), invite(s, "y", :sewer))
    expect invite(s, "z", :supervisor) fails e and e.message == "You aren't allowed to do that."
    tab = m.open_tab("/people")
    tab.click("Delete x@example.com")
    expect not accept(x_link)

    s.send(claiming(cut(s, 10, :band)))
    tab.click("Disable s@example.com")
    expect tab.is_visible("This puts back bundle 1, which you'll need to collect from them.")
    tab.click("Disable and put back")
    expect tab.is_visible("Withdrew s's invitation to y@example.com.")
    expect ticket_of(m, 1).stage == :waiting and not accept(y_link)
  })
}

// Disables them, or makes them a supervisor.
fn oust(admin: TestClient, id: Text, is_disabled: Bool) -> Reply {
  if is_disabled { return admin.post_call(Server.people.set_disabled(id, true)) }
  admin.post_call(Server.people.set_role(id, :supervisor))
}

test "an invitation that's on its way as its sender is disabled or demoted is refused" {
  is_disabled = each(true, false)
  play(() => {
    (m, (n, n_id)) = (signed_in("admin"), invited("n", :admin))
    inviting = Server.people.invite("x", "x@example.com", :admin)
    replies = tasks.map_index(2, i => {
      if i == 0 { return n.with_slow_body(3s).post_call(inviting) }
      wait(1s)
      oust(m, n_id, is_disabled)
    })

    expect replies.map(reply => reply.status()) == [503, 200] and invitees(m).is_empty()
  })
}

test "an acceptance races the sender's disabling or demotion, and is either kept or withdrawn" {
  is_disabled = each(true, false)
  play(() => {
    (m, (n, n_id)) = (signed_in("admin"), invited("n", :admin))
    link = invite(n, "x", :admin)
    simulate(only: [], () => {
      replies = tasks.map_index(2, i => {
        if i == 0 { return oust(m, n_id, is_disabled) }
        anonymous().post_call(Server.reset.set_password(link, "a-password"))
      })

      is_in = is_allowed(replies[1])
      expect is_allowed(replies[0]) and replies[0].contains("x@example.com") != is_in
      expect m.send(Server.people.list()).any(it => it.name == "x") == is_in
      expect invitees(m).is_empty()
    })
  })
}

// ## Drawn histories

// `link` is the latest one, and is none once the invitee's own disabling has ended it.
data Pending { sender: Text, role: Role, link: Text? }

// The server says which moves are allowed, and this says what they do to the invitations.
type Office {
  clients: Map<Text, TestClient>,  // those who can sign in
  pending: Map<Text, Pending> = Map(),
  joined: Set<Text> = Set(),
  dead_links: List<Text> = [],
}

type Kind = invite | set_role | disable | enable | accept | delete

table could_send(sender: Role, role: Role) -> Bool {
  :admin      | _      => true
  :supervisor | :sewer => true
  _           | _      => false
}

// A broken rule would stop a call too, but that isn't a refusal.
fn is_allowed(reply: Reply) -> Bool {
  expect reply.status() < 500
  reply.status() == 200
}

fn Office.withdraw(edit self, name: Str) {
  if @pending.swap_remove(name)?.link is some(link) { @dead_links.push(link) }
}

// Returns how many invitations the move took from their sender.
fn Office.play(edit self, kind: Kind, actor: Str, name: Str, role: Role) -> Int {
  client = copy (@clients.get(actor) else return 0)
  is_listed = @pending.has(name) or @joined.has(name)
  if kind != :invite and not is_listed { return 0 }
  id = if is_listed { id_of(@clients["admin"], name) } else { "" }
  var lost = List<Text>()
  match kind {
    :invite => {
      link = invite(client, name, role) catch e {
        expect e.kind is :forbidden | :invalid
        return 0
      }

      @withdraw(name)
      @pending[name] = Pending { sender: actor, role, link }
    }
    :set_role => {
      if not is_allowed(client.post_call(Server.people.set_role(id, role))) { return 0 }
      if edit @pending.get(name) is some(it) { (it.sender, it.role) = (actor, role) }
      lost = @pending.keys().filter(key => {
        @pending[key].sender == name and not could_send(role, @pending[key].role)
      })
    }
    :disable => {
      if not is_allowed(client.post_call(Server.people.set_disabled(id, true))) { return 0 }
      _ = @clients.swap_remove(name)
      if edit @pending.get(name) is some(it) { it.link = none }
      lost = @pending.keys().filter(key => @pending[key].sender == name)
    }
    :enable => {
      if not is_allowed(client.post_call(Server.people.set_disabled(id, false))) { return 0 }
      if @joined.has(name) { @clients[name] = signed_in(name) }
    }
    :accept => {
      expect accept(@pending.get(name)?.link else return 0)
      _ = @pending.swap_remove(name)
      @joined.add(name)
      @clients[name] = signed_in(name)
    }
    :delete => if is_allowed(client.post_call(Server.people.withdraw(id))) { @withdraw(name) }
  }

  for invitee in lost { @withdraw(invitee) }
  lost.size
}

fn Office.compare(self) {
  listed = @clients["admin"].send(Server.people.list())
  expect listed.filter(it => it.is_invited).map(it => (it.name, it.role.name)).sorted()
    == @pending.map((name, it) => (name, it.role.name)).sorted()
  expect listed.count(it => not it.is_invited) == @joined.size + 1
}

test "whatever happens, just the invitations that their senders could still send are left" {
  set_time_limit(5m)
  var dice = random.new(each(1..=4))
  kinds: List<Kind> = [
    :invite, :invite, :invite, :invite, :set_role, :set_role, :set_role, :disable, :enable, :enable,
    :accept, :delete,
  ]
  play(() => {
    var office = Office { clients: Map.of(["admin"], name => (Text(name), signed_in(name))) }
    for name in ["m", "n", "s"] {
      _ = office.play(:invite, "admin", name, :admin) + office.play(:accept, "admin", name, :admin)
    }

    var withdrawn = 0
    for _ in 0..150 {
      (kind, role) = (kinds[dice.below(kinds.size)], Role.all[min(dice.below(4), 2)])
      is_about_staff = kind is :set_role | :disable | :enable and dice.below(3) > 0
      name = if is_about_staff { ["m", "n", "s"][dice.below(3)] } else { "x{dice.below(6)}" }
      actor = office.clients.keys()[dice.below(office.clients.size)]
      withdrawn += office.play(kind, actor, name, role)
      office.compare()
    }

    kill()
    start([])
    office.compare()
    expect withdrawn > 0 and not office.dead_links.any(link => accept(link))
  })
}
