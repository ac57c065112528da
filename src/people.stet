// What supervisors and admins do to other people's accounts. Each can change those of a lower rank,
// and admins can also demote or disable each other. Nobody can change their own, so an admin is
// always left.
//
// Nothing here sets a password or an address, since whoever can do that can sign in as anyone, and
// read what's private to them. People choose their own passwords, by a link that's mailed to them.
import server/backend { After, Staff, Tx }
import server/members
import server/password_reset
import ./account
import ./account { UserName }
import ./account_mail
import ./roles
import ./roles { Role }
import ./state { Caller, database, OpenInvitation, State }

// If the role went to whoever joined first, a stranger could take over a new server. If no admin
// can sign in, a new ADMIN_EMAIL adds another, who can then disable the old ones.
pub fn add_first_admin() {
  members.add_admin_from_env_with(
    "ADMIN_EMAIL",
    "ADMIN_PASSWORD",
    database,
    Role.admin.rank(),
    (draft, admin) => { draft.state.names.insert(admin.id, "Admin") },
  )
}

pub data Person {
  key id: Text,
  name: Text,
  email: Text,
  role: Role,
  is_invited: Bool,
  is_disabled: Bool,
  may_change: Bool,
}

export query list(staff: Staff) -> List<Person> {
  is_admin = Caller.of_staff(staff).is_admin
  database.members().list().items.map(member => Person {
    id: member.id,
    name: account.name_of(database.state(), member.id),
    email: member.name,
    role: roles.with_rank(member.role),
    is_invited: member.invited,
    is_disabled: member.disabled,
    may_change: member.role < staff.role
      or (member.role == staff.role and is_admin and member.id != staff.id),
  })
}

// Adds a member, and mails them a link. Until they've used it, inviting them again sends a new one.
// Checking the mail settings needs a port, which a transaction can't use. So this returns `After`,
// and Invitation's `save` is the transaction.
export mutation invite(_: Staff, name: UserName, email: Text, role: Role) -> After<Invitation, ()> {
  account_mail.check_can_send()
  After(Invitation { name, email, role })
}

data Invitation { name: UserName, email: Text, role: Role }

Invitation is backend.Change {
  fn save(self, staff: Staff, edit db: State, edit tx: Tx) {
    roles.check_at_least(staff.role, @role.lowest_inviter())
    member = password_reset.invite(edit tx, @email, members.as_staff(staff), database)
    _ = give_role(staff, edit db, edit tx, member.id, @role)
    db.names.put(member.id, @name)
  }
}

export mutation withdraw(staff: Staff, edit db: State, edit tx: Tx, id: Text) {
  remove_invitee(staff, edit db, edit tx, id)
}

// Removes someone who hasn't accepted, which ends their link and frees their address.
fn remove_invitee(staff: Staff, edit db: State, edit tx: Tx, id: Text) {
  members.withdraw_invitation(edit tx, id, members.as_staff(staff), database)
  db.names.remove(id)
  db.invitations.remove(id)
}

// Withdraws the invitations that their sender couldn't send in this role, which is none if they're
// disabled. Returns the addresses.
fn withdraw_sent(
  staff: Staff,
  edit db: State,
  edit tx: Tx,
  sender_id: Text,
  role: Role?,
) -> List<Text> {
  claim if succeeds {
    every id: Text { is_gone_if_unbacked(old db, db, id, sender_id, role) }
  }

  var addresses = List<Text>()
  ids = db.invitations.all().keys()
  for done, id in ids {
    invariant every other: Text {
      if ids[..done].has(other) {
        is_gone_if_unbacked(old db, db, other, sender_id, role)
      } else {
        db.invitations.row(other) == (old db).invitations.row(other)
      }
    }

    invitation = db.invitations.get(id) else continue
    if invitation.sender_id != sender_id or role?.may_invite(invitation.role) == true { continue }
    addresses.push(tx.members.get(id)?.name else panic("an invitation goes with its account"))
    remove_invitee(staff, edit db, edit tx, id)
  }

  addresses
}

// Returns the addresses whose invitations this withdraws.
export mutation set_role(
  staff: Staff,
  edit db: State,
  edit tx: Tx,
  id: Text,
  role: Role,
) -> List<Text> {
  claim if succeeds {
    every other: Text {
      other == id or is_gone_if_unbacked(old db, db, other, id, role)
    }
  }

  roles.check_at_least(staff.role, :admin)
  give_role(staff, edit db, edit tx, id, role)
}

// If they haven't accepted yet, their invitation becomes the caller's. If they have, those of their
// own that the role couldn't send are withdrawn, and this returns the addresses.
pub fn give_role(staff: Staff, edit db: State, edit tx: Tx, id: Text, role: Role) -> List<Text> {
  members.set_role(edit tx, id, role.rank(), members.as_staff(staff), database)
  withdrawn = withdraw_sent(staff, edit db, edit tx, id, role)
  if tx.members.get(id)?.invited == true {
    db.invitations.put(id, OpenInvitation { sender_id: tx.user_id, role })
  }

  withdrawn
}

// The numbers of the bundles that disabling them would put back.
export query bundles_held(_: Staff, db: State, id: Text) -> List<Int> { db.numbers_held_by(id) }

// The numbers of the bundles that wait again, and the addresses whose invitations were withdrawn.
pub data Undone { put_back: List<Int> = [], withdrawn: List<Text> = [] }

// For someone who has left. They're signed out and can't sign in, and a claim or an invitation of
// theirs that's on its way is refused.
export mutation set_disabled(
  staff: Staff,
  edit db: State,
  edit tx: Tx,
  id: Text,
  is_disabled: Bool,
) -> Undone {
  claim if succeeds and is_disabled { db.sews_nothing(id) }
  claim if succeeds and is_disabled { db.has_put_back_only(old db, id) }
  claim if succeeds and is_disabled {
    every number: Int {
      result.put_back.has(number) == (old db).is_sewing(id, number)
    }
  }

  claim if succeeds and is_disabled {
    every other: Text { is_gone_if_unbacked(old db, db, other, id, none) }
  }

  claim if succeeds and not is_disabled { identical(db, old db) }

  if is_disabled {
    members.disable(edit tx, id, members.as_staff(staff), database)
    withdrawn = withdraw_sent(staff, edit db, edit tx, id, none)
    Undone { put_back: db.put_back_all(id, tx.now), withdrawn }
  } else {
    members.enable(edit tx, id, members.as_staff(staff), database)
    Undone {}
  }
}

// Whether an invitation has gone if it's this sender's and their new role couldn't send it, and is
// otherwise as it was.
spec fn is_gone_if_unbacked(
  before: State,
  after: State,
  id: Text,
  sender_id: Text,
  role: Role?,
) -> Bool {
  was = before.invitations.row(id)
  is_lost = was is some(it)
    and it.sender_id == sender_id
    and not (role == :admin or (role == :supervisor and it.role == :sewer))
  after.invitations.row(id) == if is_lost { none } else { was }
}
