// What supervisors and admins do to other people's accounts. Each can change those of a lower rank,
// and admins can also demote or disable each other. Nobody can change their own, so an admin is
// always left.
//
// Nothing here sets a password or an address, since whoever can do that can sign in as anyone, and
// read what's private to them. People choose their own passwords, by a link that's mailed to them.
import server/backend { After, Staff, Tx }
import server/members
import ./account { UserName }
import ./account_mail
import ./invitations { is_gone_if_unbacked }
import ./roles { Role }
import ./state { Caller, database, State }

// If the role went to whoever joined first, a stranger could take over a new server. If no admin
// can sign in, a new ADMIN_EMAIL adds another, who can then disable the old ones.
pub fn add_first_admin() {
  members.add_admin_from_env_with(
    "ADMIN_EMAIL",
    "ADMIN_PASSWORD",
    database,
    Role.admin.rank(),
    (draft, admin) => { draft.state.names.insert(admin.id, "Admin") },
  )
}

pub data Person {
  key id: Text,
  name: Text,
  email: Text,
  role: Role,
  is_invited: Bool,
  is_disabled: Bool,
  may_change: Bool,
}

export query list(staff: Staff) -> List<Person> {
  is_admin = Caller.of_staff(staff).is_admin
  database.members().list().items.map(member => Person {
    id: member.id,
    name: account.name_of(database.state(), member.id),
    email: member.name,
    role: roles.with_rank(member.role),
    is_invited: member.invited,
    is_disabled: member.disabled,
    may_change: member.role < staff.role
      or (member.role == staff.role and is_admin and member.id != staff.id),
  })
}

// Checking the mail settings needs a port, which a transaction can't use. So this returns `After`,
// and Inviting's `save` is the transaction.
export mutation invite(_: Staff, name: UserName, email: Text, role: Role) -> After<Inviting, ()> {
  account_mail.check_can_send()
  After(Inviting { name, email, role })
}

data Inviting { name: UserName, email: Text, role: Role }

Inviting is backend.Change {
  fn save(self, staff: Staff, edit db: State, edit tx: Tx) {
    invitations.send(staff, edit db, edit tx, @name, @email, @role)
  }
}

export mutation withdraw(staff: Staff, edit db: State, edit tx: Tx, id: Text) {
  invitations.withdraw(staff, edit db, edit tx, id)
}

// Returns the addresses whose invitations this withdraws.
export mutation set_role(
  staff: Staff,
  edit db: State,
  edit tx: Tx,
  id: Text,
  role: Role,
) -> List<Text> {
  claim if succeeds {
    every other: Text {
      other == id or is_gone_if_unbacked(old db, db, other, id, :active(role))
    }
  }

  roles.check_at_least(staff.role, :admin)
  members.set_role(edit tx, id, role.rank(), members.as_staff(staff), database)
  withdrawn = invitations.withdraw_unbacked(staff, edit db, edit tx, id, :active(role))
  invitations.record_sender(edit db, tx, id, role)
  withdrawn
}

// The numbers of the bundles that disabling them would put back.
export query bundles_held(_: Staff, db: State, id: Text) -> List<Int> { db.numbers_held_by(id) }

// The numbers of the bundles that wait again, and the addresses whose invitations were withdrawn.
pub data Undone { put_back: List<Int> = [], withdrawn: List<Text> = [] }

// For someone who has left. They're signed out and can't sign in, and a claim or an invitation of
// theirs that's on its way is refused.
export mutation set_disabled(
  staff: Staff,
  edit db: State,
  edit tx: Tx,
  id: Text,
  is_disabled: Bool,
) -> Undone {
  claim if succeeds and is_disabled { db.sews_nothing(id) }
  claim if succeeds and is_disabled { db.has_put_back_only(old db, id) }
  claim if succeeds and is_disabled {
    every number: Int {
      result.put_back.has(number) == (old db).is_sewing(id, number)
    }
  }

  claim if succeeds and is_disabled {
    every other: Text { is_gone_if_unbacked(old db, db, other, id, :disabled) }
  }

  claim if succeeds and not is_disabled { identical(db, old db) }

  if is_disabled {
    members.disable(edit tx, id, members.as_staff(staff), database)
    withdrawn = invitations.withdraw_unbacked(staff, edit db, edit tx, id, :disabled)
    Undone { put_back: db.put_back_all(id, tx.now), withdrawn }
  } else {
    members.enable(edit tx, id, members.as_staff(staff), database)
    Undone {}
  }
}
