// An invitation is an account that has no password yet. Until it's accepted or withdrawn, a row of
// `db.invitations` records its sender, so that it can be withdrawn if they could no longer send it.
import server/backend { Staff, Tx }
import server/members
import server/password_reset
import ./account { UserName }
import ./roles { Role }
import ./state { database, OpenInvitation, State }

// Adds an account, and mails it a link. Until that's been used, sending again replaces it.
pub fn send(staff: Staff, edit db: State, edit tx: Tx, name: UserName, email: Text, role: Role) {
  roles.check_at_least(staff.role, role.lowest_inviter())
  invitee = password_reset.invite(edit tx, email, members.as_staff(staff), database)
  members.set_role(edit tx, invitee.id, role.rank(), members.as_staff(staff), database)
  record_sender(edit db, tx, invitee.id, role)
  db.names.put(invitee.id, name)
}

// An invitation belongs to whoever was the last to send it or to set its role. This does nothing
// for someone who has joined.
pub fn record_sender(edit db: State, tx: Tx, id: Text, role: Role) {
  if tx.members.get(id)?.invited == true {
    db.invitations.put(id, OpenInvitation { sender_id: tx.user_id, role })
  }
}

// Choosing a password accepts an invitation, and the account then no longer depends on its sender.
// rules.stet checks the sender as the row goes. Someone who had already joined has no row.
pub fn record_acceptance(edit db: State, id: Text) { db.invitations.remove(id) }

// Removes someone who hasn't accepted, which ends their link and frees their address.
pub fn withdraw(staff: Staff, edit db: State, edit tx: Tx, id: Text) {
  members.withdraw_invitation(edit tx, id, members.as_staff(staff), database)
  db.names.remove(id)
  db.invitations.remove(id)
}

// What has become of someone who may have sent invitations.
pub type Standing = disabled | active(Role)

fn Standing.may_invite(self, invitee: Role) -> Bool {
  self is :active(role) and roles.is_at_least(role.rank(), invitee.lowest_inviter())
}

// Withdraws the invitations that their sender could no longer send, and returns the addresses.
pub fn withdraw_unbacked(
  staff: Staff,
  edit db: State,
  edit tx: Tx,
  sender_id: Text,
  standing: Standing,
) -> List<Text> {
  claim if succeeds {
    every id: Text { is_gone_if_unbacked(old db, db, id, sender_id, standing) }
  }

  var addresses = List<Text>()
  ids = db.invitations.all().keys()
  for done, id in ids {
    invariant every other: Text {
      if ids[..done].has(other) {
        is_gone_if_unbacked(old db, db, other, sender_id, standing)
      } else {
        db.invitations.row(other) == (old db).invitations.row(other)
      }
    }

    invitation = db.invitations.get(id) else continue
    if invitation.sender_id != sender_id or standing.may_invite(invitation.role) { continue }
    addresses.push(tx.members.get(id)?.name else panic("an invitation goes with its account"))
    withdraw(staff, edit db, edit tx, id)
  }

  addresses
}

// Whether an invitation has gone if it's this sender's and they could no longer send it, and is
// otherwise as it was.
pub spec fn is_gone_if_unbacked(
  before: State,
  after: State,
  id: Text,
  sender_id: Text,
  standing: Standing,
) -> Bool {
  was = before.invitations.row(id)
  is_lost = was is some(it)
    and it.sender_id == sender_id
    and not (standing == :active(:admin)
      or (standing == :active(:supervisor) and it.role == :sewer))
  after.invitations.row(id) == if is_lost { none } else { was }
}
