// What coordinators and admins do to other people's accounts. Each can change those of a lower
// rank, and admins can also demote or disable each other. Nobody can change their own, so an admin
// is always left.
//
// Nothing here sets a password or an address, since whoever can do that can sign in as anyone, and
// read what's private to them. People choose their own passwords, by a link that's mailed to them.
import calls
import server/backend { After, Staff, Tx }
import server/members
import server/password_reset
import ./account { UserName }
import ./account_mail
import ./addresses
import ./leaving
import ./roles
import ./roles { Role }
import ./state { database, State }

// If the role went to whoever joined first, a stranger could take over a new server. If no admin
// can sign in, a new ADMIN_EMAIL adds another, who can then disable the old ones. The rules refuse
// one that has an account under its other spelling.
pub fn add_first_admin() {
  members.add_admin_from_env_with(
    "ADMIN_EMAIL",
    "ADMIN_PASSWORD",
    database,
    Role.admin.rank(),
    (draft, admin) => { draft.state.names.insert(admin.id, "Admin") },
  )
}

// Adds a member, and mails them a link. Until they've used it, inviting them again sends a new one.
// Checking the mail settings needs a port, which a transaction can't use. So this returns `After`,
// and Invitation's `save` is the transaction.
export mutation invite(_: Staff, name: UserName, email: Text, role: Role) -> After<Invitation, ()> {
  account_mail.check_can_send()
  After(Invitation { name, email, role })
}

data Invitation { name: UserName, email: Text, role: Role }

Invitation is backend.Change {
  fn save(self, staff: Staff, edit db: State, edit tx: Tx) {
    if @role is not :volunteer { roles.check_at_least(staff.role, :admin) }
    address = addresses.for_account(tx.members, @email)
    member = password_reset.invite(edit tx, address, members.as_staff(staff), database)
    assert_has_no_age(db, member.id)
    give_role(staff, db, edit tx, member.id, @role)
    db.names.put(member.id, @name)
  }
}

// Removes someone who hasn't accepted, which ends their link and frees their address.
export mutation withdraw(staff: Staff, edit db: State, edit tx: Tx, id: Text) {
  members.withdraw_invitation(edit tx, id, members.as_staff(staff), database)
  assert_has_no_age(db, id)
  db.names.remove(id)
}

// The library has just found that they've never signed in, but the rules' proofs can't see that.
fn assert_has_no_age(db: State, invited_id: Str) {
  if db.profiles.has(invited_id) { panic("someone who is only invited has no age") }
}

export mutation set_role(staff: Staff, edit db: State, edit tx: Tx, id: Text, role: Role) {
  roles.check_at_least(staff.role, :admin)
  give_role(staff, db, edit tx, id, role)
}

// main.stet claims that every role is given here.
pub fn give_role(staff: Staff, db: State, edit tx: Tx, id: Str, role: Role) {
  claim before members.set_role(_, member_id, rank, _, _) {
    if rank > 0 and db.is_valid() { db.is_out_of_matching(member_id) }
  }

  if role is not :volunteer and db.profiles.has(id) and not db.is_confirmed(id) {
    fail calls.invalid("Coordinators can't volunteer, so they'd have to leave the study first.")
  }

  members.set_role(edit tx, id, role.rank(), members.as_staff(staff), database)
}

// They're signed out and can't sign in. Since they couldn't answer about a stranger, they leave the
// study too, unless their foursome is confirmed.
export mutation set_disabled(
  staff: Staff,
  edit db: State,
  edit tx: Tx,
  id: Text,
  is_disabled: Bool,
) {
  if is_disabled {
    members.disable(edit tx, id, members.as_staff(staff), database)
    if not db.is_confirmed(id) { leaving.remove_volunteer(edit db, edit tx, id) }
  } else {
    members.enable(edit tx, id, members.as_staff(staff), database)
  }
}
