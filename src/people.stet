// What keepers and admins do to other people's accounts. Each can change those of a lower rank, and
// admins can also demote or disable each other. Nobody can change their own, so an admin is always
// left.
//
// Nothing here sets a password or an address, since whoever can do that can sign in as anyone, and
// read what's private to them. People choose their own passwords, by a link that's mailed to them.
import calls
import fields
import server/backend { After, Staff, Tx }
import server/members
import server/password_reset
import ../share/money { Money }
import ./account
import ./account { UserName }
import ./account_mail
import ./directory { in_full }
import ./membership { Membership }
import ./roles
import ./roles { Role }
import ./state { database, State }

// If the role went to whoever joined first, a stranger could take over a new server. If no admin
// can sign in, a new ADMIN_EMAIL adds another, who can then disable the old ones.
pub fn add_first_admin() {
  members.add_admin_from_env_with(
    "ADMIN_EMAIL",
    "ADMIN_PASSWORD",
    database,
    Role.admin.rank(),
    (draft, admin) => { draft.state.names.insert(admin.id, "Admin") },
  )
}

pub data Person {
  key id: Text,
  name: Text,
  email: Text,
  role: Role,
  membership: Membership,
  balance: Money,
  open_cups: Int,
  is_invited: Bool,
  is_disabled: Bool,
  may_change: Bool,
}

pub Person is fields.Fields

export query list(staff: Staff) -> List<Person> {
  db = database.state()
  reader = state.staff_viewer(staff)
  balances = db.visible_balances(reader)
  database.members().list().items.map(member => Person {
    id: member.id,
    name: account.name_of(db, member.id),
    email: member.name,
    role: roles.with_rank(member.role),
    membership: Membership(member),
    balance: balances.get(member.id) else 0,
    open_cups: db.open_cups_of(reader, member.id),
    is_invited: member.invited,
    is_disabled: member.disabled,
    may_change: may_change(staff, member),
  })
}

// The library enforces this, and the list only uses it to offer a menu.
fn may_change(staff: Staff, other: members.Member) -> Bool {
  other.role < staff.role
    or (other.role == staff.role and staff.role >= Role.admin.rank() and other.id != staff.id)
}

export query waiting_count(_: Staff) -> Int {
  database.members().list().items.count(it => Membership(it) is :waiting)
}

// Adds a member, and mails them a link. Until they've used it, inviting them again sends a new one.
// Checking the mail settings needs a port, which a transaction can't use. So this returns `After`,
// and Invitation's `save` is the transaction.
export mutation invite(_: Staff, name: UserName, email: Text, role: Role) -> After<Invitation, ()> {
  account_mail.check_can_send()
  After(Invitation { name, email, role })
}

data Invitation { name: UserName, email: Text, role: Role }

Invitation is backend.Change {
  fn save(self, staff: Staff, edit db: State, edit tx: Tx) {
    if @role is not :member { roles.check_at_least(staff.role, :admin) }
    member = password_reset.invite(edit tx, @email, members.as_staff(staff), database)
    members.set_role(edit tx, member.id, @role.rank(), members.as_staff(staff), database)
    db.names.put(member.id, @name)
  }
}

// Removes someone who hasn't accepted, which ends their link and frees their address.
export mutation withdraw(staff: Staff, edit db: State, edit tx: Tx, id: Text) {
  members.withdraw_invitation(edit tx, id, members.as_staff(staff), database)
  db.names.remove(id)
}

// Of this and `turn_away`, the first press decides. This does nothing to someone who is in already,
// so a late press can't demote them.
export mutation let_in(staff: Staff, edit db: State, edit tx: Tx, id: Text) {
  newcomer = account_of(tx, id)
  match Membership(newcomer) {
    :waiting => members.set_role(edit tx, id, Role.member.rank(), members.as_staff(staff), database)
    :turned_away => fail calls.invalid(
      "{in_full(db, newcomer)} has been turned away. To let them in, enable them first."
    )
    :invited | :active | :disabled => {}
  }
}

export mutation turn_away(staff: Staff, edit db: State, edit tx: Tx, id: Text) {
  newcomer = account_of(tx, id)
  match Membership(newcomer) {
    :waiting | :turned_away => members.disable(edit tx, id, members.as_staff(staff), database)
    :invited | :active | :disabled =>
      fail calls.invalid("{in_full(db, newcomer)} has been let in, so they weren't turned away.")
  }
}

fn account_of(tx: Tx, id: Str) -> members.Member {
  tx.members.get(id) else fail calls.not_found("That account no longer exists.")
}

export mutation set_role(staff: Staff, edit _db: State, edit tx: Tx, id: Text, role: Role) {
  roles.check_at_least(staff.role, :admin)
  members.set_role(edit tx, id, role.rank(), members.as_staff(staff), database)
}

// For someone who has left. They're signed out and can't sign in, and their rows stay.
export mutation set_disabled(
  staff: Staff,
  edit _db: State,
  edit tx: Tx,
  id: Text,
  is_disabled: Bool,
) {
  if is_disabled {
    members.disable(edit tx, id, members.as_staff(staff), database)
  } else {
    members.enable(edit tx, id, members.as_staff(staff), database)
  }
}
