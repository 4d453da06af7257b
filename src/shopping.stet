// Who shops next.
import server/backend { User }
import ./account { name_of }
import ./roles { Role }
import ./state { database, viewer }

pub data Shopper { name: Text, is_me: Bool }

// This reads the accounts as well as the State, so it can't take `db`.
export query next_shopper(user: User) -> Shopper? {
  (member, db) = (viewer(user), database.state())
  id = try db.next_shopper_id(member, active_member_ids())
  Shopper { name: name_of(db, id), is_me: id == member.id }
}

// Those who can use the fund today, in the order that they joined.
fn active_member_ids() -> List<Text> {
  accounts = database.members().list().items
  accounts.filter(it => it.role >= Role.member.rank() and not it.disabled).map(it => it.id)
}
