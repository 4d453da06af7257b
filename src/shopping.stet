// Who shops next, and what they should get.
import calls
import server/backend { Tx, User }
import server/members
import ./account { name_of }
import ./directory { Directory }
import ./membership { Membership }
import ./state { Description, State, database, viewer }
import ./text_keys { need_key }

// `bare_name` never has an address, and is for their initials.
pub data Shopper { name: Text, bare_name: Text, is_me: Bool }

// This reads the accounts as well as the State, so it can't take `db`.
export query next_shopper(user: User) -> Shopper? {
  (member, db, accounts) = (viewer(user), database.state(), database.members().list().items)
  id = try db.next_shopper_id(member, active_member_ids(accounts))
  Shopper {
    name: Directory(member, db, accounts).of(id),
    bare_name: name_of(db, id),
    is_me: id == member.id,
  }
}

// Those who can use the fund today, in the order that they joined.
fn active_member_ids(accounts: [members.Member]) -> List<Text> {
  accounts.filter(it => Membership(it) is :active).map(it => it.id)
}

pub data Need { key id: Text, description: Text }

// Everyone's first screen shows the whole list, so it has to stay short.
const max_needs = 30

export query needs(user: User, db: State) -> List<Need> {
  db.shopping_list(viewer(user)).map(((id, description)) => Need { id, description })
}

// Two people may notice the same empty jar, so adding something twice lists it once.
export mutation add_need(user: User, edit db: State, edit tx: Tx, description: Description) {
  listed = db.shopping_list(viewer(user))
  if listed.any(((_, other)) => need_key(other) == need_key(description)) { return }
  if listed.size >= max_needs {
    fail calls.invalid("The list is full. Cross something off first.")
  }

  db.add_need(edit tx, description)
}

export mutation cross_off(edit db: State, edit tx: Tx, id: Text) { db.remove_need(tx, id) }
