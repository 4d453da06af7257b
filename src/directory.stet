// How people are named to each other. They may share a name, but never an email address.
import server/backend { Request }
import server/members
import ./account { name_of }
import ./membership { Membership }
import ./state { database, Member, State }
import ./text_keys { name_key }

// For where it mustn't be in doubt who is meant, whatever anyone else is called.
pub fn in_full(db: State, account: members.Member) -> Text {
  with_address(name_of(db, account.id), account.name)
}

fn with_address(name: Str, address: Str) -> Text { "{name} ({address})" }

// This is true of any two accounts, since an address can't be shared or have a "(".
spec fn are_two_addresses(one: Str, other: Str) -> Bool {
  one != other and not one.has('(') and not other.has('(')
}

// No choice of names makes two addresses read the same.
pub proof fn addresses_tell_people_apart(name: Str, address: Str, other_name: Str, other: Str) {
  require are_two_addresses(address, other)
  claim with_address(name, address) != with_address(other_name, other)
}

data Person { id: Text, name: Text, name_key: Text, address: Text, is_in_fund: Bool }

// Gives what to call each person, in the same order.
fn shown_names(people: [Person]) -> List<Text> {
  claim result.size == people.size
  claim every i in 0..people.size {
    person = people[i]
    has_namesake = any j in 0..people.size {
      j != i and people[j].is_in_fund and people[j].name_key == person.name_key
    }

    result[i] == if has_namesake { "{person.name} ({person.address})" } else { person.name }
  }

  // Two people in the fund are never confused because they chose the same name.
  claim every i in 0..people.size {
    every j in 0..i {
      (one, other) = (people[i], people[j])
      if one.is_in_fund
          and other.is_in_fund
          and one.name_key == other.name_key
          and are_two_addresses(one.address, other.address) {
        result[i] != result[j]
      }
    }
  }

  var holders = Map<Text, Int>()
  for done, person in people {
    invariant every key: Text {
      (holders.get(key) else 0) == people[..done].count(it => it.is_in_fund and it.name_key == key)
    }

    if person.is_in_fund { holders.get_or_insert(person.name_key, 0) += 1 }
  }

  people.map(person => {
    others = (holders.get(person.name_key) else 0) - if person.is_in_fund { 1 } else { 0 }
    if others > 0 { with_address(person.name, person.address) } else { person.name }
  })
}

// What everyone is called today. Making one takes a Member, so nobody else can be shown it.
pub type Directory { shown: Map<Text, Text> }

pub fn Directory.new(_reader: Member, db: State, accounts: [members.Member]) -> Directory {
  people = accounts.map(it => {
    name = name_of(db, it.id)
    Person {
      id: it.id,
      name,
      name_key: name_key(name),
      address: it.name,
      is_in_fund: Membership(it).is_in_fund,
    }
  })

  var shown = Map<Text, Text>()
  for i, name in shown_names(people) { shown[people[i].id] = name }
  Directory { shown }
}

pub fn Directory.of(self, id: Str) -> Text { @shown.get(id) else "" }

// For a query that names people. That needs the accounts as well as the State, so it can't take
// `db`. A page that follows such a query has it run every two seconds, and not after each save.
pub fn read_with_names<T: Copy + Owned, E: Copy>(
  request: Request,
  reader: Member,
  answer: pure fn(State, Directory) -> T fails E,
) -> T {
  accounts = database.members().list().items
  database.read(request, db => answer(db, Directory(reader, db, accounts)))
}
