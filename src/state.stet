// What the server saves, and the rules that it follows. Rows are held in memory, and each change is
// synced to a log on disk before the reply is sent.
part access
part changes
part rules

import calls
import server/backend { User }
import server/members
import server/saved_state
import server/store
import ../share/money { Payment }
import ./roles { Role }

// A form shows the message that follows each `where`.
pub type UserName = Text
  where not it.is_blank() and it.char_count() <= 100, "Enter a name of up to 100 characters."

pub data Cup { drinker_id: Text, at: Moment }

pub data CupIndexes { drinker: store.Index<Text> }

pub CupIndexes is store.Indexes<Text, Cup> {
  fn add_keys(edit self, _id: Text, cup: Cup) { @drinker.add(cup.drinker_id) }
}

pub type Description = Text
  where not it.is_blank() and it.char_count() <= 80, "Say what it is, in up to 80 characters."

pub data Purchase { buyer_id: Text, description: Description, amount: Payment, at: Moment }

// A table without `pub` is private, so a query can only get its rows from access.stet. A table of
// `Private` rows wouldn't do, since anyone can count an owner's rows, and that count is the secret.
pub type State {
  // By user id. Show these to others, and not email addresses.
  pub names: store.Table<Text, UserName> = store.Table(),
  cups: store.Table<Text, Cup, store.InMemory, CupIndexes> = store.Table(),
  purchases: store.Table<Text, Purchase> = store.Table(),
}

pub State is store.Tables

pub const database = saved_state.Database<State>.new()

// Users sign in with an email address that they've shown is theirs. Their session is in a cookie.
pub const store_options: saved_state.Options = saved_state.Options {
  members: members.Options {
    token_transport: :cookie,
    names: :confirmed_emails,
    // So that an admin who leaves can be removed by another. Any admin can then demote or disable
    // the rest, so say that in your README.
    top_role: Role.admin.rank(),
  },
}
