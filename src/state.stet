// What the server saves, and the rules that it follows. Rows are held in memory, and each change is
// synced to a log on disk before the reply is sent.
part access
part changes

import calls
import server/backend { User }
import server/members
import server/saved_state
import server/store
import ./roles { Role }

// A form shows the message that follows each `where`.
pub type UserName = Text
  where not it.is_blank() and it.char_count() <= 100, "Enter a name of up to 100 characters."

pub data Cup { drinker_id: Text, at: Moment }

pub data CupIndexes { drinker: store.Index<Text> }

pub CupIndexes is store.Indexes<Text, Cup> {
  fn add_keys(edit self, _id: Text, cup: Cup) { @drinker.add(cup.drinker_id) }
}

// A table without `pub` is private, so a query can only get its rows from access.stet. A table of
// `Private` rows wouldn't do, since anyone can count an owner's rows, and that count is the secret.
pub type State {
  // By user id. Show these to others, and not email addresses.
  pub names: store.Table<Text, UserName> = store.Table(),
  cups: store.Table<Text, Cup, store.InMemory, CupIndexes> = store.Table(),
}

pub State is store.Tables

pub const database = saved_state.Database<State>.new()

// Users sign in with an email address that they've shown is theirs. Their session is in a cookie.
pub const store_options: saved_state.Options = saved_state.Options {
  members: members.Options {
    token_transport: :cookie,
    names: :confirmed_emails,
    // So that an admin who leaves can be removed by another. Any admin can then demote or disable
    // the rest, so say that in your README.
    top_role: Role.admin.rank(),
  },
}

pub State is saved_state.Stored {
  keeps_members = true
  keeps_jobs = true
  staff_role = Role.keeper.rank()  // The lowest rank for an export that takes `Staff`.

  // This runs after every change, whichever mutation, job or sign-up made it. If a rule is broken,
  // nothing is saved. To add a rule, copy one of these, and test it in state.tests.
  fn rules(before: State, after: State, edit tx: saved_state.Tx) {
    // A new table won't compile until it's listed here. Give it a rule, or write `name: _`.
    State { names, cups } = after

    only_own_name = names.all_changes(before.names, (member_id, _, _) => member_id == tx.user_id)
    tx.guard_rule(
      "only a keeper can set someone else's name",
      only_own_name or tx.role >= Role.keeper.rank(),
    )

    is_member = tx.role >= Role.member.rank()
    kept_members_only = tx.keeps_rule(
      "only members use the fund",
      cups.all_changes(before.cups, (_, _, _) => is_member),
    )
    proved require kept_members_only

    only_own_cups = cups.all_old_rows(before.cups, cup => cup.drinker_id == tx.user_id)
      and cups.all_new_values(before.cups, cup => cup.drinker_id, id => id == tx.user_id)
    kept_own_cups = tx.keeps_rule("nobody records or takes back a cup for you", only_own_cups)
    proved require kept_own_cups
  }
}
