// What the server saves. Its parts say who may see it and how it may change. Rows are held in
// memory, and each change is synced to a log on disk before the reply is sent.
part access
part accounting
part changes
part cupboard
part entries
part next_shopper
part proofs/accounting
part rules
part totals

import calls
import extra/text_order
import server/backend { Staff, User }
import server/members
import server/saved_state
import server/store
import ../share/costs { Books, Costs }
import ../share/count_wording
import ../share/money { Money, Payment, Value }
import ../share/stock { Count, Cupboard, Item, Lot, NamedCupboard, Packs, Quantity }
import ./ledger { Entry }
import ./period { Period, Signature }
import ./proofs/sums
import ./roles { Role }
import ./shares { Share }
import ./text_keys { item_key }
import ./turns

// A form shows the message that follows each `where`.
pub type UserName = Text
  where not it.is_blank() and it.char_count() <= 100, "Enter a name of up to 100 characters."

// A cup, a purchase or a repayment has the number of the period that was open when it was saved.
// Only a purchase's can change, when a keeper moves it to the period before.
pub data Cup { drinker_id: Text, period: Int, at: Moment }

pub data CupIndexes { period: store.Index<Int>, drinker: store.Index<(Int, Text)> }

pub CupIndexes is store.Indexes<Text, Cup> {
  fn add_keys(edit self, _id: Text, cup: Cup) {
    @period.add(cup.period)
    @drinker.add((cup.period, cup.drinker_id))
  }
}

pub type Description = Text
  where not it.is_blank() and it.char_count() <= 80, "Say what it is, in up to 80 characters."

// With packs, its description names an item. Without, it belongs to "Everything else".
pub data Purchase {
  buyer_id: Text,
  description: Description,
  amount: Payment,
  packs: Packs? = none,
  period: Int,
  at: Moment,
}

pub data PurchaseIndexes { period: store.Index<Int>, buyer: store.Index<(Int, Text)> }

pub PurchaseIndexes is store.Indexes<Text, Purchase> {
  fn add_keys(edit self, _id: Text, purchase: Purchase) {
    @period.add(purchase.period)
    @buyer.add((purchase.period, purchase.buyer_id))
  }
}

pub data Repayment {
  payee_id: Text,
  payer_id: Text,
  amount: Payment,
  period: Int,
  at: Moment,
  recorder_id: Text? = none,  // Earlier releases didn't save this.
} where payee_id != payer_id

pub data RepaymentIndexes { payee: store.Index<(Int, Text)> }

pub RepaymentIndexes is store.Indexes<Text, Repayment> {
  fn add_keys(edit self, _id: Text, repayment: Repayment) {
    @payee.add((repayment.period, repayment.payee_id))
  }
}

// The most that one person may have in one period. Counts and balances read all such rows, and
// would run out of memory on a flood. Each allows over a year of heavy use with no count: ten cups
// or one purchase a day, or being paid back by 40 people a week.
const max_cups = 5_000
const max_purchases = 500
const max_repayments = 2_500

// The most items that a period may have. The refusals in rules.stet spell it out.
const max_items = 100

// A table without `pub` is private, so a query can only get its rows from this module, whose
// access.stet says who may see them. A table of `Private` rows wouldn't do, since anyone can count
// an owner's rows, and that count is the secret.
pub type State {
  // By user id. Two may be the same, so show them to others through directory.stet.
  pub names: store.Table<Text, UserName> = store.Table(),
  cups: store.Table<Text, Cup, store.InMemory, CupIndexes> = store.Table(),
  purchases: store.Table<Text, Purchase, store.InMemory, PurchaseIndexes> = store.Table(),
  repayments: store.Table<Text, Repayment, store.InMemory, RepaymentIndexes> = store.Table(),
  needs: store.Table<Text, Description> = store.Table(),  // This is the shopping list.

  // The periods that have been counted, by their numbers, which start at 1.
  periods: store.Table<Int, Period> = store.Table(),
}

pub State is store.Tables

// The number of the period that hasn't been counted yet.
pub fn State.open_period(self) -> Int { @periods.size() + 1 }

fn State.books_of(self, number: Int) -> Books {
  previous = @periods.get(number - 1)
  Books {
    number,
    opening: previous?.costs.closing else 0,
    bought: @bought_in(number),
    carried_in: previous?.carried_out() else 0,
  }
}

fn State.bought_in(self, number: Int) -> Value {
  // The rules and the count both call this, so only this claim would notice a mistake in it.
  claim result.units == @cents_bought_in(number)

  rows = @purchases.all_with_key(it => it.period, number).to_list()
  proof sums.same_items(rows, @purchases.entries(), ((_, it)) => it.cents_in(number))
  Money.units(rows.sum(((_, purchase)) => purchase.amount.units))
}

// A member's id for each of a period's cups, oldest first.
fn State.drinkers_in(self, number: Int) -> List<Text> {
  // The rules and the count both call this, so only these claims would notice a mistake in it.
  spec rows = @cups.rows_with(it => it.period, number)
  claim result.size == rows.size()
  claim every id: Text {
    if @cups.row(id) is some(cup) and cup.period == number { result.has(cup.drinker_id) }
  }

  claim every member_id: Text {
    result.count(id => id == member_id) == @cups_drunk(member_id, number)
  }

  found = @cups.all_with_key(it => it.period, number).to_list()
  prove every member_id: Text {
    found.sum(((_, cup)) => cup.counts_for(member_id, number)) == @cups_drunk(member_id, number)
  } by {
    sums.same_items(found, @cups.entries(), ((_, cup)) => cup.counts_for(member_id, number))
  }

  found.map(((_, cup)) => cup.drinker_id)
}

pub const database = saved_state.Database<State>.new()

// Users sign in with an email address that they've shown is theirs. Their session is in a cookie.
pub const store_options: saved_state.Options = saved_state.Options {
  members: members.Options {
    token_transport: :cookie,
    names: :confirmed_emails,
    // So that an admin who leaves can be removed by another. Any admin can then demote or disable
    // the rest.
    top_role: Role.admin.rank(),
  },
}
