// Balances aren't saved. They're added up from the entries, so they can't drift from them.
import ../share/money { Money }
import ../share/stock { Packs }

pub type Reason =
  | purchase(description: Text, packs: Packs?)
  | cups(count: Int)
  | paid(payee_id: Text)
  | was_paid(payer_id: Text, repayment_id: Text)

// Something that has changed one member's balance. A positive amount is in their favor.
pub data Entry { member_id: Text, amount: Money, reason: Reason, period: Int, at: Moment }

pub spec fn cents_in(entries: [Entry]) -> Int { entries.sum(entry => entry.amount.units) }

pub spec fn cents_for(entries: [Entry], member_id: Str) -> Int {
  entries.sum(entry => if entry.member_id == member_id { entry.amount.units } else { 0 })
}

// Gives the balance of each member who has an entry.
pub fn balances(entries: [Entry]) -> Map<Text, Money> {
  claim every id: Text {
    (result.get(id) else 0)
      == entries.sum(entry => if entry.member_id == id { entry.amount } else { 0 })
  }

  claim every id, _ in result { entries.any(entry => entry.member_id == id) }

  // No money is made or lost.
  claim result.values().sum() == entries.sum(entry => entry.amount)

  var totals = Map<Text, Money>()
  for entry in entries { totals.get_or_insert(entry.member_id, 0) += entry.amount }
  totals
}
