// A period runs from one count of the cupboard to the next.
import ../share/costs { Costs }
import ../share/money { Value }
import ./shares { Share }

// Which keeper did something, and when.
pub data Signature { keeper_id: Text, at: Moment }

// A period that has been counted. One whose charges don't add up can't be made, or saved.
pub data Period {
  costs: Costs,
  shares: List<Share>,
  counted: Signature,
  corrected: Signature? = none,
}
  where shares.is_empty()
    or shares.sum(share => share.charge)
      == costs.opening + costs.bought - costs.closing + costs.carried_in

// `drinkers` has a member's id for each cup.
pub fn settle(costs: Costs, drinkers: [Text], counted: Signature) -> Period {
  spec cost = costs.opening + costs.bought - costs.closing + costs.carried_in
  claim result.carried_out() == if drinkers.is_empty() { cost } else { 0 }

  // No cost is forgotten, and none is both charged and passed forward.
  claim result.shares.sum(share => share.charge) + result.carried_out() == cost

  Period { costs, shares: shares.divide(costs.total(), drinkers), counted }
}

pub fn Period.cups(self) -> Int { @shares.sum(share => share.cups) }

// The cost that's passed forward to the next period.
pub fn Period.carried_out(self) -> Value {
  if @shares.is_empty() { @costs.total() } else { 0 }
}

// Whether the cost was split fairly. This only judges the charges, and mustn't call `divide`.
pub fn Period.is_fair(self) -> Bool {
  (cost, cups) = (i128(@costs.total().units), i128(@cups()))
  charges_once = every i in 0..@shares.size {
    every j in 0..i { @shares[i].member_id != @shares[j].member_id }
  }

  charges_once and @shares.all(share => {
    is_within_a_cent = -cups < cups * share.charge.units - cost * share.cups < cups
    is_within_a_cent and share.charge >= 0 and share.cups >= 1
  })
}
