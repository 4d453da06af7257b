// A period runs from one count of the cupboard to the next.
import ../share/costs { Costs }
import ../share/money { Value }
import ../share/stock { Cupboard }
import ./shares { Share }

// Which keeper did something, and when.
pub data Signature { keeper_id: Text, at: Moment }

// A period that has been counted. One whose charges don't add up can't be made, or saved.
pub data Period {
  costs: Costs,
  shares: List<Share>,
  counted: Signature,
  corrected: Signature? = none,

  // None if it was saved before there were packs. It's frozen since each balance copies the
  // periods.
  stock: Frozen<Cupboard>? = none,
}
  where shares.is_empty()
      or shares.sum(share => share.charge)
        == costs.opening + costs.bought - costs.closing + costs.carried_in,
    stock is not some(cupboard) or cupboard.value.value_left() == costs.closing

// `drinkers` has a member's id for each cup.
pub fn settle(costs: Costs, drinkers: [Text], counted: Signature) -> Period {
  spec cost = costs.opening + costs.bought - costs.closing + costs.carried_in
  claim result.carried_out() == if drinkers.is_empty() { cost } else { 0 }

  // No cost is forgotten, and none is both charged and passed forward.
  claim result.shares.sum(share => share.charge) + result.carried_out() == cost

  Period { costs, shares: shares.divide(costs.total(), drinkers), counted }
}

// Before there were packs, it was all "Everything else".
pub fn Period.cupboard(self) -> Cupboard {
  if @stock is some(cupboard) { return cupboard.value }
  Cupboard { items: [], other_had: @costs.opening + @costs.bought, other_left: @costs.closing }
}

pub fn Period.cups(self) -> Int { @shares.sum(share => share.cups) }

// The cost that's passed forward to the next period.
pub fn Period.carried_out(self) -> Value {
  if @shares.is_empty() { @costs.total() } else { 0 }
}

// Whether the cost was split fairly. This only judges the charges, and mustn't call `divide`.
pub fn Period.is_fair(self) -> Bool {
  (cost, cups) = (i128(@costs.total().units), i128(@cups()))
  charges_once = every i in 0..@shares.size {
    every j in 0..i { @shares[i].member_id != @shares[j].member_id }
  }

  charges_once and @shares.all(share => {
    is_within_a_cent = -cups < cups * share.charge.units - cost * share.cups < cups
    is_within_a_cent and share.charge >= 0 and share.cups >= 1
  })
}
