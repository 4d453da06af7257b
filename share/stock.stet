// What's in the cupboard, and what it's worth. The page uses this too, to value a count as it's
// typed.
import ./money { Money, Payment, Value }

// How many packs a purchase was of.
pub type Packs = Int where 1 <= it <= 999, "Enter a whole number from 1 to 999, or leave it blank."

// A number of packs, where some may be partly used.
pub type Quantity = Decimal(2)

// ## One purchase's packs

// `had` is how many of them a period had to use, which is all of them if they're new in it.
pub data Lot {
  purchase_id: Text,
  amount: Payment,
  packs: Packs,
  is_new: Bool,
  had: Quantity,
  left: Quantity = 0,
} where 0 < had.units <= packs * 100 and 0 <= left <= had

// This always goes back to the whole purchase, so that rounding can't build up from count to count.
fn Lot.worth(self, quantity: Quantity) -> Value {
  require 0 <= quantity.units <= @packs * 100

  // It's that part of the amount, to the nearest cent, with a half going up.
  spec whole = @packs * 100
  claim -whole < 2 * (result.units * whole - @amount.units * quantity.units) <= whole

  Money(@amount).mul_div(quantity.units, @packs * 100, :half_up) else never
}

pub fn Lot.value_had(self) -> Value { @worth(@had) }

pub fn Lot.value_left(self) -> Value {
  claim result <= @value_had()

  @worth(@left)
}

// ## One item

// `id` is what its purchases' descriptions have in common. The oldest lot comes first.
pub data Item { key id: Text, lots: List<Lot> }
  // No purchase is begun until the one before it has been used up.
  where every i in 1..lots.size { lots[i - 1].left == 0 or lots[i].left == lots[i].had }

pub fn Item.had(self) -> Quantity { Quantity.units(@lots.sum(lot => lot.had.units)) }
pub fn Item.left(self) -> Quantity { Quantity.units(@lots.sum(lot => lot.left.units)) }
pub fn Item.value_had(self) -> Value { Money.units(@lots.sum(lot => lot.value_had().units)) }
pub fn Item.value_left(self) -> Value { Money.units(@lots.sum(lot => lot.value_left().units)) }

// The same item with `left` packs left, or none if that many couldn't be.
pub fn Item.counted(self, left: Quantity) -> Item? {
  if not (0 <= left <= @had()) { return none }
  var lots = List<Lot>(), to_use = @had() - left
  for lot in @lots {
    used = min(to_use, lot.had)
    lots.push(Lot { ..lot, left: lot.had - used })
    to_use -= used
  }

  Item { id: @id, lots }
}

// What the next period starts with.
pub fn Item.leftovers(self) -> List<Lot> {
  @lots.filter(lot => lot.left > 0).map(lot => Lot { ..lot, is_new: false, had: lot.left, left: 0 })
}
