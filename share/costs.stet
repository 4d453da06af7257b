// What a period cost. The page uses this too, to show the keeper a count before it's saved.
import ./money { Money, Value }

// What a period has to account for, before the cupboard is counted. `carried_in` was passed forward
// by earlier periods that had no cups.
pub data Books { number: Int, opening: Value, bought: Value, carried_in: Value }

// The same, once it has been counted.
pub data Costs { opening: Value, bought: Value, closing: Value, carried_in: Value }
  where closing - bought <= opening

// Returns none if the count has found more than could be there.
pub fn Books.close(self, closing: Value) -> Costs? {
  claim (result is none) == (closing > @opening + @bought)

  if closing - @bought > @opening { return none }
  Costs { opening: @opening, bought: @bought, closing, carried_in: @carried_in }
}

pub fn Costs.used(self) -> Value { @opening + @bought - @closing }

// What's divided among the cups, or passed forward if there are none.
pub fn Costs.total(self) -> Value { @used() + @carried_in }

// The price is only for showing. Charges come from the total, so that rounding loses nothing.
pub fn Costs.cup_price(self, cups: Int) -> Money? {
  claim (result is none) == (cups < 1)

  // It's within half a cent of the exact price.
  spec cost = @opening.units + @bought.units - @closing.units + @carried_in.units
  claim if result is some(price) { -cups <= 2 * (price.units * cups - cost) <= cups }

  if cups < 1 { return none }
  Money(@total()).div(cups, :half_up)
}
