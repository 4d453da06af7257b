// What's in the cupboard, and what it's worth. The page uses this too, to value a count as it's
// typed.
import ./money { Money, Payment, Value }

// How many packs a purchase was of.
pub type Packs = Int where 1 <= it <= 999, "Enter a whole number from 1 to 999, or leave it blank."

// A number of packs, where some may be partly used.
pub type Quantity = Decimal(2)

// ## One purchase's packs

// `had` is how many of them a period had to use, which is all of them if they're new in it.
pub data Lot {
  purchase_id: Text,
  amount: Payment,
  packs: Packs,
  is_new: Bool,
  had: Quantity,
  left: Quantity = 0,
} where 0 < had.units <= packs * 100 and 0 <= left <= had

// This always goes back to the whole purchase, so that rounding can't build up from count to count.
fn Lot.worth(self, quantity: Quantity) -> Value {
  require 0 <= quantity.units <= @packs * 100

  // It's that part of the amount, to the nearest cent, with a half going up.
  spec whole = @packs * 100
  claim -whole < 2 * (result.units * whole - @amount.units * quantity.units) <= whole

  Money(@amount).mul_div(quantity.units, @packs * 100, :half_up) else never
}

pub fn Lot.value_had(self) -> Value { @worth(@had) }

pub fn Lot.value_left(self) -> Value {
  claim result <= @value_had()

  @worth(@left)
}

// ## One item

// `id` is what its purchases' descriptions have in common. The oldest lot comes first.
pub data Item { key id: Text, lots: List<Lot> }
  // No purchase is begun until the one before it has been used up.
  where every i in 1..lots.size { lots[i - 1].left == 0 or lots[i].left == lots[i].had }

pub fn Item.had(self) -> Quantity { Quantity.units(@lots.sum(lot => lot.had.units)) }
pub fn Item.left(self) -> Quantity { Quantity.units(@lots.sum(lot => lot.left.units)) }
pub fn Item.value_had(self) -> Value { Money.units(@lots.sum(lot => lot.value_had().units)) }
pub fn Item.value_left(self) -> Value { Money.units(@lots.sum(lot => lot.value_left().units)) }

// The same item with `left` packs left, or none if that many couldn't be.
pub fn Item.counted(self, left: Quantity) -> Item? {
  if not (0 <= left <= @had()) { return none }
  var lots = List<Lot>(), to_use = @had() - left
  for lot in @lots {
    used = min(to_use, lot.had)
    lots.push(Lot { ..lot, left: lot.had - used })
    to_use -= used
  }

  Item { id: @id, lots }
}

// What the next period starts with.
pub fn Item.leftovers(self) -> List<Lot> {
  @lots.filter(lot => lot.left > 0).map(lot => Lot { ..lot, is_new: false, had: lot.left, left: 0 })
}

// ## The whole cupboard

// What a keeper enters. None is a blank, and `other` is "Everything else".
pub data Count { rows: List<Row> = [], other: Value? = none }
pub data Row { key item_id: Text, left: Quantity? }

// Why a count doesn't fit.
pub type Misfit = item(position: Int) | other_is_blank | too_much_other | extra_rows

// What a period had to use, and what was left of it. Nothing is left until it has been counted.
pub data Cupboard { items: List<Item>, other_had: Value, other_left: Value = 0 }
  where other_left <= other_had

pub fn Cupboard.value_had(self) -> Value {
  Money.units(@other_had.units + @items.sum(item => item.value_had().units))
}

pub fn Cupboard.value_left(self) -> Value {
  Money.units(@other_left.units + @items.sum(item => item.value_left().units))
}

pub fn Cupboard.asks_for_other(self) -> Bool { @items.is_empty() or @other_had > 0 }

pub fn Count.left_of(self, item_id: Str) -> Quantity? {
  (try @rows.first_where(row => row.item_id == item_id)).left
}

// No row is blank or left over, and each is from zero to what could be there.
pub spec fn Cupboard.fits(self, count: Count) -> Bool {
  count.rows.size <= @items.size
    and (every item in @items {
      count.left_of(item.id) is some(left)
        and 0 <= left.units <= item.lots.sum(lot => lot.had.units)
    })
    and if count.other is some(other) {
      other <= @other_had
    } else {
      @other_had == 0 and not @items.is_empty()
    }
}

// Each row has what was entered.
pub spec fn Cupboard.holds(self, count: Count) -> Bool {
  @other_left == (count.other else 0) and every item in @items {
    count.left_of(item.id)?.units == item.lots.sum(lot => lot.left.units)
  }
}

pub spec fn Cupboard.hundredths_left(self, item_id: Str) -> Int {
  item = @items.first_where(it => it.id == item_id) else return 0
  item.lots.sum(lot => lot.left.units)
}

pub fn Cupboard.counted(self, count: Count) -> Cupboard {
  var items = List<Item>()
  for position, item in @items {
    left = count.left_of(item.id) else fail Misfit.item(position)
    items.push(item.counted(left) else fail Misfit.item(position))
  }

  if count.rows.size > items.size { fail Misfit.extra_rows }
  if count.other is none and @asks_for_other() { fail Misfit.other_is_blank }
  other_left = count.other else 0
  if other_left > @other_had { fail Misfit.too_much_other }
  Cupboard { items, other_had: @other_had, other_left }
}

// Counts the cupboard as `earlier` was counted, before its purchases changed. Returns none if a row
// would hold more than could be there.
pub fn Cupboard.counted_as(self, earlier: Cupboard) -> Cupboard? {
  has_lost_packs =
    earlier.items.any(was => was.left() > 0 and not @items.any(it => it.id == was.id))
  if has_lost_packs or earlier.other_left > @other_had { return none }
  var items = List<Item>()
  for item in @items {
    // An item that's new to the period has none left.
    left = earlier.items.first_where(was => was.id == item.id)?.left() else 0
    items.push(try item.counted(left))
  }

  Cupboard { items, other_had: @other_had, other_left: earlier.other_left }
}

// What the keeper entered.
pub fn Cupboard.count(self) -> Count {
  Count {
    rows: @items.map(item => Row { item_id: item.id, left: item.left() }),
    other: if @asks_for_other() { @other_left } else { none },
  }
}

// `names` has each item's spelling, by its id.
pub data NamedCupboard { cupboard: Cupboard, names: Map<Text, Text> }

// Gives 3.5 and 2, and not 3.50 and 2.00.
pub fn quantity_text(quantity: Quantity) -> Text {
  text = quantity.text()
  Text(text.strip_suffix(".00") else text.strip_suffix("0") else text)
}

// What a keeper is told when an item's row is refused.
pub fn Item.refusal(self, name: Str) -> Text {
  "Enter the packs of {name.trim()} that are left, from 0 to {quantity_text(@had())}, with up to two decimals."
}
