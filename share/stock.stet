// What's in the cupboard, and what it's worth. The page uses this too, to value a count as it's
// typed.
import ./money { Money, Payment, Value }

// How many packs a purchase was of.
pub type Packs = Int where 1 <= it <= 999, "Enter a whole number from 1 to 999, or leave it blank."

// A number of packs, where some may be partly used.
pub type Quantity = Decimal(2)

// ## One purchase's packs

// `had` is how many of them a period had to use, which is all of them if they're new in it.
pub data Lot {
  purchase_id: Text,
  amount: Payment,
  packs: Packs,
  is_new: Bool,
  had: Quantity,
  left: Quantity = 0,
} where 0 < had.units <= packs * 100 and 0 <= left <= had

// This always goes back to the whole purchase, so that rounding can't build up from count to count.
fn Lot.worth(self, quantity: Quantity) -> Value {
  require 0 <= quantity.units <= @packs * 100

  Money(@amount).mul_div(quantity.units, @packs * 100, :half_up) else never
}

pub fn Lot.value_had(self) -> Value { @worth(@had) }

pub fn Lot.value_left(self) -> Value {
  // It's that part of the amount, to the nearest cent, with a half going up.
  spec whole = @packs * 100
  claim -whole < 2 * (result.units * whole - @amount.units * @left.units) <= whole
  claim result <= @value_had()

  @worth(@left)
}

// ## One item

// `id` is what its purchases' descriptions have in common. The oldest lot comes first.
pub data Item { key id: Text, lots: List<Lot> }
  // No purchase is begun until the one before it has been used up.
  where every i in 1..lots.size { lots[i - 1].left == 0 or lots[i].left == lots[i].had }

pub fn Item.had(self) -> Quantity { Quantity.units(@lots.sum(lot => lot.had.units)) }
pub fn Item.left(self) -> Quantity { Quantity.units(@lots.sum(lot => lot.left.units)) }
pub fn Item.value_had(self) -> Value { Money.units(@lots.sum(lot => lot.value_had().units)) }

pub fn Item.value_left(self) -> Value {
  // No item is counted at more packs or value than it had, and one that wasn't used costs nothing.
  spec had = @lots.sum(lot => lot.had.units)
  spec left = @lots.sum(lot => lot.left.units)
  claim left <= had and result.units <= @cents_had()
  claim if left == had { result.units == @cents_had() }

  Money.units(@lots.sum(lot => lot.value_left().units))
}

pub spec fn Item.cents_had(self) -> Int { @lots.sum(lot => lot.value_had().units) }

// Whether they differ only in what's left.
fn Item.is_count_of(self, other: Item) -> Bool {
  @id == other.id and @lots.size == other.lots.size and every i in 0..@lots.size {
    Lot { ..@lots[i], left: 0 } == Lot { ..other.lots[i], left: 0 }
  }
}

// The same item with `left` packs left, or none if that many couldn't be.
pub fn Item.counted(self, left: Quantity) -> Item? {
  claim (result is none) == (left < 0 or left.units > @lots.sum(lot => lot.had.units))
  claim if result is some(item) {
    item.is_count_of(self) and item.lots.sum(lot => lot.left.units) == left.units
  }

  if not (0 <= left <= @had()) { return none }
  var lots = List<Lot>(), to_use = @had() - left
  for done, lot in @lots {
    // These show that the oldest are used first, so Item's own test of that can't fail.
    invariant to_use == 0 or every it in lots { it.left == 0 }
    invariant every i in 1..lots.size { lots[i - 1].left == 0 or lots[i].left == lots[i].had }

    invariant lots.size == done and 0 <= to_use.units <= @lots[done..].sum(it => it.had.units)
    invariant lots.sum(it => it.left.units) + @lots[done..].sum(it => it.had.units)
      == left.units + to_use.units

    used = min(to_use, lot.had)
    lots.push(Lot { ..lot, left: lot.had - used })
    to_use -= used
  }

  Item { id: @id, lots }
}

// What the next period starts with.
pub fn Item.leftovers(self) -> List<Lot> {
  // No pack and no cent goes missing between two periods.
  claim result.sum(lot => lot.had.units) == @lots.sum(lot => lot.left.units)
  claim result.sum(lot => lot.value_had().units) == @lots.sum(lot => lot.value_left().units)

  @lots.filter(lot => lot.left > 0).map(lot => Lot { ..lot, is_new: false, had: lot.left, left: 0 })
}

// ## The whole cupboard

// What a keeper enters. None is a blank, and `other` is "Everything else".
pub data Count { rows: List<Row> = [], other: Value? = none }
pub data Row { key item_id: Text, left: Quantity? }

// Why a count doesn't fit.
pub type Misfit = item(position: Int) | other_is_blank | too_much_other | extra_rows

// What a period had to use, and what was left of it. Nothing is left until it has been counted.
pub data Cupboard { items: List<Item>, other_had: Value, other_left: Value = 0 }
  where other_left <= other_had

pub spec fn Cupboard.cents_had(self) -> Int {
  @other_had.units + @items.sum(item => item.cents_had())
}

pub spec fn Cupboard.cents_left(self) -> Int {
  @other_left.units + @items.sum(item => item.lots.sum(lot => lot.value_left().units))
}

pub fn Cupboard.value_left(self) -> Value {
  claim result.units == @cents_left()
  claim result.units <= @cents_had()

  Money.units(@other_left.units + @items.sum(item => item.value_left().units))
}

// Whether they differ only in what's left.
pub fn Cupboard.is_count_of(self, other: Cupboard) -> Bool {
  @other_had == other.other_had
    and @items.size == other.items.size
    and every i in 0..@items.size { @items[i].is_count_of(other.items[i]) }
}

pub fn Cupboard.asks_for_other(self) -> Bool { @items.is_empty() or @other_had > 0 }

pub fn Count.left_of(self, item_id: Str) -> Quantity? {
  (try @rows.first_where(row => row.item_id == item_id)).left
}

// No row is blank or left over, and each is from zero to what could be there.
pub spec fn Cupboard.fits(self, count: Count) -> Bool {
  count.rows.size <= @items.size
    and (every item in @items {
      count.left_of(item.id) is some(left)
        and 0 <= left.units <= item.lots.sum(lot => lot.had.units)
    })
    and if count.other is some(other) {
      other <= @other_had
    } else {
      @other_had == 0 and not @items.is_empty()
    }
}

// Each row has what was entered.
pub spec fn Cupboard.holds(self, count: Count) -> Bool {
  @other_left == (count.other else 0) and every item in @items {
    count.left_of(item.id)?.units == item.lots.sum(lot => lot.left.units)
  }
}

pub spec fn Cupboard.hundredths_left(self, item_id: Str) -> Int {
  item = @items.first_where(it => it.id == item_id) else return 0
  item.lots.sum(lot => lot.left.units)
}

pub fn Cupboard.counted(self, count: Count) -> Cupboard {
  claim succeeds == @fits(count)
  claim if succeeds { result.is_count_of(self) and result.holds(count) }

  var items = List<Item>()
  for position, item in @items {
    left = count.left_of(item.id) else fail Misfit.item(position)
    items.push(item.counted(left) else fail Misfit.item(position))
  }

  if count.rows.size > items.size { fail Misfit.extra_rows }
  if count.other is none and @asks_for_other() { fail Misfit.other_is_blank }
  other_left = count.other else 0
  if other_left > @other_had { fail Misfit.too_much_other }
  Cupboard { items, other_had: @other_had, other_left }
}

// Counts the cupboard as `earlier` was counted, before its purchases changed. Returns none if a row
// would hold more than could be there.
pub fn Cupboard.counted_as(self, earlier: Cupboard) -> Cupboard? {
  claim if result is some(now) {
    now.is_count_of(self)
      and now.other_left == earlier.other_left
      and every id: Text { now.hundredths_left(id) == earlier.hundredths_left(id) }
  }

  has_lost_packs =
    earlier.items.any(was => was.left() > 0 and not @items.any(it => it.id == was.id))
  if has_lost_packs or earlier.other_left > @other_had { return none }
  var items = List<Item>()
  for item in @items {
    // An item that's new to the period has none left.
    left = earlier.items.first_where(was => was.id == item.id)?.left() else 0
    items.push(try item.counted(left))
  }

  Cupboard { items, other_had: @other_had, other_left: earlier.other_left }
}

// What the keeper entered.
pub fn Cupboard.count(self) -> Count {
  claim (result.other else 0) == @other_left and result.rows.size == @items.size
  claim every i, item in @items {
    result.rows[i].item_id == item.id
      and result.rows[i].left?.units == item.lots.sum(lot => lot.left.units)
  }

  Count {
    rows: @items.map(item => Row { item_id: item.id, left: item.left() }),
    other: if @asks_for_other() { @other_left } else { none },
  }
}

// `names` has each item's spelling, by its id.
pub data NamedCupboard { cupboard: Cupboard, names: Map<Text, Text> }

// Gives 3.5 and 2, and not 3.50 and 2.00.
pub fn quantity_text(quantity: Quantity) -> Text {
  text = quantity.text()
  Text(text.strip_suffix(".00") else text.strip_suffix("0") else text)
}
