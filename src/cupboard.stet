// What a period has in its cupboard, as that follows from the last count and the purchases since.
part of state

// Gives it as it is before a count.
fn State.cupboard_of(self, number: Int) -> Cupboard {
  // Its rows share out exactly the opening stock and the purchases.
  claim result.cents_had() == @cents_left(number - 1) + @cents_bought_in(number)

  bought = @purchases.all_with_key(it => it.period, number).to_list()
  proof sums.same_items(bought, @purchases.entries(), ((_, it)) => it.cents_in(number))
  stocked(@periods.get(number - 1)?.cupboard() else Cupboard { items: [], other_had: 0 }, bought)
}

// `bought` has each purchase with its id, in the order that they were recorded.
fn stocked(last: Cupboard, bought: [(Text, Purchase)]) -> Cupboard {
  // The rules and the count both call this, so only these claims would notice a mistake in it.
  claim result.cents_had() == last.cents_left() + bought.sum(((_, it)) => it.amount.units)
  claim result.other_had.units
    == last.other_left.units + bought.sum(((_, it)) => cents_if(it.packs is none, it.amount))

  other_cents = bought.sum(((_, it)) => if it.packs is none { it.amount.units } else { 0 })
  Cupboard {
    items: by_item(old_lots(last) + new_lots(bought)),
    other_had: last.other_left + Money.units(other_cents),
  }
}

data ItemLot { item_id: Text, lot: Lot }

spec fn cents_in_lots(lots: [ItemLot]) -> Int { lots.sum(it => it.lot.value_had().units) }

fn old_lots(last: Cupboard) -> List<ItemLot> {
  claim cents_in_lots(result) == last.cents_left() - last.other_left.units

  var lots = List<ItemLot>()
  for done, item in last.items {
    invariant cents_in_lots(lots)
      == last.items[..done].sum(it => it.lots.sum(lot => lot.value_left().units))

    lots.append(item.leftovers().map(lot => ItemLot { item_id: item.id, lot }))
  }

  lots
}

fn new_lots(bought: [(Text, Purchase)]) -> List<ItemLot> {
  claim cents_in_lots(result) == bought.sum(((_, it)) => cents_if(it.packs is not none, it.amount))

  var lots = List<ItemLot>()
  for done, (purchase_id, purchase) in bought {
    invariant cents_in_lots(lots)
      == bought[..done].sum(((_, it)) => cents_if(it.packs is not none, it.amount))

    packs = purchase.packs else continue
    lot = Lot { purchase_id, amount: purchase.amount, packs, is_new: true, had: Quantity(packs) }
    lots.push(ItemLot { item_id: item_key(purchase.description), lot })
  }

  lots
}

// Gives the items in alphabetical order.
fn by_item(lots: [ItemLot]) -> List<Item> {
  // Each item has just its own lots, in the order that they came, and none is lost.
  claim every item in result {
    item.lots == lots.filter(it => it.item_id == item.id).map(it => it.lot)
  }

  claim result.sum(item => item.cents_had()) == cents_in_lots(lots)

  groups = lots.group_by(it => it.item_id)
  proof sum_by_groups(lots, it => it.item_id, groups, it => it.lot.value_had().units)
  var items = List<Item>()
  for id, group in groups {
    item = Item { id, lots: group.map(it => it.lot) }
    prove item.cents_had() == cents_in_lots(group)
    items.push(item)
  }

  prove items.size == groups.size
  prove every i in 0..items.size {
    items[i].cents_had() == cents_in_lots(groups.entry_list()[i].value)
  }

  prove items.sum(item => item.cents_had()) == cents_in_lots(lots)
  items.sort_by(item => (text_order.sort_key(item.id), item.id))
  items
}

// An item is spelled as in the purchase that's the last to be used up, which is the newest of its
// latest period. Spellings aren't saved with a period, so mending one leaves no trace.
fn State.item_name(self, item: Item) -> Text {
  newest = item.lots[item.lots.size - 1]
  @purchases.get(newest.purchase_id)?.description else panic("a lot's purchase is never removed")
}
