// What a period has in its cupboard, as that follows from the last count and the purchases since.
part of state

// Gives it as it is before a count.
fn State.cupboard_of(self, number: Int) -> Cupboard {
  stocked(
    @periods.get(number - 1)?.cupboard() else Cupboard { items: [], other_had: 0 },
    @purchases.all_with_key(it => it.period, number).to_list(),
  )
}

// `bought` has each purchase with its id, in the order that they were recorded.
fn stocked(last: Cupboard, bought: [(Text, Purchase)]) -> Cupboard {
  kept = last.items.flat_map(item => item.leftovers().map(lot => (item.id, lot)))
  new_lots = bought.filter_map(
    ((id, purchase)) => purchase.lot(id).map(lot => (name_key(purchase.description), lot))
  )
  var items = (kept + new_lots)
    .group_by(((id, _)) => id)
    .map((id, lots) => Item { id, lots: lots.map(((_, lot)) => lot) })
  items.sort_by(item => (text_order.sort_key(item.id), item.id))
  other_cents = bought.sum(((_, it)) => if it.packs is none { it.amount.units } else { 0 })
  Cupboard { items, other_had: last.other_left + Money.units(other_cents) }
}

fn Purchase.lot(self, purchase_id: Str) -> Lot? {
  packs = try @packs
  Lot { purchase_id, amount: @amount, packs, is_new: true, had: Quantity(packs) }
}

// An item is spelled as in its newest purchase, which is always the last to be used up. Spellings
// aren't saved with a period, so mending one leaves no trace.
fn State.item_name(self, item: Item) -> Text {
  newest = item.lots[item.lots.size - 1]
  @purchases.get(newest.purchase_id)?.description else panic("a lot's purchase is never removed")
}
