// The ways in which the private tables can change.
part of state

pub fn State.add_cup(edit self, edit tx: saved_state.Tx) -> Text {
  drinker = actor(tx)
  id = tx.new_id()
  @cups.insert(id, Cup { drinker_id: drinker.id, at: tx.now })
  id
}

pub fn State.add_purchase(
  edit self,
  edit tx: saved_state.Tx,
  description: Description,
  amount: Payment,
) {
  buyer = actor(tx)
  purchase = Purchase { buyer_id: buyer.id, description, amount, at: tx.now }
  @purchases.insert(tx.new_id(), purchase)
}

pub fn State.correct_purchase(
  edit self,
  tx: saved_state.Tx,
  id: Str,
  description: Description,
  amount: Payment,
) {
  purchase = @purchase_to_change(actor(tx), id)
  @purchases.put(id, Purchase { ..purchase, description, amount })
}

pub fn State.remove_purchase(edit self, tx: saved_state.Tx, id: Str) {
  _ = @purchase_to_change(actor(tx), id)
  @purchases.remove(id)
}
