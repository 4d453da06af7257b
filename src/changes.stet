// The ways in which the private tables can change.
part of state

pub fn State.add_cup(edit self, edit tx: saved_state.Tx) -> Text {
  drinker = actor(tx)
  id = tx.new_id()
  @cups.insert(id, Cup { drinker_id: drinker.id, at: tx.now })
  id
}
