// The ways in which the private tables can change.
part of state

pub fn State.add_cup(edit self, edit tx: saved_state.Tx) -> Text {
  id = tx.new_id()
  @cups.insert(id, Cup { drinker_id: tx.user_id, at: tx.now })
  id
}
