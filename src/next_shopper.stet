// Who is asked to shop next, as that follows from the saved rows. turns.stet has the rule itself.
part of state

// Every member may know who is furthest behind, but not by how much.
pub fn State.next_shopper_id(self, _member: Member, active_ids: [Text]) -> Text? {
  // If anyone drinks or owes, one of them is asked who is at least as far behind.
  claim every id in active_ids {
    if @is_drinker(id) or @balance_in_cents(id) < 0 {
      result is some(asked) and @balance_in_cents(asked) <= @balance_in_cents(id)
    }
  }

  claim if result is some(asked) {
    active_ids.has(asked) and (@is_drinker(asked) or @balance_in_cents(asked) < 0)
  }

  (balances, charged_ids) = (ledger.balances(@entries()), @charged_ids())
  candidates = active_ids.map(id => turns.Candidate {
    id,
    balance: balances.get(id) else 0,
    has_drunk: charged_ids.has(id) or @has_open_cups(id),
  })

  turns.furthest_behind(candidates)?.id
}

// Everyone whom a count has charged.
fn State.charged_ids(self) -> Set<Text> {
  claim every id: Text { result.has(id) == @was_charged(id) }

  Set.of(@periods.all().to_list().flat_map(((_, it)) => it.shares.map(share => share.member_id)))
}

fn State.has_open_cups(self, member_id: Str) -> Bool {
  claim result == @drank_in(member_id, @periods.size() + 1)

  not @cups.all_with_key(it => it.drinker, (@open_period(), member_id)).to_list().is_empty()
}
