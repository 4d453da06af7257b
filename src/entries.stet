// The ledger's entries, as they follow from the saved rows.
part of state

fn State.entries(self) -> List<Entry> { @purchase_entries() + @charge_entries() }

fn State.purchase_entries(self) -> List<Entry> {
  @purchases.all().values().map(purchase => Entry {
    member_id: purchase.buyer_id,
    amount: purchase.amount,
    reason: :purchase(purchase.description),
    period: purchase.period,
    at: purchase.at,
  })
}

fn State.charge_entries(self) -> List<Entry> {
  @periods.all().to_list().flat_map(((number, closed)) => closed.shares.map(share => Entry {
    member_id: share.member_id,
    amount: -share.charge,
    reason: :cups(share.cups),
    period: number,
    at: closed.counted.at,
  }))
}
