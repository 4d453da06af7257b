// The ledger's entries, as they follow from the saved rows.
part of state

fn State.entries(self) -> List<Entry> {
  @purchase_entries() + @charge_entries() + @repayment_entries()
}

fn State.purchase_entries(self) -> List<Entry> {
  @purchases.all().values().map(purchase => Entry {
    member_id: purchase.buyer_id,
    amount: purchase.amount,
    reason: :purchase(purchase.description),
    period: purchase.period,
    at: purchase.at,
  })
}

fn State.charge_entries(self) -> List<Entry> {
  @periods.all().to_list().flat_map(((number, closed)) => closed.shares.map(share => Entry {
    member_id: share.member_id,
    amount: -share.charge,
    reason: :cups(share.cups),
    period: number,
    at: closed.counted.at,
  }))
}

fn State.repayment_entries(self) -> List<Entry> {
  @repayments.all().to_list().flat_map(((id, repayment)) => repayment.entries(id))
}

fn Repayment.entries(self, id: Str) -> List<Entry> {
  // A repayment only moves money from one balance to another.
  claim result.sum(entry => entry.amount) == 0

  paid = Entry {
    member_id: @payer_id,
    amount: @amount,
    reason: :paid(@payee_id),
    period: @period,
    at: @at,
  }

  was_paid = Entry {
    ..paid,
    member_id: @payee_id,
    amount: -@amount,
    reason: :was_paid(@payer_id, id),
  }

  [paid, was_paid]
}
