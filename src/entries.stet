// The ledger's entries, as they follow from the saved rows.
part of state

fn State.entries(self) -> List<Entry> {
  claim every id: Text { ledger.cents_for(result, id) == @balance_in_cents(id) }
  claim ledger.cents_in(result) == @cents_bought() - @cents_charged()

  @purchase_entries() + @charge_entries() + @repayment_entries()
}

fn State.purchase_entries(self) -> List<Entry> {
  claim every id: Text { ledger.cents_for(result, id) == @cents_bought_by(id) }
  claim ledger.cents_in(result) == @cents_bought()

  @purchases.all().values().map(purchase => Entry {
    member_id: purchase.buyer_id,
    amount: purchase.amount,
    reason: :purchase(purchase.description, purchase.packs),
    period: purchase.period,
    at: purchase.at,
  })
}

fn State.charge_entries(self) -> List<Entry> {
  claim every id: Text { ledger.cents_for(result, id) == -@cents_charged_to(id) }
  claim ledger.cents_in(result) == -@cents_charged()

  rows = @periods.all().to_list()
  var found = List<Entry>()
  for done, (number, closed) in rows {
    invariant ledger.cents_in(found) == -rows[..done].sum(((_, it)) => charged_in(it))
    invariant every id: Text {
      ledger.cents_for(found, id) == -rows[..done].sum(((_, it)) => charged_to(it, id))
    }

    found.append(charges_in(number, closed))
  }

  found
}

fn charges_in(number: Int, closed: Period) -> List<Entry> {
  claim every id: Text { ledger.cents_for(result, id) == -charged_to(closed, id) }

  closed.shares.map(share => Entry {
    member_id: share.member_id,
    amount: -share.charge,
    reason: :cups(share.cups),
    period: number,
    at: closed.counted.at,
  })
}

fn State.repayment_entries(self) -> List<Entry> {
  claim every id: Text { ledger.cents_for(result, id) == @cents_repaid_by(id) }
  claim ledger.cents_in(result) == 0

  rows = @repayments.all().to_list()
  var found = List<Entry>()
  for done, (repayment_id, repayment) in rows {
    invariant every id: Text {
      ledger.cents_for(found, id) == rows[..done].sum(((_, it)) => it.cents_for(id))
    }

    found.append(repayment.entries(repayment_id))
  }

  found
}

fn Repayment.entries(self, id: Str) -> List<Entry> {
  // A repayment only moves money from one balance to another.
  claim result.sum(entry => entry.amount) == 0
  claim every member_id: Text { ledger.cents_for(result, member_id) == @cents_for(member_id) }

  paid = Entry {
    member_id: @payer_id,
    amount: @amount,
    reason: :paid(@payee_id),
    period: @period,
    at: @at,
  }

  was_paid = Entry {
    ..paid,
    member_id: @payee_id,
    amount: -@amount,
    reason: :was_paid(@payer_id, id),
  }

  [paid, was_paid]
}
