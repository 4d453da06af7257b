// Money that one member has handed to another, as when someone settles up before leaving.
import calls
import server/backend { Tx, User }
import ../share/money { Payment }
import ./directory { in_full }
import ./membership { Membership }
import ./state { database, State, viewer }

// A wrong choice moves money, so `name` always has the address too.
pub data Coworker { id: Text, name: Text }

export query coworkers(user: User) -> List<Coworker> {
  _ = viewer(user)
  db = database.state()
  database.members()
    .list().items
    .filter(it => Membership(it).is_in_fund)
    .map(it => Coworker { id: it.id, name: in_full(db, it) })
}

export mutation add(
  user: User,
  edit db: State,
  edit tx: Tx,
  payee_id: Text,
  payer_id: Text,
  amount: Payment,
) {
  // The amount moves from the payee's balance to the payer's, and no other balance moves.
  claim if succeeds {
    every id: Text {
      credit = if id == payer_id {
        amount.units
      } else if id == payee_id {
        -amount.units
      } else {
        0
      }

      db.balance_in_cents(id) == (old db).balance_in_cents(id) + credit
    }
  }

  viewer(user).check_may_record_payment_to(payee_id)
  for id in [payee_id, payer_id] {
    if not (tx.members.get(id) is some(person) and Membership(person).is_in_fund) {
      fail calls.invalid("That person isn't in the fund.")
    }
  }

  db.add_repayment(edit tx, payee_id, payer_id, amount)
}

export mutation remove(edit db: State, edit tx: Tx, id: Text) {
  // Just that repayment goes.
  claim if succeeds {
    every other: Text {
      db.saved_repayment(other) == if other == id { none } else { (old db).saved_repayment(other) }
    }
  }

  db.remove_repayment(tx, id)
}
