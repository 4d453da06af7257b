// A keeper's counts of the cupboard.
import calls { Edit, Seen }
import server/backend { Request, Tx, User }
import ../share/costs { Books }
import ../share/money { Payment, Value }
import ./directory { read_with_names }
import ./purchases { ListedPurchase }
import ./state { Member, State, viewer }

// What a count depends on. It has each purchase's id and amount, since one purchase can take
// another's place and leave the total as it was.
pub data Basis { books: Books, amounts: List<(Text, Payment)> }

fn Basis.new(db: State, member: Member) -> Basis {
  books = db.open_books(member)
  amounts = db.purchases_in(member, books.number).map(((id, purchase)) => (id, purchase.amount))
  Basis { books, amounts }
}

pub data CountSheet { basis: Basis, cups: Int, purchases: List<ListedPurchase> }

export query sheet(user: User, request: Request) -> CountSheet {
  member = viewer(user)
  member.check_may_count()
  read_with_names(request, member, (db, names) => CountSheet {
    basis: Basis(db, member),
    cups: db.office_open_cups(member),
    purchases: purchases.listed_in(db, names, member, db.open_period()),
  })
}

// The keeper has to have seen the books as they are, or else two keepers could each close a period
// with one count, or a count could miss what has just been put in the cupboard. The cups aren't
// part of that, so a busy coffee machine can't hold up a count.
export mutation save(user: User, edit db: State, edit tx: Tx, seen: Seen<Basis>, closing: Value) {
  // What the keeper entered is saved, for the period that they were counting.
  claim if succeeds {
    db.closing_stock(seen.value.books.number) == closing
      and db.open_period() == seen.value.books.number + 1
  }

  member = viewer(user)
  member.check_may_count()
  basis = Basis(db, member)
  reason = if seen.value.books.number == basis.books.number {
    "The figures changed while you were counting. Check that your count still fits them, and save it again."
  } else {
    "Someone else has just counted the cupboard, so your count wasn't saved."
  }

  seen.check_unchanged(basis, message: reason)
  db.save_count(tx, closing)
}

export mutation correct(
  user: User,
  edit db: State,
  edit tx: Tx,
  number: Int,
  change: Edit<Value>,
) -> Value {
  // What the keeper entered is saved, and only in place of the count that they saw.
  claim every shown: Value {
    every entered: Value {
      if succeeds and identical(change, Edit.of(shown, entered)) {
        (old db).closing_stock(number) == shown
          and db.closing_stock(number) == entered
          and result == entered
      }
    }
  }

  member = viewer(user)
  member.check_may_count()
  closing = change.over(db.visible_period(member, number).costs.closing)
  db.correct_count(tx, number, closing)
  closing
}
