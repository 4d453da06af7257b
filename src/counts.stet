// A keeper's counts of the cupboard.
import calls { Edit, Seen }
import codec
import sha256
import server/backend { Request, Tx, User }
import ../share/costs { Books }
import ../share/money { Payment }
import ../share/stock { Count, Cupboard, NamedCupboard }
import ./directory { read_with_names }
import ./listed_purchases { ListedPurchase, listed_in }
import ./state { Member, State, viewer }

// What a count depends on. It has each purchase's id and amount, since one purchase can take
// another's place and leave the total as it was. It has only a digest of the packs, since the page
// sends it back, and a busy period's wouldn't fit in a request.
pub data Basis { books: Books, amounts: List<(Text, Payment)>, packs_digest: Text }

fn Basis.new(db: State, member: Member, cupboard: Cupboard) -> Basis {
  books = db.open_books(member)
  amounts = db.purchases_in(member, books.number).map(((id, purchase)) => (id, purchase.amount))
  Basis { books, amounts, packs_digest: digest_of(db.last_count(member), cupboard) }
}

// Neither has an item's spelling, so mending that doesn't hold up a count. An id has no newline.
fn digest_of(last: Count, cupboard: Cupboard) -> Text {
  var hash = sha256.Sha256()
  for row in last.rows { hash.add("row {row.left else 0} {row.item_id}\n") }
  for item in cupboard.items {
    hash.add("item {item.id}\n")
    for lot in item.lots {
      hash.add("lot {lot.purchase_id} {lot.amount} {lot.packs} {lot.had}\n")
    }
  }

  codec.hex(hash.digest())
}

pub data CountSheet {
  basis: Basis,
  stock: NamedCupboard,
  cups: Int,
  purchases: List<ListedPurchase>,
}

export query sheet(user: User, request: Request) -> CountSheet {
  member = viewer(user)
  member.check_may_count()
  read_with_names(request, member, (db, names) => {
    stock = db.open_cupboard(member)
    CountSheet {
      basis: Basis(db, member, stock.cupboard),
      stock,
      cups: db.office_open_cups(member),
      purchases: listed_in(db, names, member, db.open_period()),
    }
  })
}

// The keeper has to have seen the books as they are, or else two keepers could each close a period
// with one count, or a count could miss what has just been put in the cupboard. The cups aren't
// part of that, so a busy coffee machine can't hold up a count.
export mutation save(user: User, edit db: State, edit tx: Tx, seen: Seen<Basis>, count: Count) {
  // What the keeper entered is saved, for the period that they were counting.
  claim if succeeds {
    db.saved_cupboard(seen.value.books.number) is some(saved)
      and saved.holds(count)
      and db.open_period() == seen.value.books.number + 1
  }

  member = viewer(user)
  member.check_may_count()
  basis = Basis(db, member, db.open_cupboard(member).cupboard)
  reason = if seen.value.books.number == basis.books.number {
    "The figures changed while you were counting. Check that your count still fits them, and save it again."
  } else {
    "Someone else has just counted the cupboard, so your count wasn't saved."
  }

  seen.check_unchanged(basis, message: reason)
  db.save_count(tx, count)
}

export mutation correct(
  user: User,
  edit db: State,
  edit tx: Tx,
  number: Int,
  change: Edit<Count>,
) -> Count {
  // What the keeper entered is saved, and only in place of the count that they saw.
  claim every shown: Count {
    every entered: Count {
      if succeeds and identical(change, Edit.of(shown, entered)) {
        (old db).saved_cupboard(number) is some(was)
          and was.count() == shown
          and db.saved_cupboard(number) is some(saved)
          and saved.holds(entered)
          and result == entered
      }
    }
  }

  member = viewer(user)
  member.check_may_count()
  count = change.over(db.counted_cupboard(member, number).cupboard.count())
  db.correct_count(tx, number, count)
  count
}
