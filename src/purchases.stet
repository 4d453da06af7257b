// The supplies that members have bought for the cupboard.
import calls { Edit, Seen }
import fields
import text_search
import extra/data_table { Query, ServerPage }
import server/backend { Request, Tx, User }
import ../share/money { Payment }
import ../share/stock { Count, Packs, Quantity }
import ./directory { Directory, read_with_names }
import ./state { Member, Purchase, State, viewer }
import ./text_keys { item_key }

pub type Description = state.Description

// What a buyer enters.
pub data Details { description: Description, amount: Payment, packs: Packs? = none }

pub Details is fields.Fields

fn Details.new(purchase: Purchase) -> Details {
  Details { description: purchase.description, amount: purchase.amount, packs: purchase.packs }
}

// Where a purchase stands, which decides whether removing it changes anyone's charges.
pub data Place { period: Int, is_counted: Bool }

fn Place.new(db: State, purchase: Purchase) -> Place {
  Place { period: purchase.period, is_counted: purchase.period < db.open_period() }
}

// The period before a purchase's own. `packs_left` is what that period's count has of its item, or
// none if there's no such row.
pub data Destination { period: Int, packs_left: Quantity? }

fn Destination.new(purchase: Purchase, last_count: Count) -> Destination {
  Destination {
    period: purchase.period - 1,
    packs_left: if purchase.packs is none {
      none
    } else {
      last_count.left_of(item_key(purchase.description))
    },
  }
}

pub data ListedPurchase {
  key id: Text,
  details: Details,
  buyer: Text,
  at: Moment,
  place: Place,
  may_change: Bool,
  may_move_to: Destination?,
}

pub ListedPurchase is fields.Fields

fn listed(
  db: State,
  names: Directory,
  member: Member,
  rows: [(Text, Purchase)],
) -> List<ListedPurchase> {
  last_count = db.last_count(member)
  rows.map(((id, purchase)) => ListedPurchase {
    id,
    details: Details(purchase),
    buyer: names.of(purchase.buyer_id),
    at: purchase.at,
    place: Place(db, purchase),
    may_change: db.purchase_refusal(member, purchase) is none,
    may_move_to: if db.move_refusal(member, purchase) is none {
      Destination(purchase, last_count)
    } else {
      none
    },
  })
}

pub fn listed_in(db: State, names: Directory, member: Member, number: Int) -> List<ListedPurchase> {
  listed(db, names, member, db.purchases_in(member, number))
}

// A huge search or sort order is slow to read, so this keeps only the start of each. That's still
// more than a purchase's description and its buyer's name and address together.
fn shortened(query: Query) -> Query {
  Query { search: query.search.first_bytes(1_000), sort: query.sort.first_bytes(1_000) }
}

// Gives one page of the purchases that match a search. The newest come first, unless the query asks
// for another order.
export query list(user: User, request: Request, query: Query) -> ServerPage<ListedPurchase> {
  member = viewer(user)
  read_with_names(request, member, (db, names) => matching_page(db, names, member, query))
}

fn matching_page(
  db: State,
  names: Directory,
  member: Member,
  query: Query,
) -> ServerPage<ListedPurchase> {
  wanted = shortened(query)
  words = wanted.search_words()
  var found = listed(db, names, member, db.all_purchases(member))
  found.retain(
    row => words.all(word => text_search.contains("{row.details.description} {row.buyer}", word))
  )

  order = wanted.order("-at")
  if order.field == "details.amount" { found.sort_by(row => -row.details.amount.units) }
  if not order.is_descending { found.reverse() }
  query.page_of(found)
}

// The open period's items, for the form to suggest.
export query item_names(user: User, db: State) -> List<Text> {
  db.open_cupboard(viewer(user)).names.values()
}

export mutation add(edit db: State, edit tx: Tx, details: Details) {
  // The buyer is credited with what they entered, and no other balance moves.
  claim every id: Text {
    credit = if succeeds and id == tx.user_id { details.amount.units } else { 0 }
    db.balance_in_cents(id) == (old db).balance_in_cents(id) + credit
  }

  db.add_purchase(edit tx, details.description, details.amount, details.packs)
}

export mutation correct(
  user: User,
  edit db: State,
  edit tx: Tx,
  id: Text,
  change: Edit<Details>,
) -> Details {
  // What was entered is saved, only in place of what was shown, and no other purchase changes.
  claim every shown: Details {
    every entered: Details {
      if succeeds and identical(change, Edit.of(shown, entered)) {
        (old db).saved_purchase(id) is some(was)
          and was.description == shown.description
          and was.amount == shown.amount
          and was.packs == shown.packs
          and db.saved_purchase(id) == Purchase {
            ..was,
            description: entered.description,
            amount: entered.amount,
            packs: entered.packs,
          }
      }
    }
  }

  claim every other: Text {
    other == id or db.saved_purchase(other) == (old db).saved_purchase(other)
  }

  details = change.over(Details(db.purchase_to_change(viewer(user), id)))
  db.correct_purchase(tx, id, details.description, details.amount, details.packs)
  details
}

// `place` is where the purchase stood when they were asked about removing it.
export mutation remove(
  user: User,
  edit db: State,
  edit tx: Tx,
  id: Text,
  seen: Seen<Details>,
  place: Seen<Place>,
) {
  // Just that purchase goes.
  claim if succeeds {
    every other: Text {
      db.saved_purchase(other) == if other == id { none } else { (old db).saved_purchase(other) }
    }
  }

  // No period's charges change, unless they were told that the purchase was counted in it.
  claim every number: Int {
    (place.value.is_counted and number == place.value.period)
      or db.saved_period(number) == (old db).saved_period(number)
  }

  member = viewer(user)
  check_still_at(place, Place(db, db.recorded_purchase(member, id)))
  seen.check_unchanged(Details(db.purchase_to_change(member, id)))
  db.remove_purchase(tx, id)
}

fn check_still_at(shown: Seen<Place>, now: Place) {
  event = if now.period == shown.value.period { "counted in" } else { "moved to" }
  shown.check_unchanged(
    now,
    message: "That purchase has just been {event} period {now.period}, so it wasn't removed. Only a keeper can remove a counted purchase, and only until the next count.",
  )
}

// For a purchase that was already in the cupboard at the last count.
export mutation move(user: User, edit db: State, edit tx: Tx, id: Text, seen: Seen<Details>) {
  // The purchase that was shown goes from the open period to the one before, and is otherwise as it
  // was. No other purchase changes.
  claim if succeeds {
    (old db).saved_purchase(id) is some(was)
      and was.description == seen.value.description
      and was.amount == seen.value.amount
      and was.packs == seen.value.packs
      and was.period == db.open_period()
      and db.saved_purchase(id) == Purchase { ..was, period: was.period - 1 }
  }

  claim every other: Text {
    other == id or db.saved_purchase(other) == (old db).saved_purchase(other)
  }

  // Nobody gains or loses credit, so a balance only moves by what its owner is charged.
  claim every member_id: Text {
    db.balance_in_cents(member_id) + db.cents_charged_to(member_id)
      == (old db).balance_in_cents(member_id) + (old db).cents_charged_to(member_id)
  }

  // One period gains just what the other loses.
  claim if succeeds {
    (open, cents) = (db.open_period(), seen.value.amount.units)
    db.cents_bought_in(open - 1) == (old db).cents_bought_in(open - 1) + cents
      and db.cents_bought_in(open) == (old db).cents_bought_in(open) - cents
  }

  seen.check_unchanged(Details(db.purchase_to_move(viewer(user), id)))
  db.move_purchase(tx, id)
}
