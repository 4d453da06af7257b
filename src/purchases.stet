// The calls on the supplies that members have bought for the cupboard.
import calls { Edit, Seen }
import extra/data_table { Query, ServerPage }
import server/backend { Request, Tx, User }
import ./directory { read_with_names }
import ./listed_purchases { Details, ListedPurchase, Place, listed }
import ./purchase_search { matching_page }
import ./state { Purchase, State, viewer }

export query list(user: User, request: Request, query: Query) -> ServerPage<ListedPurchase> {
  member = viewer(user)
  read_with_names(request, member, (db, names) => {
    matching_page(listed(db, names, member, db.all_purchases(member)), query)
  })
}

// The open period's items, for the form to suggest.
export query item_names(user: User, db: State) -> List<Text> {
  db.open_cupboard(viewer(user)).names.values()
}

export mutation add(edit db: State, edit tx: Tx, details: Details) {
  // The buyer is credited with what they entered, and no other balance moves.
  claim every id: Text {
    credit = if succeeds and id == tx.user_id { details.amount.units } else { 0 }
    db.balance_in_cents(id) == (old db).balance_in_cents(id) + credit
  }

  db.add_purchase(edit tx, details.description, details.amount, details.packs)
}

// The claims use these and not `Details.new`, so that they'd notice a slip in that.
spec fn with_details(purchase: Purchase, details: Details) -> Purchase {
  Details { description, amount, packs } = details
  Purchase { ..purchase, description, amount, packs }
}

spec fn has_details(purchase: Purchase, details: Details) -> Bool {
  purchase == with_details(purchase, details)
}

export mutation correct(
  user: User,
  edit db: State,
  edit tx: Tx,
  id: Text,
  change: Edit<Details>,
) -> Details {
  // What was entered is saved, only in place of what was shown, and no other purchase changes.
  claim every shown: Details {
    every entered: Details {
      if succeeds and identical(change, Edit.of(shown, entered)) {
        (old db).saved_purchase(id) is some(was)
          and has_details(was, shown)
          and db.saved_purchase(id) == with_details(was, entered)
      }
    }
  }

  claim every other: Text {
    other == id or db.saved_purchase(other) == (old db).saved_purchase(other)
  }

  details = change.over(Details(db.purchase_to_change(viewer(user), id)))
  db.correct_purchase(tx, id, details.description, details.amount, details.packs)
  details
}

// `place` is where the purchase stood when they were asked about removing it.
export mutation remove(
  user: User,
  edit db: State,
  edit tx: Tx,
  id: Text,
  seen: Seen<Details>,
  place: Seen<Place>,
) {
  // Just that purchase goes.
  claim if succeeds {
    every other: Text {
      db.saved_purchase(other) == if other == id { none } else { (old db).saved_purchase(other) }
    }
  }

  // No period's charges change, unless they were told that the purchase was counted in it.
  claim every number: Int {
    (place.value.is_counted and number == place.value.period)
      or db.saved_period(number) == (old db).saved_period(number)
  }

  member = viewer(user)
  check_still_at(place, Place(db, db.recorded_purchase(member, id)))
  seen.check_unchanged(Details(db.purchase_to_change(member, id)))
  db.remove_purchase(tx, id)
}

fn check_still_at(shown: Seen<Place>, now: Place) {
  event = if now.period == shown.value.period { "counted in" } else { "moved to" }
  shown.check_unchanged(
    now,
    message: "That purchase has just been {event} period {now.period}, so it wasn't removed. Only a keeper can remove a counted purchase, and only until the next count.",
  )
}

// For a purchase that was already in the cupboard at the last count.
export mutation move(user: User, edit db: State, edit tx: Tx, id: Text, seen: Seen<Details>) {
  // The purchase that was shown goes from the open period to the one before, and is otherwise as it
  // was. No other purchase changes.
  claim if succeeds {
    (old db).saved_purchase(id) is some(was)
      and has_details(was, seen.value)
      and was.period == db.open_period()
      and db.saved_purchase(id) == Purchase { ..was, period: was.period - 1 }
  }

  claim every other: Text {
    other == id or db.saved_purchase(other) == (old db).saved_purchase(other)
  }

  // Nobody gains or loses credit, so a balance only moves by what its owner is charged.
  claim every member_id: Text {
    db.balance_in_cents(member_id) + db.cents_charged_to(member_id)
      == (old db).balance_in_cents(member_id) + (old db).cents_charged_to(member_id)
  }

  // One period gains just what the other loses.
  claim if succeeds {
    (open, cents) = (db.open_period(), seen.value.amount.units)
    db.cents_bought_in(open - 1) == (old db).cents_bought_in(open - 1) + cents
      and db.cents_bought_in(open) == (old db).cents_bought_in(open) - cents
  }

  seen.check_unchanged(Details(db.purchase_to_move(viewer(user), id)))
  db.move_purchase(tx, id)
}
