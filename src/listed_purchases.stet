// A purchase as the page lists it, with what the questions about moving or removing it need.
import fields
import ../share/money { Payment }
import ../share/stock { Count, Packs, Quantity }
import ./directory { Directory }
import ./state { Member, Purchase, State }
import ./text_keys { item_key }

pub type Description = state.Description

// What a buyer enters.
pub data Details { description: Description, amount: Payment, packs: Packs? = none }

pub Details is fields.Fields

pub fn Details.new(purchase: Purchase) -> Details {
  Details { description: purchase.description, amount: purchase.amount, packs: purchase.packs }
}

// Where a purchase stands, which decides whether removing it changes anyone's charges.
pub data Place { period: Int, is_counted: Bool }

pub fn Place.new(db: State, purchase: Purchase) -> Place {
  Place { period: purchase.period, is_counted: purchase.period < db.open_period() }
}

// The period before a purchase's own. `packs_left` is what that period's count has of its item, or
// none if there's no such row.
pub data Destination { period: Int, packs_left: Quantity? }

fn Destination.new(purchase: Purchase, last_count: Count) -> Destination {
  Destination {
    period: purchase.period - 1,
    packs_left: if purchase.packs is none {
      none
    } else {
      last_count.left_of(item_key(purchase.description))
    },
  }
}

// `destination` is none unless the reader may move it.
pub data ListedPurchase {
  key id: Text,
  details: Details,
  buyer: Text,
  at: Moment,
  place: Place,
  may_change: Bool,
  destination: Destination?,
}

pub ListedPurchase is fields.Fields

pub fn listed(
  db: State,
  names: Directory,
  member: Member,
  rows: [(Text, Purchase)],
) -> List<ListedPurchase> {
  last_count = db.last_count(member)
  rows.map(((id, purchase)) => ListedPurchase {
    id,
    details: Details(purchase),
    buyer: names.of(purchase.buyer_id),
    at: purchase.at,
    place: Place(db, purchase),
    may_change: db.purchase_refusal(member, purchase) is none,
    destination: if db.move_refusal(member, purchase) is none {
      Destination(purchase, last_count)
    } else {
      none
    },
  })
}

pub fn listed_in(db: State, names: Directory, member: Member, number: Int) -> List<ListedPurchase> {
  listed(db, names, member, db.purchases_in(member, number))
}
