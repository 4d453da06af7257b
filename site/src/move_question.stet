// Asking before a purchase is moved to the period before.
import widgets/dialog
import ../../src/listed_purchases { Destination, Details, ListedPurchase }
import ./amounts { money_text }

pub fn confirm_move(purchase: ListedPurchase, destination: Destination) -> Bool {
  await dialog.confirm(
    "Move “{purchase.details.description}” to period {destination.period}?",
    detail: "The {money_text(purchase.details.amount)} that {purchase.buyer} paid will count in that period, and its charges will be worked out afresh. It can't be moved back. {count_warning(purchase.details, destination)}",
    accept: "Move to the period before",
  )
}

fn count_warning(details: Details, destination: Destination) -> Text {
  stays = "The count stays as it was entered, and needs correcting if it left this purchase out."
  packs = details.packs else return stays
  item = details.description.trim()
  lack: Text = match destination.packs_left {
    none => "no row for “{item}”"
    some(left) if left == 0 => "no “{item}” left"  // as after moving an earlier receipt for it
    some(_) => return stays
  }

  "{stays} That count has {lack}, so {all_of(packs)} will be charged as used unless it's corrected."
}

fn all_of(packs: Int) -> Text {
  match packs {
    1 => "the whole pack"
    2 => "both packs"
    else => "all {packs} packs"
  }
}
