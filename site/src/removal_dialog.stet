// Asking before a purchase is removed.
import calls { Seen }
import widgets/dialog
import ../../src/listed_purchases { Details, ListedPurchase }
import ../../src/purchases
import ./amounts { money_text }

// A purchase as it was when Remove was pressed, whatever the page hears later.
pub data Removal { purchase: ListedPurchase, seen: Seen<Details> }

// This isn't `dialog.confirm`, which would close if a count or a move took away the purchase's
// buttons.
pub view RemovalDialog(removal: Removal, on.close) {
  fn remove() {
    Removal { purchase, seen } = copy removal
    on.close()

    // allow(unchecked-edit): this is the copy that the question shows, which no refresh changes.
    await Server.purchases.remove(purchase.id, seen, Seen.of(purchase.place))
  }

  <dialog.AlertDialog
    class="confirm"
    aria-labelledby="removal-title"
    aria-describedby="removal-effect"
    on.close={on.close()}
  >
    <h2 id="removal-title">"Remove “{removal.purchase.details.description}”?"</h2>
    <p id="removal-effect">{effect_of_removing(removal.purchase)}</p>
    <div class="confirm-buttons">
      <button type="button" autofocus on.click={on.close()}>"Cancel"</button>
      <button type="button" class="danger" on.click={await remove()}>"Remove"</button>
    </div>
  </dialog.AlertDialog>
}

fn effect_of_removing(purchase: ListedPurchase) -> Text {
  credit: Text =
    "{purchase.buyer} will no longer be credited with {money_text(purchase.details.amount)}."
  if not purchase.place.is_counted { return credit }
  "{credit} It was counted in period {purchase.place.period}, whose charges will be worked out afresh. Only its buyer could record it again."
}
