// Asking before a purchase is removed.
import calls { Seen }
import widgets/dialog
import ../../src/purchases { Details, ListedPurchase }
import ./amounts { money_text }

// A purchase as it was when Remove was pressed, whatever the page hears later.
pub data Removal { purchase: ListedPurchase, seen: Seen<Details> }

// A screen draws this, since a count or a move can take away a purchase's buttons. `dialog.confirm`
// would go with them, and the server would never get to say why the removal is refused.
pub view RemovalDialog(edit removal: Removal?) {
  fn remove() {
    Removal { purchase, seen } = @removal.take() else return

    // allow(unchecked-edit): this is the copy that the question shows, which no refresh changes.
    await Server.purchases.remove(purchase.id, seen, Seen.of(purchase.place))
  }

  if @removal is some(asked) {
    <dialog.AlertDialog
      class="confirm"
      aria-labelledby="removal-title"
      aria-describedby="removal-effect"
      on.close={@removal = none}
    >
      <h2 id="removal-title">"Remove “{asked.purchase.details.description}”?"</h2>
      <p id="removal-effect">{effect_of_removing(asked.purchase)}</p>
      <div class="confirm-buttons">
        <button type="button" autofocus on.click={@removal = none}>"Cancel"</button>
        <button type="button" class="danger" on.click={await remove()}>"Remove"</button>
      </div>
    </dialog.AlertDialog>
  }
}

fn effect_of_removing(purchase: ListedPurchase) -> Text {
  credit: Text =
    "{purchase.buyer} will no longer be credited with {money_text(purchase.details.amount)}."
  if not purchase.place.is_counted { return credit }
  "{credit} It was counted in period {purchase.place.period}, whose charges will be worked out afresh. Only its buyer could record it again."
}
