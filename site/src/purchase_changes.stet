// Correcting, moving and removing a purchase. A screen that lists purchases makes one
// `purchase_changes`, gives it to each row's buttons, and draws its prompts once.
import calls { deciding_on }
import icons { Icon }
import widgets/toasts
import ../../src/listed_purchases { Destination, Details, ListedPurchase }
import ../../src/purchases
import ./move_question { confirm_move }
import ./purchase_forms { CorrectionDialog }
import ./recount_offer { RecountOffer }
import ./removal_dialog { Removal, RemovalDialog }

// `listed` is the purchases that the screen is showing.
pub helper purchase_changes(listed: List<ListedPurchase>) {
  var correction_id: Text? = none
  var asked_removal: Removal? = none
  var last_destination: Int? = none

  pub live correction = listed.first_where(it => it.may_change and it.id == @correction_id)
  pub live removal = @asked_removal
  pub live moved_to = @last_destination

  // A correction ends when its buttons go, and doesn't come back with them.
  task end_correction {
    run while @correction_id is not none and @correction is none

    @correction_id = none
  }

  pub fn correct(purchase: ListedPurchase) { @correction_id = purchase.id }

  // The question ends when its button goes.
  pub fn move(purchase: ListedPurchase, destination: Destination, decision: deciding_on<Details>) {
    if not await confirm_move(purchase, destination) { return }
    await Server.purchases.move(purchase.id, decision.seen)
    toasts.show("Moved to period {destination.period}.", kind: :success)
    @last_destination = destination.period
  }

  // The question outlasts its button, so that the server can say why a removal is refused.
  pub fn remove(purchase: ListedPurchase, decision: deciding_on<Details>) {
    @asked_removal = Removal { purchase, seen: decision.seen }
  }

  pub fn close_dialog() { (@correction_id, @asked_removal) = (none, none) }
  pub fn dismiss_offer() { @last_destination = none }
}

pub view PurchaseButtons(purchase: ListedPurchase, changes: purchase_changes) {
  live decision = deciding_on(purchase.details)
  live description = purchase.details.description

  <div class="row-buttons">
    if purchase.destination is some(destination) {
      <button
        class="ghost icon small"
        aria-label="Move {@description} to the period before"
        data-tip="Move to the period before"
        on.click={await changes.move(purchase, destination, @decision)}
      >
        <Icon name={icons.calendar_arrow_up}/>
      </button>
    }
    <button
      class="ghost icon small"
      aria-label="Correct {@description}"
      on.click={changes.correct(purchase)}
    >
      <Icon name={icons.pencil}/>
    </button>
    <button
      class="ghost icon small"
      aria-label="Remove {@description}"
      on.click={changes.remove(purchase, @decision)}
    >
      <Icon name={icons.trash_2}/>
    </button>
  </div>
}

// This goes below the screen's heading, where the offer after a move is shown.
pub view PurchasePrompts(changes: purchase_changes) {
  if changes.moved_to is some(number) {
    <RecountOffer number={number} on.dismiss={changes.dismiss_offer()}/>
  }
  if changes.correction is some(purchase) {
    <CorrectionDialog purchase={purchase} on.close={changes.close_dialog()}/>
  }
  if changes.removal is some(removal) {
    <RemovalDialog removal={removal} on.close={changes.close_dialog()}/>
  }
}
