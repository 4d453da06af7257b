// Recording a purchase, and correcting, moving or removing one.
import calls
import editing { Draft }
import icons { Icon }
import text_search
import widgets/combobox
import widgets/dialog
import widgets/toasts
import ../../src/purchases { Description, Destination, Details, ListedPurchase }
import ./amounts { MoneyField, money_text }
import ./form_dialog { FormButtons, FormDialog }
import ./layout { Field }
import ./removal_dialog { Removal }

pub view NewPurchaseButton(...button) {
  var is_open = false

  <button on.click={@is_open = true} ...><Icon name={icons.receipt}/>"Record a purchase"</button>
  if @is_open { <NewPurchaseDialog on.close={@is_open = false}/> }
}

view NewPurchaseDialog(on.close) {
  var draft = Draft<Details>.blank()

  <FormDialog title="What did you bring in?" on.close={on.close()}>
    <form
      edits={edit @draft}
      key="new-purchase"
      on.submit={
        await Server.purchases.add(form)
        form.reset()
        toasts.show("Thank you! That's been added to your balance.", kind: :success)
        on.close()
      }
    >
      <PurchaseFields details={edit @draft}/>
      <FormButtons label="Save purchase" on.cancel={on.close()}/>
    </form>
  </FormDialog>
}

// `on.move` is given the period that the purchase has been moved to.
pub view PurchaseButtons(purchase: ListedPurchase, on.move: Int, on.remove: Removal) {
  live decision = calls.deciding_on(purchase.details)
  live description = purchase.details.description
  var is_correcting = false

  fn move_to(destination: Destination) {
    number = destination.period
    is_sure = await dialog.confirm(
      "Move “{@description}” to period {number}?",
      detail: "The {money_text(purchase.details.amount)} that {purchase.buyer} paid will count in that period, and its charges will be worked out afresh. It can't be moved back. {count_warning(purchase.details, destination)}",
      accept: "Move to the period before",
    )
    if not is_sure { return }
    await Server.purchases.move(purchase.id, @decision.seen)
    toasts.show("Moved to period {number}.", kind: :success)
    await on.move(number)
  }

  <div class="row-buttons">
    if purchase.may_move_to is some(destination) {
      <button
        class="ghost icon small"
        aria-label="Move {@description} to the period before"
        data-tip="Move to the period before"
        on.click={await move_to(destination)}
      >
        <Icon name={icons.calendar_arrow_up}/>
      </button>
    }
    <button
      class="ghost icon small"
      aria-label="Correct {@description}"
      on.click={@is_correcting = true}
    >
      <Icon name={icons.pencil}/>
    </button>
    <button
      class="ghost icon small"
      aria-label="Remove {@description}"
      on.click={on.remove(Removal { purchase, seen: @decision.seen })}
    >
      <Icon name={icons.trash_2}/>
    </button>
  </div>
  if @is_correcting {
    <CorrectionDialog purchase={purchase} on.close={@is_correcting = false}/>
  }
}

fn count_warning(details: Details, destination: Destination) -> Text {
  stays = "The count stays as it was entered, and needs correcting if it left this purchase out."
  packs = details.packs else return stays
  item = details.description.trim()
  lack: Text = match destination.packs_left {
    none => "no row for “{item}”"
    some(left) if left == 0 => "no “{item}” left"  // as after moving an earlier receipt for it
    some(_) => return stays
  }

  "{stays} That count has {lack}, so {all_of(packs)} will be charged as used unless it's corrected."
}

fn all_of(packs: Int) -> Text {
  match packs {
    1 => "the whole pack"
    2 => "both packs"
    else => "all {packs} packs"
  }
}

view CorrectionDialog(purchase: ListedPurchase, on.close) {
  var draft = Draft.of(purchase.details)

  <FormDialog title="Correct a purchase" on.close={on.close()}>
    <form
      edits={edit @draft}
      key={purchase.id}
      on.submit={
        await Server.purchases.correct(purchase.id, form)
        on.close()
      }
    >
      <PurchaseFields details={edit @draft}/>
      <FormButtons label="Save correction" on.cancel={on.close()}/>
    </form>
  </FormDialog>
}

view PurchaseFields(edit details: Draft<Details>) {
  <DescriptionField description={edit @details.description}/>
  <MoneyField label="Amount paid" value={edit @details.amount}/>
  <Field
    label="Packs"
    inputmode="numeric"
    placeholder="Optional"
    autocomplete="off"
    value={edit @details.packs}
  />
  <p class="muted">
    "With packs, the keeper can just count what's left. The amount is for all of them."
  </p>
}

// Suggests the open period's items, so that one isn't recorded under two names.
view DescriptionField(edit description: Draft<Description>) {
  live names = Server.purchases.item_names()
  live typed = Text(@description.text())

  <div>
    <label>
      "What it is"
      <combobox.Combobox
        text={@typed}
        options={(@names else []).filter(name => text_search.contains(name, @typed.trim()))}
        no_options=""
        on.input={editing.enter(edit @description, value)}
        on.pick={editing.enter(edit @description, value)}
        form-part={edit @description}
        placeholder="Beans, 1 kg"
        required
        autofocus
      >
        view row(name) { {name} }
      </combobox.Combobox>
    </label>
  </div>
}
