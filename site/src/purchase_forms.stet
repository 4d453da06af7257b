// The forms that record a purchase and correct one.
import editing { Draft }
import icons { Icon }
import text_search
import widgets/combobox
import widgets/toasts
import ../../src/listed_purchases { Description, Details, ListedPurchase }
import ../../src/purchases
import ./amounts { MoneyField }
import ./form_dialog { FormButtons, FormDialog }
import ./layout { Field }

pub view NewPurchaseButton(...button) {
  var is_open = false

  <button on.click={@is_open = true} ...><Icon name={icons.receipt}/>"Record a purchase"</button>
  if @is_open { <NewPurchaseDialog on.close={@is_open = false}/> }
}

view NewPurchaseDialog(on.close) {
  var draft = Draft<Details>.blank()

  <FormDialog title="What did you bring in?" on.close={on.close()}>
    <form
      edits={edit @draft}
      key="new-purchase"
      on.submit={
        await Server.purchases.add(form)
        form.reset()
        toasts.show("Thank you! That's been added to your balance.", kind: :success)
        on.close()
      }
    >
      <PurchaseFields details={edit @draft}/>
      <FormButtons label="Save purchase" on.cancel={on.close()}/>
    </form>
  </FormDialog>
}

pub view CorrectionDialog(purchase: ListedPurchase, on.close) {
  var draft = Draft.of(purchase.details)

  <FormDialog title="Correct a purchase" on.close={on.close()}>
    <form
      edits={edit @draft}
      key={purchase.id}
      on.submit={
        await Server.purchases.correct(purchase.id, form)
        on.close()
      }
    >
      <PurchaseFields details={edit @draft}/>
      <FormButtons label="Save correction" on.cancel={on.close()}/>
    </form>
  </FormDialog>
}

view PurchaseFields(edit details: Draft<Details>) {
  <DescriptionField description={edit @details.description}/>
  <MoneyField label="Amount paid" value={edit @details.amount}/>
  <Field
    label="Packs"
    inputmode="numeric"
    placeholder="Optional"
    autocomplete="off"
    value={edit @details.packs}
  />
  <p class="muted">
    "With packs, the keeper can just count what's left. The amount is for all of them."
  </p>
}

// Suggests the open period's items, so that one isn't recorded under two names.
view DescriptionField(edit description: Draft<Description>) {
  live names = Server.purchases.item_names()
  live typed = Text(@description.text())

  <div>
    <label>
      "What it is"
      <combobox.Combobox
        text={@typed}
        options={(@names else []).filter(name => text_search.contains(name, @typed.trim()))}
        no_options=""
        on.input={editing.enter(edit @description, value)}
        on.pick={editing.enter(edit @description, value)}
        form-part={edit @description}
        placeholder="Beans, 1 kg"
        required
        autofocus
      >
        view row(name) { {name} }
      </combobox.Combobox>
    </label>
  </div>
}
