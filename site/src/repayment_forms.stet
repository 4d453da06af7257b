// Recording money that has changed hands, and removing a mistake.
import icons { Icon }
import text_search
import widgets/combobox
import widgets/dialog
import ../../src/repayments { Coworker }
import ./amounts { MoneyField }
import ./form_dialog { FormButtons, FormDialog }

pub view NewRepaymentButton(label: Str, payee_id: Str) {
  var is_open = false

  <button on.click={@is_open = true}><Icon name={icons.hand_coins}/>{label}</button>
  if @is_open {
    <RepaymentDialog title={label} payee_id={payee_id} on.close={@is_open = false}/>
  }
}

view RepaymentDialog(title: Str, payee_id: Str, on.close) {
  live coworkers = Server.repayments.coworkers()
  var search = ""
  var entered = ""
  live options = @coworkers.map(everyone => possible_payers(everyone, payee_id, @search))

  <FormDialog title={title} on.close={on.close()}>
    <form
      on.submit={
        // allow(unchecked-edit): this only adds a row, and its fields start blank.
        await Server.repayments.add(payee_id, form)
        form.reset()
        on.close()
      }
    >
      <p class="muted">
        "Record this once the money has changed hands. Whoever paid goes up by that much, and whoever got it goes down."
      </p>
      <div>
        <label>
          "Who paid"
          <combobox.SearchableSelect
            name="payer_id"
            options={@options}
            on.search={(@search, @entered) = (value, value)}
            on.change={@entered = value}
            on.keyup.escape={@entered = value}
            required
          />
        </label>
        // The field can't wrap, so a long name would hide the address.
        if @coworkers is some(everyone) and everyone.any(it => it.name == @entered) {
          <p class="muted chosen-payer">"Paid by {@entered}"</p>
        }
      </div>
      <MoneyField label="Amount paid" name="amount"/>
      <FormButtons label="Save repayment" on.cancel={on.close()}/>
    </form>
  </FormDialog>
}

fn possible_payers(everyone: [Coworker], payee_id: Str, search: Str) -> List<combobox.Option> {
  matching = everyone.filter(it => it.id != payee_id and text_search.contains(it.name, search))
  matching.map(it => combobox.Option { value: it.id, label: it.name })
}

pub view RemoveRepaymentButton(id: Str, description: Str) {
  fn remove() {
    is_sure = await dialog.confirm(
      "Remove this repayment?",
      detail: "It comes off both people's statements.",
      accept: "Remove",
      is_destructive: true,
    )
    if is_sure { await Server.repayments.remove(id) }
  }

  <button class="ghost icon small" aria-label="Remove “{description}”" on.click={await remove()}>
    <Icon name={icons.trash_2}/>
  </button>
}
