// Where a keeper enters what's left in the cupboard, and sees the price before saving it.
import calls
import editing { Draft }
import router
import ../../share/costs { Books }
import ../../share/money { Value }
import ../../share/stock { Count, Cupboard, Row }
import ../../src/counts
import ./amounts { MoneyField, money_text }
import ./count_rows { CountRows, closing_stock, drop_rows_not_in }
import ./layout { Shell }
import ./purchase_changes { PurchasePrompts, purchase_changes }
import ./purchase_list { PurchaseList }
import ./receipt { Receipt }

view CountScreen() at "/count" in Shell {
  live sheet = await Server.counts.sheet()
  live books = @sheet.basis.books
  live decision = calls.deciding_on(@sheet.basis)
  live cupboard = @sheet.stock.cupboard
  var draft = Draft<Count>.blank().preset((edit new) => fit_rows(edit new, @cupboard))
  live changes = purchase_changes(@sheet.purchases)
  live total = if @cupboard.items.is_empty() {
    @draft.other.value()
  } else {
    closing_stock(@cupboard, @draft.value())
  }

  live preview = if @total is some(closing) { @books.close(closing) } else { none }

  // Rows can come and go while the keeper types.
  task follow_the_rows {
    restart on @cupboard

    now = copy @cupboard
    fit_rows(edit @draft, now)
  }

  <title>"Count the cupboard"</title>
  <hgroup>
    <h1>"Count the cupboard"</h1>
    <p>"This closes period {@books.number}, and charges everyone for their cups."</p>
  </hgroup>
  <PurchasePrompts changes={@changes}/>
  <div class="columns">
    <div class="wide stack">
      <section class="card stack">
        <hgroup>
          <h2>"1. Check the purchases"</h2>
          <p>"If something new in the cupboard isn't here, ask its buyer to record it first."</p>
        </hgroup>
        <PurchaseList listed={@sheet.purchases} changes={@changes}/>
      </section>
      <form
        class="card"
        edits={edit @draft}
        key={@books.number}
        on.submit={
          number = @books.number
          await Server.counts.save(@decision.seen, form)
          form.reset()
          router.push("/prices/{number}")
        }
      >
        if @cupboard.items.is_empty() {
          <hgroup>
            <h2>"2. Add up what's left"</h2>
            <p>"Value each thing at what it cost, so half a bag is worth half its price."</p>
          </hgroup>
          <MoneyField label="Value of what's left" value={edit @draft.other}/>
        } else {
          <hgroup>
            <h2>"2. Count what's left"</h2>
            <p>"Half a pack is 0.5. The oldest packs are taken to be used first."</p>
          </hgroup>
          <CountRows stock={@sheet.stock} count={edit @draft}/>
        }
        <p class="alert" role="status">{outcome(@books, @sheet.cups, @total)}</p>
        <button class="primary">"Save the count"</button>
      </form>
    </div>
    <Receipt books={@books} closed={@preview} cups={@sheet.cups}/>
  </div>
}

// Gives the draft just the cupboard's rows, and keeps what was typed in those.
fn fit_rows(edit count: Draft<Count>, cupboard: Cupboard) {
  drop_rows_not_in(edit count, cupboard)
  for item in cupboard.items {
    if count.rows.any(row => row.item_id.text() == item.id) { continue }
    count.rows.push(Draft.of(Row { item_id: item.id, left: none }))
  }
}

// Says what saving this count would do.
fn outcome(books: Books, cups: Int, typed: Value?) -> Text {
  closing = typed
    else return "People can keep tapping. Cups that come after you save go in the next period."
  most = money_text(books.opening + books.bought)
  closed = books.close(closing) else return "That's more than the {most} that could be there."
  match closed.cup_price(cups) {
    some(price) => "That makes a cup {money_text(price)}."
    none => "There are no cups yet, so {money_text(closed.total())} would be passed forward."
  }
}
