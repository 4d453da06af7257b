// Where a keeper enters what's left in the cupboard, and sees the price before saving it.
import calls
import editing { Draft }
import router
import ../../share/costs { Books }
import ../../share/stock { Count }
import ../../src/counts
import ./amounts { money_text }
import ./count_fields { CountFields, Total, add_blank_rows }
import ./layout { Shell }
import ./purchase_changes { PurchasePrompts, purchase_changes }
import ./purchase_list { PurchaseList }
import ./receipt { Receipt }

view CountScreen() at "/count" in Shell {
  live sheet = await Server.counts.sheet()
  live books = @sheet.basis.books
  live decision = calls.deciding_on(@sheet.basis)
  live cupboard = @sheet.stock.cupboard
  var draft = Draft<Count>.blank().preset((edit new) => add_blank_rows(edit new, @cupboard))
  live changes = purchase_changes(@sheet.purchases)
  live total = Total(@cupboard, @draft)
  live preview = if @total.is_complete { @books.close(@total.amount) } else { none }

  <title>"Count the cupboard"</title>
  <hgroup>
    <h1>"Count the cupboard"</h1>
    <p>"This closes period {@books.number}, and charges everyone for their cups."</p>
  </hgroup>
  <PurchasePrompts changes={@changes}/>
  <div class="columns">
    <div class="wide stack">
      <section class="card stack">
        <hgroup>
          <h2>"1. Check the purchases"</h2>
          <p>"If something new in the cupboard isn't here, ask its buyer to record it first."</p>
        </hgroup>
        <PurchaseList listed={@sheet.purchases} changes={@changes}/>
      </section>
      <form
        class="card"
        edits={edit @draft}
        key={@books.number}
        on.submit={
          number = @books.number
          await Server.counts.save(@decision.seen, form)
          form.reset()
          router.push("/prices/{number}")
        }
      >
        <CountFields occasion={:new_count} stock={@sheet.stock} count={edit @draft}/>
        <p class="alert" role="status">{outcome(@books, @sheet.cups, @total)}</p>
        <button class="primary">"Save the count"</button>
      </form>
    </div>
    <Receipt books={@books} closed={@preview} cups={@sheet.cups}/>
  </div>
}

// Says what saving this count would do.
fn outcome(books: Books, cups: Int, total: Total) -> Text {
  if not total.is_complete {
    return "People can keep tapping. Cups that come after you save go in the next period."
  }

  most = money_text(books.opening + books.bought)
  closed = books.close(total.amount) else return "That's more than the {most} that could be there."
  match closed.cup_price(cups) {
    some(price) => "That makes a cup {money_text(price)}."
    none => "There are no cups yet, so {money_text(closed.total())} would be passed forward."
  }
}
