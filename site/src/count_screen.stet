// Where a keeper enters what's left in the cupboard, and sees the price before saving it.
import calls
import router
import ../../share/costs { Books }
import ../../share/money { Money, Value }
import ../../src/counts
import ./amounts { MoneyField, money_text }
import ./layout { Shell }
import ./purchase_list { PurchaseList }
import ./receipt { Receipt }

view CountScreen() at "/count" in Shell {
  live sheet = await Server.counts.sheet()
  var typed = ""
  live closing = read_value(@typed)
  live preview = if @closing is some(closing) { @sheet.books.close(closing) } else { none }

  <title>"Count the cupboard"</title>
  <hgroup>
    <h1>"Count the cupboard"</h1>
    <p>"This closes period {@sheet.books.number}, and charges everyone for their cups."</p>
  </hgroup>
  <div class="columns">
    <div class="wide stack">
      <section class="card stack">
        <hgroup>
          <h2>"1. Check the purchases"</h2>
          <p>"If something new in the cupboard isn't here, ask its buyer to record it first."</p>
        </hgroup>
        <PurchaseList listed={@sheet.purchases}/>
      </section>
      <CountForm books={@sheet.books} on.type={@typed = value}/>
    </div>
    <div class="stack">
      <Receipt books={@sheet.books} closed={@preview} cups={@sheet.cups}/>
      if @closing is not none and @preview is none {
        <p class="alert warning">
          "That's more than the {money_text(@sheet.books.opening + @sheet.books.bought)} that could be there."
        </p>
      }
    </div>
  </div>
}

fn read_value(text: Str) -> Value? { Value.of(try Money.read(text.trim())) }

view CountForm(books: Books, on.type: Text) {
  live decision = calls.deciding_on(books)

  <form
    class="card"
    on.submit={
      number = books.number
      await Server.counts.save(@decision.seen, form)
      form.reset()
      router.push("/prices/{number}")
    }
  >
    <hgroup>
      <h2>"2. Add up what's left"</h2>
      <p>"Value each thing at what it cost, so half a bag is worth half its price."</p>
    </hgroup>
    <MoneyField label="Value of what's left" name="closing" on.input={on.type(value)}/>
    <footer><button class="primary">"Save the count"</button></footer>
    <p class="muted">
      "People can keep tapping while you count. Cups after you save go in the next period."
    </p>
  </form>
}
