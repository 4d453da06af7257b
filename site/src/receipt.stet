// The sum that gives a cup's price, laid out like a till receipt.
import ../../share/costs { Books, Costs }
import ../../share/money { Money }
import ./amounts { money_text }

// `closed` is none until a count has been entered, and the lines that depend on it are then blank.
pub view Receipt(books: Books, closed: Costs?, cups: Int) {
  <div class="receipt">
    <h2>"Period {books.number}"</h2>
    <dl>
      <Line label="Opening stock" amount={books.opening}/>
      <Line label="+ Purchases" amount={books.bought}/>
      <Line label="− Closing stock" amount={closed?.closing}/>
      if books.carried_in > 0 {
        <Line label="+ Passed on from period {books.number - 1}" amount={books.carried_in}/>
      }
      <Line class="subtotal" label="Cost to share" amount={closed?.total()}/>
      <div><dt>"÷ Cups"</dt><dd>{cups.with_commas()}</dd></div>
      if cups == 0 {
        <Line class="total" label="Passed forward" amount={closed?.total()}/>
      } else {
        <Line class="total" label="One cup" amount={closed?.cup_price(cups)}/>
      }
    </dl>
  </div>
}

view Line(label: Str, amount: Money?, ...div) {
  <div ...><dt>{label}</dt><dd>{amount.map(money_text) else "…"}</dd></div>
}
