// A balance, and what's still to come off it.
import ../../src/balances { Standing }
import ./amounts { SignedAmount, money_text }

// `children` are the card's buttons.
pub view BalanceCard(title: Str, standing: Standing, children: view()) {
  <section class="card balance-card">
    <div class="row">
      <h2>{title}</h2>
      if standing.balance > 0 {
        <span class="badge success end">"Ahead"</span>
      } else if standing.balance < 0 {
        <span class="badge danger end">"Behind"</span>
      } else {
        <span class="badge end">"All square"</span>
      }
    </div>
    <p class="balance"><SignedAmount amount={standing.balance}/></p>
    <p class="muted to-come">{still_to_come(standing)}</p>
    <div class="row buttons">children()</div>
  </section>
}

fn still_to_come(standing: Standing) -> Text {
  if standing.open_cups == 0 { return "No cups are waiting to be charged." }
  sentence = "{standing.open_cups.with_noun("cup", "cups")} will be charged at the next count."
  estimate = standing.estimate else return sentence
  "{sentence} At the latest price, that's about {money_text(estimate)}."
}
