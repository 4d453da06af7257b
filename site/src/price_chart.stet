// A bar for each period, as tall as its price. Each is a link to that period.
import locale
import ../../share/money { Money }
import ../../src/history { Summary }
import ./amounts { money_text }

// `periods` has the oldest first.
pub view PriceChart(periods: List<Summary>) {
  live highest = periods.filter_map(period => period.price).max() else 0

  <section class="wide card stack">
    <hgroup>
      <h2>"Price of a cup"</h2>
      if average_price(periods) is some(average) {
        <p>"On average {money_text(average)}, over {periods.size.with_noun("count", "counts")}."</p>
      }
    </hgroup>
    if periods.is_empty() {
      <p class="empty">"The first price comes with the keeper's first count of the cupboard."</p>
    } else {
      <div class="price-chart">
        <ol>
          for period in periods { <Bar period={period} highest={@highest}/> }
        </ol>
      </div>
    }
  </section>
}

// This is the average cup's price. A cost that was passed forward counts once, where it was
// charged.
fn average_price(periods: [Summary]) -> Money? {
  cups = periods.sum(period => period.cups)
  if cups < 1 { return none }
  periods.filter(period => period.cups > 0).sum(period => period.cost).div(cups, :half_up)
}

view Bar(period: Summary, highest: Money) {
  live day = locale.moment_date(period.counted_at, :month_and_day)
  live story = describe(period)

  <li>
    <a href="/prices/{period.number}" aria-label="{@day}: {@story}" data-tip={@story}>
      <span class="track">
        if period.price is some(price) {
          <span class="bar" style.height="{percent_of(price, highest)}%">
            <span class="figure">{money_text(price)}</span>
          </span>
        } else {
          <span class="no-bar"><span class="figure">"No cups"</span></span>
        }
      </span>
      <small>{@day}</small>
    </a>
  </li>
}

fn describe(period: Summary) -> Text {
  cost = money_text(period.cost)
  price = period.price else return "No cups, so {cost} was passed forward"
  "{period.cups.with_noun("cup", "cups")} for {cost}, or {money_text(price)} each"
}

fn percent_of(price: Money, highest: Money) -> Int {
  if highest == 0 { 0 } else { price.units * 100 / highest.units }
}
