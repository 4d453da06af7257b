// What a cup has cost, from one count to the next.
import locale
import extra/data_table
import ../../src/history { Summary }
import ./amounts { money_text }
import ./layout { Shell }
import ./price_chart { PriceChart }

view PricesScreen() at "/prices" in Shell {
  live periods = await Server.history.list()
  live columns = [
    data_table.column("number", "Period"),
    data_table.column("counted_at", "Counted"),
    data_table.column("cups", "Cups"),
    data_table.column("cost", "Cost"),
    data_table.column("price", "Price of a cup", cell_class: "card-top"),
  ]
  live table =
    data_table.table(@periods, period => "{period.number}", @columns, default_sort: "-number")

  <title>"Prices"</title>
  <hgroup>
    <h1>"The real price of a cup"</h1>
    <p>"At each count, what was used since the last one is divided among the cups."</p>
  </hgroup>
  <PriceChart periods={@periods}/>
  <div class="stack">
    <data_table.Table
      table={@table}
      label="Periods"
      cell={PeriodCell}
      empty="The cupboard hasn't been counted yet."
    />
    <data_table.Footer table={@table}/>
  </div>
}

view PeriodCell(period: Summary, field: Text) {
  match field {
    "number" => <a class="row-link" href="/prices/{period.number}">"Period {period.number}"</a>
    "counted_at" => "{locale.moment_date(period.counted_at)}"
    "cups" => "{period.cups.with_commas()}"
    "cost" => "{money_text(period.cost)}"
    else => if period.price is some(price) {
      <strong>{money_text(price)}</strong>
    } else {
      <span class="badge">"Passed forward"</span>
    }
  }
}
