// How one period's price was worked out, and who paid what.
import editing { Draft }
import icons { Icon }
import locale
import ../../share/costs { Books, Costs }
import ../../share/stock { NamedCupboard }
import ../../src/counts
import ../../src/history { Report }
import ./amounts { money_text }
import ./count_fields { CountFields }
import ./form_dialog { FormButtons, FormDialog }
import ./item_table { ItemTable }
import ./layout { Shell }
import ./purchase_changes { PurchasePrompts, purchase_changes }
import ./purchase_list { PurchaseList }
import ./receipt { Receipt }

view PeriodScreen(number: Int) at "/prices/{number}" in Shell {
  live report = await Server.history.report(number)
  var is_correcting = false
  live changes = purchase_changes(@report.purchases)

  <title>"Period {number}"</title>
  <header>
    <hgroup>
      <h1>{dates_of(@report)}</h1>
      <p>
        "Counted by {@report.counted_by} on {locale.date_time(@report.summary.counted_at)}."
        if @report.correction is some(correction) {
          " Corrected by {correction.keeper} on {locale.date_time(correction.at)}."
        }
      </p>
    </hgroup>
    if @report.may_correct {
      <button on.click={@is_correcting = true}>
        <Icon name={icons.pencil}/>"Correct the count"
      </button>
    }
  </header>
  <PurchasePrompts changes={@changes}/>
  <div class="columns">
    <Receipt books={books_of(@report)} closed={@report.costs} cups={@report.summary.cups}/>
    <div class="wide stack">
      <Charges report={@report}/>
      <section class="card stack">
        <h2>"Purchases"</h2>
        <PurchaseList listed={@report.purchases} changes={@changes}/>
      </section>
    </div>
  </div>
  <ItemTable stock={@report.stock} opening={@report.costs.opening}/>
  if @is_correcting {
    <RecountDialog number={number} stock={@report.stock} on.close={@is_correcting = false}/>
  }
}

fn dates_of(report: Report) -> Text {
  last_day = locale.moment_date(report.summary.counted_at)
  began = report.began else return "Up to {last_day}"
  "{locale.moment_date(began, :month_and_day)} to {last_day}"
}

fn books_of(report: Report) -> Books {
  Costs { opening, bought, carried_in, .. } = report.costs
  Books { number: report.summary.number, opening, bought, carried_in }
}

view Charges(report: Report) {
  <section class="card stack">
    <h2>
      if report.shows_every_share { "Charges" } else { "Your share" }
    </h2>
    if report.summary.cups == 0 {
      <p class="empty">"Nobody recorded a cup, so the next period's cups cover this cost."</p>
    } else if report.shares.is_empty() {
      <p class="empty">"You had no cups, so you weren't charged."</p>
    }
    <ul class="list charges">
      for share in report.shares {
        <li>
          <div>
            {share.name}
            <small>"{share.cups} of {report.summary.cups.with_noun("cup", "cups")}"</small>
          </div>
          <span class="number">{money_text(share.charge)}</span>
        </li>
      }
    </ul>
  </section>
}

view RecountDialog(number: Int, stock: NamedCupboard, on.close) {
  var draft = Draft.of(stock.cupboard.count())

  <FormDialog title="What was really left?" on.close={on.close()}>
    <form
      edits={edit @draft}
      key={number}
      on.submit={
        await Server.counts.correct(number, form)
        on.close()
      }
    >
      <CountFields occasion={:correction} stock={stock} count={edit @draft}/>
      <p class="muted">
        "The same cups are charged afresh, and everyone can see that you corrected it."
      </p>
      <FormButtons label="Save correction" on.cancel={on.close()}/>
    </form>
  </FormDialog>
}
