// Everything that has changed a balance. Members see their own, and a keeper can see anyone's.
import locale
import extra/data_table
import ../../src/balances { Line }
import ./amounts { SignedAmount, money_text }
import ./balance_card { BalanceCard }
import ./layout { Shell }
import ./purchase_forms { NewPurchaseButton }
import ./repayment_forms { NewRepaymentButton, RemoveRepaymentButton }

view OwnStatement() at "/balance" in Shell {
  live statement = await Server.balances.statement(none)

  <title>"Your statement"</title>
  <hgroup>
    <h1>"Your statement"</h1>
    <p>"Buying supplies puts you ahead, and each count charges you for your cups."</p>
  </hgroup>
  <div class="columns">
    <div class="stack">
      <BalanceCard title="Your balance" standing={@statement.standing}>
        <NewPurchaseButton class="primary"/>
        <NewRepaymentButton label="I was paid back" payee_id={@statement.member_id}/>
      </BalanceCard>
    </div>
    <Lines lines={@statement.lines}/>
  </div>
}

view MemberStatement(id: Text) at "/people/{id}" in Shell {
  live statement = await Server.balances.statement(id)

  <title>{@statement.name}</title>
  <h1>{@statement.name}</h1>
  <div class="columns">
    <div class="stack">
      <BalanceCard title="Balance" standing={@statement.standing}>
        <NewRepaymentButton label="They were paid back" payee_id={id}/>
      </BalanceCard>
    </div>
    <Lines lines={@statement.lines}/>
  </div>
}

view Lines(lines: List<Line>) {
  live columns = [
    data_table.column("text", "What", sortable: false, cell_class: "wrap"),
    data_table.column("at", "When", sortable: false),
    data_table.column("amount", "Amount", sortable: false),
    data_table.column("balance", "Balance after", sortable: false),
  ]
  live table = data_table.table(lines.reversed(), line => "{line.position}", @columns)

  <div class="wide stack">
    <data_table.Table
      table={@table}
      label="Statement"
      cell={LineCell}
      empty="No purchases or charges yet."
    />
    <data_table.Footer table={@table}/>
  </div>
}

view LineCell(line: Line, field: Text) {
  match field {
    "text" => if line.charged_in is some(number) {
      <a href="/prices/{number}">{line.text}</a>
    } else {
      <div class="row">
        {line.text}
        if line.removable_repayment is some(id) {
          <RemoveRepaymentButton id={id} description={line.text}/>
        }
      </div>
    }
    "at" => "{locale.moment_date(line.at)}"
    "amount" => <SignedAmount amount={line.amount}/>
    else => "{money_text(line.balance)}"
  }
}
