// Everything that has been bought for the cupboard.
import locale
import extra/data_table { Query }
import ../../src/purchases
import ./amounts { money_text }
import ./layout { Shell }
import ./purchase_changes { PurchaseButtons, PurchasePrompts, purchase_changes }
import ./purchase_forms { NewPurchaseButton }
import ./purchase_list { WhatWasBought }

view SuppliesScreen(
  edit search: Text = "",
  edit sort: Text = "",
  edit page: Int = 1,
  edit page_size: Int = 10,
) at "/supplies" in Shell {
  live query = Query { search: @search, sort: @sort, page: @page, page_size: @page_size }

  // This spells out `query` again, since an awaited query runs before the screen's live values
  // exist, and can only use its parameters.
  live found = await Server.purchases.list(Query {
    search: @search,
    sort: @sort,
    page: @page,
    page_size: @page_size,
  })

  live columns = [
    data_table.column("details.description", "Supplies", sortable: false, cell_class: "wrap"),
    data_table.column("buyer", "Bought by", sortable: false, cell_class: "wrap"),
    data_table.column("at", "Recorded"),
    data_table.column("details.amount", "Amount"),
    data_table.actions_column("Change", width: 132),
  ]
  live table = data_table.table(
    @found.rows,
    purchase => purchase.id,
    @columns,
    @query,
    default_sort: "-at",
    server_total: @found.total,
    is_loading: @found.query != @query,
    on.query: (@search, _, @sort, @page, @page_size) = value.parts(),
  )
  live changes = purchase_changes(@found.rows)

  <title>"Supplies"</title>
  <header>
    <hgroup>
      <h1>"Supplies"</h1>
      <p>"Whatever you buy for the cupboard is added to your balance."</p>
    </hgroup>
    <NewPurchaseButton class="primary"/>
  </header>
  <PurchasePrompts changes={@changes}/>
  <div class="stack">
    <data_table.Search table={@table} label="Search purchases"/>
    <data_table.Table
      table={@table}
      label="Purchases"
      empty="Nothing has been bought yet. If you paid for what's in the cupboard, record that first."
    >
      view cell(purchase, field) {
        match field {
          "details.description" => <WhatWasBought details={purchase.details}/>
          "buyer" => "{purchase.buyer}"
          "at" => "{locale.moment_date(purchase.at)}"
          "details.amount" => "{money_text(purchase.details.amount)}"
          else => if purchase.may_change {
            <PurchaseButtons purchase={purchase} changes={@changes}/>
          }
        }
      }
    </data_table.Table>
    <data_table.Footer table={@table}/>
  </div>
}
