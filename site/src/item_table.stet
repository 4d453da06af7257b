// What became of each item in a period.
import fields
import extra/data_table
import ../../share/count_wording { everything_else }
import ../../share/money { Money, Value }
import ../../share/stock { Cupboard, Item, NamedCupboard, quantity_text }
import ./amounts { money_text }

// The cells are text, since "Everything else" has dollars where an item has packs.
data ItemLine {
  id: Text,
  name: Text,
  start: Text,
  bought: Text,
  used: Text,
  left: Text,
  cost: Text,
  worth: Text,
}

ItemLine is fields.Fields

pub view ItemTable(stock: NamedCupboard, opening: Value) {
  live columns = [
    data_table.column("name", "Item", sortable: false, cell_class: "wrap"),
    figure("start", "At the start"),
    figure("bought", "Bought"),
    figure("used", "Used"),
    figure("left", "Left"),
    figure("cost", "Cost of used"),
    figure("worth", "Value left"),
  ]
  live table = data_table.table(lines_of(stock, opening), line => line.id, @columns)

  <section class="card stack items">
    <hgroup>
      <h2>"The cupboard"</h2>
      if not stock.cupboard.items.is_empty() {
        <p>"Items are counted in packs, and the oldest are used first."</p>
      }
    </hgroup>
    <data_table.Table table={@table} label="Items"/>
    <data_table.Footer table={@table}/>
  </section>
}

fn figure(field: Str, label: Str) -> data_table.Column {
  data_table.column(field, label, sortable: false, numeric: true)
}

fn lines_of(stock: NamedCupboard, opening: Value) -> List<ItemLine> {
  var lines = stock.cupboard.items.map(item => item_line(item, stock.names[item.id]))
  if stock.cupboard.asks_for_other() { lines.push(other_line(stock.cupboard, opening)) }
  lines
}

fn item_line(item: Item, name: Str) -> ItemLine {
  bought = item.lots.filter(lot => lot.is_new).sum(lot => lot.had)
  ItemLine {
    id: "item {item.id}",
    name,
    start: quantity_text(item.had() - bought),
    bought: quantity_text(bought),
    used: quantity_text(item.had() - item.left()),
    left: quantity_text(item.left()),
    cost: money_text(item.value_had() - item.value_left()),
    worth: money_text(item.value_left()),
  }
}

fn other_line(cupboard: Cupboard, opening: Value) -> ItemLine {
  old_lots = cupboard.items.flat_map(item => item.lots.filter(lot => not lot.is_new))
  start = opening - old_lots.sum(lot => Money(lot.value_had()))
  ItemLine {
    id: "other",
    name: everything_else,
    start: money_text(start),
    bought: money_text(cupboard.other_had - start),
    used: "—",
    left: "—",
    cost: money_text(cupboard.other_had - cupboard.other_left),
    worth: money_text(cupboard.other_left),
  }
}
