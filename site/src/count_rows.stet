// A count's rows, each with its value as it's typed.
import editing { Draft }
import ../../share/money { Value }
import ../../share/stock { Count, Cupboard, Item, NamedCupboard, Quantity, quantity_text }
import ./amounts { currency_sign, money_text }

pub view CountRows(stock: NamedCupboard, edit count: Draft<Count>) {
  for item in stock.cupboard.items {
    // A new item reaches the draft just after it's first drawn.
    i = @count.rows.find_where(row => row.item_id.text() == item.id) else continue
    <ItemRow item={item} title={stock.names[item.id]} left={edit @count.rows[i].left}/>
  }
  if stock.cupboard.asks_for_other() {
    <OtherRow most={stock.cupboard.other_had} left={edit @count.other}/>
  }
  <p class="count-total">
    if closing_stock(stock.cupboard, @count.value()) is some(total) {
      "Closing stock " <Worth amount={total}/>
    } else {
      "So far " <Worth amount={sum_so_far(stock.cupboard, @count)}/>
    }
  </p>
}

// The sum of the rows that fit.
fn sum_so_far(cupboard: Cupboard, count: Draft<Count>) -> Value {
  var total: Value = other_worth(cupboard.other_had, count.other) else 0
  for item in cupboard.items {
    row = count.rows.first_where(it => it.item_id.text() == item.id) else continue
    total += item_worth(item, row.left) else 0
  }

  total
}

fn item_worth(item: Item, left: Draft<Quantity?>) -> Value? {
  item.counted(try left.value())?.value_left()
}

fn other_worth(most: Value, left: Draft<Value?>) -> Value? {
  if left.value() is some(amount) and amount <= most { amount } else { none }
}

// The sum of the rows, or none until they all fit.
pub fn closing_stock(cupboard: Cupboard, count: Count?) -> Value? {
  cupboard.counted(try count).value_left() catch _ { none }
}

// What was typed in a row that has gone can't be reached, so it mustn't stop the form.
pub fn drop_rows_not_in(edit count: Draft<Count>, cupboard: Cupboard) {
  count.rows.retain(row => cupboard.items.any(item => item.id == row.item_id.text()))
  if not cupboard.asks_for_other() { count.other.set(none) }
}

view ItemRow(item: Item, title: Str, edit left: Draft<Quantity?>) {
  <CountRow
    label={title}
    most={quantity_text(item.had())}
    unit="packs"
    worth={item_worth(item, @left)}
    refusal={item.refusal(title)}
    value={edit @left}
  />
}

view OtherRow(most: Value, edit left: Draft<Value?>) {
  <CountRow
    label="Everything else"
    most={money_text(most)}
    sign={currency_sign}
    worth={other_worth(most, @left)}
    refusal="Enter the value of “Everything else”, from {money_text(0)} to {money_text(most)}."
    value={edit @left}
  />
}

// `worth` is none while what's typed doesn't fit, and the form is then stopped with `refusal`.
view CountRow(
  label: Str,
  most: Str,
  worth: Value?,
  refusal: Str,
  sign: Str = "",
  unit: Str = "",
  ...input,
) {
  <div class="count-row">
    <label>
      <span class="wrap"><strong>{label}</strong> <small>" At most {most}"</small></span>
      <span class="input">
        if sign != "" { <span class="muted">{sign}</span> }
        <input
          aria-label={label}
          aria-description="At most {most} {unit}"
          inputmode="decimal"
          autocomplete="off"
          form-problem={if worth is none { refusal }}
          ...
        />
        if unit != "" { <span class="muted">{unit}</span> }
      </span>
      <Worth amount={worth}/>
    </label>
  </div>
}

view Worth(amount: Value?) {
  <span class="number">{amount.map(it => money_text(it)) else "…"}</span>
}
