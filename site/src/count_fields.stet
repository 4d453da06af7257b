// The fields of a count, and what they add up to as they're typed. A cupboard without items has
// one field, in dollars. Any other has a row for each item, and may have one for "Everything else".
import editing { Draft }
import ../../share/count_wording { ask_for_other, ask_for_packs, everything_else }
import ../../share/money { Money, Value }
import ../../share/stock { Count, Cupboard, Item, NamedCupboard, Quantity, Row, quantity_text }
import ./amounts { MoneyField, currency_sign, money_text }

pub table Occasion | value_label: Str {
  new_count        | "Value of what's left"
  correction       | "Value at the time of the count"
}

pub view CountFields(occasion: Occasion, stock: NamedCupboard, edit count: Draft<Count>) {
  // Rows can come and go while the keeper types. A correction's draft follows the saved count,
  // which brings it the new rows just after they're drawn, and can bring back one that was dropped.
  task follow_the_rows {
    restart on stock.cupboard, @count

    drop_rows_not_in(edit @count, stock.cupboard)
    if occasion is :new_count { add_blank_rows(edit @count, stock.cupboard) }
  }

  if stock.cupboard.items.is_empty() {
    if occasion is :new_count {
      <hgroup>
        <h2>"2. Add up what's left"</h2>
        <p>"Value each thing at what it cost, so half a bag is worth half its price."</p>
      </hgroup>
    }
    <MoneyField
      label={occasion.value_label}
      value={edit @count.other}
      autofocus={occasion is :correction}
    />
  } else {
    if occasion is :new_count {
      <hgroup>
        <h2>"2. Count what's left"</h2>
        <p>"Half a pack is 0.5. The oldest packs are taken to be used first."</p>
      </hgroup>
    }
    <CountRows stock={stock} count={edit @count}/>
  }
}

// What was typed in a row that has gone can't be reached, so it mustn't stop the form.
fn drop_rows_not_in(edit count: Draft<Count>, cupboard: Cupboard) {
  item_ids = Set.of(cupboard.items.map(item => item.id))
  count.rows.retain(row => item_ids.has(row.item_id.text()))
  if not cupboard.asks_for_other() { count.other.set(none) }
}

pub fn add_blank_rows(edit count: Draft<Count>, cupboard: Cupboard) {
  drafted = Set.of(count.rows.map(row => Text(row.item_id.text())))
  for item in cupboard.items {
    if not drafted.has(item.id) {
      count.rows.push(Draft.of(Row { item_id: item.id, left: none }))
    }
  }
}

// ## The total

// The sum of the fields that fit. Once they all do, it's the closing stock.
pub data Total { amount: Value, is_complete: Bool }

pub fn Total.new(cupboard: Cupboard, count: Draft<Count>) -> Total {
  var worths = cupboard.items.map(item => {
    row = try count.rows.first_where(it => it.item_id.text() == item.id)
    item_worth(item, row.left)
  })

  if cupboard.asks_for_other() { worths.push(other_worth(cupboard, count.other)) }
  Total {
    amount: worths.sum(worth => Money(worth else 0)),
    is_complete: worths.all(worth => worth is not none),
  }
}

fn item_worth(item: Item, left: Draft<Quantity?>) -> Value? {
  item.counted(try left.value())?.value_left()
}

// When it's the whole count, too much is let through, for the screen and the server to explain.
fn other_worth(cupboard: Cupboard, left: Draft<Value?>) -> Value? {
  amount = try left.value()
  if amount <= cupboard.other_had or cupboard.items.is_empty() { amount } else { none }
}

// ## The rows

view CountRows(stock: NamedCupboard, edit count: Draft<Count>) {
  live total = Total(stock.cupboard, @count)

  for item in stock.cupboard.items {
    // A new item reaches the draft just after it's first drawn.
    i = @count.rows.find_where(row => row.item_id.text() == item.id) else continue
    <ItemRow item={item} title={stock.names[item.id]} left={edit @count.rows[i].left}/>
  }
  if stock.cupboard.asks_for_other() {
    <OtherRow
      most={stock.cupboard.other_had}
      worth={other_worth(stock.cupboard, @count.other)}
      left={edit @count.other}
    />
  }
  <p class="count-total">
    if @total.is_complete { "Closing stock " } else { "So far " }
    <Worth amount={@total.amount}/>
  </p>
}

view ItemRow(item: Item, title: Str, edit left: Draft<Quantity?>) {
  <CountRow
    label={title}
    most={quantity_text(item.had())}
    unit="packs"
    worth={item_worth(item, @left)}
    refusal={ask_for_packs(item, title)}
    value={edit @left}
  />
}

view OtherRow(most: Value, worth: Value?, edit left: Draft<Value?>) {
  <CountRow
    label={everything_else}
    most={money_text(most)}
    sign={currency_sign}
    worth={worth}
    refusal={ask_for_other(money_text(0), money_text(most))}
    value={edit @left}
  />
}

// `worth` is none while what's typed doesn't fit, and the form is then stopped with `refusal`.
view CountRow(
  label: Str,
  most: Str,
  worth: Value?,
  refusal: Str,
  sign: Str = "",
  unit: Str = "",
  ...input,
) {
  <div class="count-row">
    <label>
      <span class="wrap"><strong>{label}</strong> <small>" At most {most}"</small></span>
      <span class="input">
        if sign != "" { <span class="muted">{sign}</span> }
        <input
          aria-label={label}
          aria-description="At most {most} {unit}"
          inputmode="decimal"
          autocomplete="off"
          form-problem={if worth is none { refusal }}
          ...
        />
        if unit != "" { <span class="muted">{unit}</span> }
      </span>
      <Worth amount={worth}/>
    </label>
  </div>
}

view Worth(amount: Value?) {
  <span class="number">{amount.map(it => money_text(it)) else "…"}</span>
}
