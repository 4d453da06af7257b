// What a keeper is told when a row of a count doesn't fit, by the page or by the server.
import ./stock { Item, Misfit, NamedCupboard, quantity_text }

pub const everything_else = "Everything else"

const finds_too_much = "A count can't find more than the count before it plus the purchases in between. Look for a missing purchase, or a mistake in a count."

pub fn ask_for_packs(item: Item, name: Str) -> Text {
  "Enter the packs of {name.trim()} that are left, from 0 to {quantity_text(item.had())}, with up to two decimals."
}

// The limits come as text, since only the page knows the currency.
pub fn ask_for_other(least: Str, most: Str) -> Text {
  "Enter the value of “{everything_else}”, from {least} to {most}."
}

pub fn too_much_in(row_name: Str) -> Text { "{row_name.trim()}: {finds_too_much}" }

pub fn explain(misfit: Misfit, stock: NamedCupboard) -> Text {
  items = stock.cupboard.items
  match misfit {
    :item(position) => ask_for_packs(items[position], stock.names[items[position].id])
    :other_is_blank => "{everything_else}: Enter the value of what's left."
    :too_much_other if items.is_empty() => finds_too_much
    :too_much_other => too_much_in(everything_else)
    :extra_rows => "A count has just one row for each of the period's items."
  }
}
