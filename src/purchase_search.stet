// Searching and sorting the list of supplies.
import text_search
import extra/data_table { Query, ServerPage }
import ./listed_purchases { ListedPurchase }

// Gives one page of the purchases that match a search. The newest come first, unless the query asks
// for another order.
pub fn matching_page(
  take newest_first: List<ListedPurchase>,
  query: Query,
) -> ServerPage<ListedPurchase> {
  wanted = shortened(query)
  words = wanted.search_words()
  var found = newest_first
  found.retain(
    row => words.all(word => text_search.contains("{row.details.description} {row.buyer}", word))
  )

  order = wanted.order("-at")
  if order.field == "details.amount" { found.sort_by(row => -row.details.amount.units) }
  if not order.is_descending { found.reverse() }
  query.page_of(found)
}

// A huge search or sort order is slow to read, so this keeps only the start of each. That's still
// more than a purchase's description and its buyer's name and address together.
fn shortened(query: Query) -> Query {
  Query { search: query.search.first_bytes(1_000), sort: query.sort.first_bytes(1_000) }
}
