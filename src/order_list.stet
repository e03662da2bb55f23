// The estimators' lists of orders. These grow for as long as the shop is open, so they're sent a
// page at a time.
import fields
import text_search
import extra/data_table { Query, ServerPage }
import extra/text_order
import server/backend { Staff, User }
import ../share/booklet { Booklet }
import ../share/money { Usd }
import ../share/quote { Status, reference }
import ./access
import ./account
import ./state { State }

pub data OrderRow {
  id: Text,
  reference: Text,
  title: Text,
  customer: Text,
  booklet: Booklet,
  binding_name: Text,
  price: Usd,
  accepted_at: Moment,
}

pub OrderRow is fields.Fields

fn OrderRow.new(db: State, order: access.SavedOrder) -> OrderRow {
  OrderRow {
    id: order.id,
    reference: reference(order.id),
    title: order.quote.details.title,
    customer: account.name_of(db, order.customer_id),
    booklet: order.acceptance.offer.booklet,
    binding_name: order.acceptance.binding_name,
    price: order.acceptance.offer.price,
    accepted_at: order.acceptance.at,
  }
}

fn OrderRow.mentions(self, word: Str) -> Bool {
  text_search.contains("{@title} {@customer} {@reference}", word)
}

export query page(
  estimator: Staff,
  db: State,
  status: Status,
  query: Query,
) -> ServerPage<OrderRow> {
  var rows = access.orders(db, estimator, status).map(order => OrderRow(db, order))
  words = query.search_words()
  rows.retain(row => words.all(word => row.mentions(word)))

  sort = query.order(status.usual_sort())
  match sort.field {
    "title" => text_order.sort_by(edit rows, row => row.title)
    "customer" => text_order.sort_by(edit rows, row => row.customer)
    "price" => rows.sort_by(row => row.price)
    else => rows.sort_by(row => row.accepted_at)
  }

  if sort.is_descending { rows.reverse() }
  query.page_of(rows)
}

export query waiting_count(_estimator: Staff, db: State) -> Int {
  db.quotes.count_by(it => it.status, Status.accepted.name)
}
