// A customer's own quotes.
import fields
import icons { Icon }
import extra/data_table { DataTable, column }
import widgets/relative_time { RelativeTime }
import ../../src/quotes { QuoteRow }
import ./badges { StatusBadge, status_label }
import ./layout { Shell }
import ./words { dollars }

view QuotesScreen() at "/quotes" in Shell {
  live rows = await Server.quotes.mine()

  <title>"My quotes"</title>
  <header>
    <h1>"My quotes"</h1>
    <a class="button primary" href="/quotes/new"><Icon name={icons.plus}/>"New quote"</a>
  </header>
  if @rows.is_empty() {
    <div class="empty">
      <Icon name={icons.book_open}/>
      <h2>"No quotes yet"</h2>
      <p>
        "Booklets are printed in whole sheets and batches, so a small change can save a lot. Ask for a quote, and we'll show you where."
      </p>
    </div>
  } else {
    <QuoteTable rows={@rows}/>
  }
}

// The search reads a row's fields, so the price and the status are here as they're drawn.
data ShownRow { quote: QuoteRow, price: Text, status: Text }
ShownRow is fields.Fields

fn ShownRow.new(quote: QuoteRow) -> ShownRow {
  ShownRow {
    quote,
    price: quote.price.map(price => dollars(price)) else "No price yet",
    status: status_label(quote.status),
  }
}

view QuoteTable(rows: List<QuoteRow>) {
  live columns = [
    column("quote.title", "Booklet", cell_class: "wrap"),
    column("quote.reference", "Reference", cell_class: "wide-only"),
    column("quote.booklet.pages", "Pages"),
    column("quote.booklet.copies", "Copies"),
    column("quote.binding_name", "Binding", cell_class: "wrap"),
    column("quote.price", "Price", also_shows: ["price"]),
    column("quote.status", "Status", also_shows: ["status"]),
    column("quote.asked_at", "Asked"),
  ]
  live table = data_table.table(rows.map(row => ShownRow(row)), row => row.quote.id, @columns)

  <DataTable table={@table} label="Quotes">
    view cell(row, field) {
      match field {
        "quote.title" => <a class="row-link" href="/quotes/{row.quote.id}">{row.quote.title}</a>
        "quote.booklet.copies" => "{row.quote.booklet.copies.with_commas()}"
        "quote.price" => "{row.price}"
        "quote.status" => <StatusBadge status={row.quote.status}/>
        "quote.asked_at" => <RelativeTime at={row.quote.asked_at} is_past={true}/>
        else => "{@table.cell_text(row, field)}"
      }
    }
  </DataTable>
}
