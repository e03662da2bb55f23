// A customer's own quotes.
import icons { Icon }
import extra/data_table { DataTable, column }
import widgets/relative_time { RelativeTime }
import ../../src/quotes { QuoteRow }
import ./badges { StatusBadge }
import ./layout { Shell }
import ./words { dollars }

view QuotesScreen() at "/quotes" in Shell {
  live rows = await Server.quotes.mine()

  <title>"My quotes"</title>
  <header>
    <h1>"My quotes"</h1>
    <a class="button primary" href="/quotes/new"><Icon name={icons.plus}/>"New quote"</a>
  </header>
  if @rows.is_empty() {
    <div class="empty">
      <Icon name={icons.book_open}/>
      <h2>"No quotes yet"</h2>
      <p>
        "Booklets are printed in whole sheets and batches, so a small change can save a lot. Ask for a quote, and we'll show you where."
      </p>
    </div>
  } else {
    <QuoteTable rows={@rows}/>
  }
}

view QuoteTable(rows: List<QuoteRow>) {
  live columns = [
    column("title", "Booklet", cell_class: "wrap"),
    column("reference", "Reference", cell_class: "wide-only"),
    column("booklet.pages", "Pages"),
    column("booklet.copies", "Copies"),
    column("price", "Price"),
    column("status", "Status"),
    column("asked_at", "Asked"),
  ]
  live table = data_table.table(rows, row => row.id, @columns)

  <DataTable table={@table} label="Quotes">
    view cell(row, field) {
      match field {
        "title" => <a class="row-link" href="/quotes/{row.id}">{row.title}</a>
        "booklet.copies" => "{row.booklet.copies.with_commas()}"
        "price" => "{row.price.map(price => dollars(price)) else "No price yet"}"
        "status" => <StatusBadge status={row.status}/>
        "asked_at" => <RelativeTime at={row.asked_at} is_past={true}/>
        else => "{@table.cell_text(row, field)}"
      }
    }
  </DataTable>
}
