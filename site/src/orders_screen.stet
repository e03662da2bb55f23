// The estimators' lists of orders. The tab, the search and the page are kept in the address.
import extra/data_table { DataTable, Query, column }
import widgets/relative_time { RelativeTime }
import widgets/tabs
import ../../share/quote { Status }
import ../../src/order_list { OrderRow }
import ../../src/presses
import ./layout { Shell }
import ./words { dollars }

table Tray  | label: Str  | status: Status | when_empty: Str {
  waiting   | "Waiting"   | :accepted      | "Nothing is waiting. A quote appears here once its customer accepts it."
  confirmed | "Confirmed" | :confirmed     | "No orders have been confirmed."
  declined  | "Declined"  | :declined      | "There are no declined orders."
}

view OrdersScreen(
  edit tray: Tray = :waiting,
  edit search: Text = "",
  edit sort: Text = "",
  edit page: Int = 1,
  edit page_size: Int = 25,
) at "/orders" in Shell {
  live rate_list = await Server.presses.list()
  live query = Query { search: @search, sort: @sort, page: @page, page_size: @page_size }

  // This can't use @query, since an awaited call runs before the view has any live values.
  live found = await Server.order_list.page(@tray.status, Query {
    search: @search,
    sort: @sort,
    page: @page,
    page_size: @page_size,
  })

  live columns = [
    column("title", "Booklet", cell_class: "wrap"),
    column("customer", "Customer", cell_class: "wrap"),
    column("reference", "Reference", sortable: false, cell_class: "wide-only"),
    column("booklet.pages", "Pages", sortable: false),
    column("booklet.copies", "Copies", sortable: false),
    column("binding_name", "Binding", sortable: false, cell_class: "wrap"),
    column("price", "Price"),
    column("accepted_at", "Accepted"),
  ]
  live table = data_table.table(
    @found.rows,
    row => row.id,
    @columns,
    @query,
    default_sort: @tray.status.usual_sort(),
    server_total: @found.total,
    is_loading: @found.query != @query,
    on.query: (@search, _, @sort, @page, @page_size) = value.parts(),
  )

  <title>"Orders"</title>
  <h1>"Orders"</h1>
  if @rate_list.is_empty() {
    <p class="alert warning">
      <span>"Customers get no prices until you " <a href="/presses">"add a press"</a> "."</span>
    </p>
  }
  <tabs.Tabs
    id="trays"
    aria-label="Order status"
    items={Tray.all}
    selected={@tray}
    on.select={(@tray, @page) = (value, 1)}
  >
    view label(item) { {item.label} }
  </tabs.Tabs>
  <tabs.Panel id="trays">
    <DataTable table={@table} label="{@tray.label} orders" empty={@tray.when_empty}>
      view cell(row, field) {
        match field {
          "title" => <a class="row-link" href="/orders/{row.id}">{row.title}</a>
          "booklet.copies" => "{row.booklet.copies.with_commas()}"
          "price" => "{dollars(row.price)}"
          "accepted_at" => <RelativeTime at={row.accepted_at} is_past={true}/>
          else => "{@table.cell_text(row, field)}"
        }
      }
    </DataTable>
  </tabs.Panel>
}
