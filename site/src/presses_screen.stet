// The shop's rate list. For a customer the query is refused, and they get the error page.
import locale
import extra/data_table { column }
import ../../src/presses { ListedPress }
import ./layout { Shell }

view PressesScreen() at "/presses" in Shell {
  live listed = await Server.presses.list()

  <title>"Presses"</title>
  <h1>"Presses"</h1>
  <PressTable listed={@listed}/>
}

view PressTable(listed: List<ListedPress>) {
  live columns = [
    column("press.name", "Press"),
    column("press.rates.setup_cost", "Setup"),
    column("press.rates.sheet_cost", "Per sheet"),
    column("press.rates.pages_per_sheet", "Pages on a sheet"),
    column("press.rates.batch_size", "Copies in a batch"),
  ]
  live table =
    data_table.table(listed, row => row.id, @columns, default_sort: "press.name", is_paged: false)

  <data_table.Table table={@table} label="Presses">
    view cell(row, field) {
      match field {
        "press.rates.setup_cost" => "{locale.money(row.press.rates.setup_cost, "USD")}"
        "press.rates.sheet_cost" => "{locale.money(row.press.rates.sheet_cost, "USD", decimals: 3)}"
        else => "{@table.cell_text(row, field)}"
      }
    }
  </data_table.Table>
}
