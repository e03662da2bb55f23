// What each press would charge for a booklet today, and why.
import calls
import extra/data_table { column }
import ../../share/booklet { Booklet }
import ../../src/presses
import ./words { dollars }

pub view PressComparison(booklet: Booklet, binding_id: Text?) {
  live latest = Server.presses.compare(booklet, binding_id)
  live costings = calls.keep_previous(@latest)
  live winner = @costings.value?.first()?.press.name
  live columns = [
    column("press.name", "Press", cell_class: "wrap"),
    column("run.sheets_per_copy", "Sheets a copy"),
    column("run.batches", "Batches"),
    column("run.sheets", "Sheets"),
    column("run.price", "Price"),
  ]
  live table = data_table.table(@costings.value, row => row.press.name, @columns)

  if @latest.failure is some(error) {
    <p class="muted">{error.message}</p>
    return
  }

  <data_table.Table
    table={@table}
    label="Prices by press"
    empty="There are no presses."
    class="comparison"
  >
    view cell(row, field) {
      match field {
        "press.name" => {
          "{row.press.name} "
          if row.press.name == @winner { <span class="badge success">"Cheapest"</span> }
        }
        "run.batches" => "{row.run.batches.with_commas()}"
        "run.sheets" => "{row.run.sheets.with_commas()}"
        "run.price" => "{dollars(row.run.price)}"
        else => "{@table.cell_text(row, field)}"
      }
    }
  </data_table.Table>
  if @table.page_count > 1 { <data_table.Footer table={@table}/> }
}
