// The shop's rate list. For a customer the query is refused, and they get the error page.
import icons { Icon }
import extra/data_table { column }
import ../../share/booklet { Booklet, Copies, Pages }
import ../../src/presses { ListedPress }
import ./layout { Field, Shell }
import ./press_comparison { PressComparison }
import ./press_forms { EditPressDialog, NewPressDialog }
import ./rate_list_parts { RowButtons }
import ./words { dollars, fine_dollars }

view PressesScreen() at "/presses" in Shell {
  live listed = await Server.presses.list()
  var is_adding = false
  var editing_id: Text? = none

  <title>"Presses"</title>
  <header>
    <hgroup>
      <h1>"Presses"</h1>
      <p>"Customers never see this list. Changing it reprices every open quote."</p>
    </hgroup>
    <button class="primary" on.click={@is_adding = true}>
      <Icon name={icons.plus}/>"Add a press"
    </button>
  </header>
  if @listed.is_empty() {
    <div class="empty">
      <Icon name={icons.printer}/>
      <h2>"No presses yet"</h2>
      <p>"Customers get prices as soon as you add one."</p>
    </div>
  } else {
    <PressTable listed={@listed} on.open={@editing_id = value}/>
    <TryAJob/>
  }
  if @is_adding { <NewPressDialog on.close={@is_adding = false}/> }
  if @listed.first_where(row => row.id == @editing_id) is some(row) {
    <EditPressDialog listed={row} on.close={@editing_id = none}/>
  }
}

view PressTable(listed: List<ListedPress>, on.open: Text) {
  live columns = [
    column("press.name", "Press"),
    column("press.rates.setup_cost", "Setup"),
    column("press.rates.sheet_cost", "Per sheet"),
    column("press.rates.pages_per_sheet", "Pages on a sheet"),
    column("press.rates.batch_size", "Copies in a batch"),
    data_table.actions_column("Actions", width: 104),
  ]
  live table =
    data_table.table(listed, row => row.id, @columns, default_sort: "press.name", is_paged: false)

  <data_table.Table table={@table} label="Rate list" class="rate-list">
    view cell(row, field) {
      match field {
        "press.rates.setup_cost" => "{dollars(row.press.rates.setup_cost)}"
        "press.rates.sheet_cost" => "{fine_dollars(row.press.rates.sheet_cost)}"
        "press.rates.batch_size" => "{row.press.rates.batch_size.with_commas()}"
        "actions" => <RowButtons
          row={row}
          name={row.press.name}
          consequence="Open quotes will be priced without it. Accepted ones keep their price."
          on.open={on.open(row.id)}
          on.remove={await Server.presses.remove(value)}
        />
        else => "{@table.cell_text(row, field)}"
      }
    }
  </data_table.Table>
}

view TryAJob() {
  var pages: Pages? = 32
  var copies: Copies? = 500

  <section>
    <h2>"Which press wins?"</h2>
    <div class="field-row short-form">
      <Field label="Pages" inputmode="numeric" value={edit @pages}/>
      <Field label="Copies" inputmode="numeric" value={edit @copies}/>
    </div>
    if @pages is some(pages) and @copies is some(copies) {
      <PressComparison booklet={Booklet { pages, copies }} binding_id={none}/>
    } else {
      <p class="muted">"Enter up to 1,000 pages and 100,000 copies."</p>
    }
  </section>
}
