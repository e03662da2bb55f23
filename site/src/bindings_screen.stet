// The shop's bindings and their costs. For a customer the query is refused, and they get the error
// page.
import icons { Icon }
import extra/data_table { column }
import ../../src/bindings { ListedBinding }
import ./binding_forms { EditBindingDialog, NewBindingDialog }
import ./layout { Shell }
import ./rate_list_parts { RowButtons }
import ./words { dollars }

view BindingsScreen() at "/bindings" in Shell {
  live listed = await Server.bindings.list()
  var is_adding = false
  var editing_id: Text? = none

  <title>"Bindings"</title>
  <header>
    <hgroup>
      <h1>"Bindings"</h1>
      <p>"Customers see the names, steps and page limits, and never the costs."</p>
    </hgroup>
    <button class="primary" on.click={@is_adding = true}>
      <Icon name={icons.plus}/>"Add a binding"
    </button>
  </header>
  if @listed.is_empty() {
    <div class="empty">
      <Icon name={icons.notebook}/>
      <h2>"No bindings yet"</h2>
      <p>"Every quote is unbound until you add one."</p>
    </div>
  } else {
    <BindingTable listed={@listed} on.open={@editing_id = value}/>
  }
  if @is_adding { <NewBindingDialog on.close={@is_adding = false}/> }
  if @listed.first_where(row => row.id == @editing_id) is some(row) {
    <EditBindingDialog listed={row} on.close={@editing_id = none}/>
  }
}

view BindingTable(listed: List<ListedBinding>, on.open: Text) {
  live columns = [
    column("binding.name", "Binding", cell_class: "wrap"),
    column("binding.terms.sizes.step", "Page step"),
    column("binding.terms.sizes.fewest", "Fewest pages"),
    column("binding.terms.sizes.most", "Most pages"),
    column("binding.terms.setup_cost", "Setup"),
    column("binding.terms.copy_cost", "Per copy"),
    data_table.actions_column("Actions", width: 104),
  ]
  live table =
    data_table.table(listed, row => row.id, @columns, default_sort: "binding.name", is_paged: false)

  <data_table.Table table={@table} label="Bindings" class="rate-list">
    view cell(row, field) {
      match field {
        "binding.terms.sizes.fewest" => "{row.binding.terms.sizes.fewest.with_commas()}"
        "binding.terms.sizes.most" => "{row.binding.terms.sizes.most.with_commas()}"
        "binding.terms.setup_cost" => "{dollars(row.binding.terms.setup_cost)}"
        "binding.terms.copy_cost" => "{dollars(row.binding.terms.copy_cost)}"
        "actions" => <RowButtons
          row={row}
          name={row.binding.name}
          consequence="Its open quotes will have no price until their customers choose again. Accepted ones keep it."
          on.open={on.open(row.id)}
          on.remove={await Server.bindings.remove(value)}
        />
        else => "{@table.cell_text(row, field)}"
      }
    }
  </data_table.Table>
}
