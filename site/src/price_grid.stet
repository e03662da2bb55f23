// The nearby prices, with a row for each page count and a column for each quantity.
import fields
import extra/data_table { Column, column }
import ../../share/booklet { Offer }
import ../../src/neighbors { Neighbors }
import ./selection { Selection }
import ./words { dollars }

data GridRow { pages: Int, offers: List<Offer> }
GridRow is fields.Fields

fn columns_for(neighbors: Neighbors) -> List<Column> {
  var columns: List<Column> = [column("pages", "Pages", sortable: false)]
  for offer in neighbors.grid.first() else [] {
    copies = offer.booklet.copies
    columns.push(column("{copies}", words.copies(copies), numeric: true, has_data: false))
  }

  columns
}

pub view PriceGrid(neighbors: Neighbors, edit selection: Selection) {
  live rows = neighbors.grid.map(offers => GridRow { pages: offers[0].booklet.pages, offers })
  live columns = columns_for(neighbors)
  live table = data_table.table(@rows, row => "{row.pages}", @columns)

  <div class="row grid-heading">
    <h2>"Nearby prices"</h2>
    <span class="badge success end">"Cheaper"</span>
    <span class="badge same">"Same price"</span>
  </div>
  <data_table.Table
    table={@table}
    label="Prices by pages and copies"
    cards={false}
    class="price-grid pin-first"
  >
    view cell(row, field) {
      if row.offers.first_where(offer => "{offer.booklet.copies}" == field) is some(offer) {
        <PriceCell offer={offer} asked={neighbors.asked} selection={edit @selection}/>
      } else {
        "{row.pages}"
      }
    }
  </data_table.Table>
}

view PriceCell(offer: Offer, asked: Offer, edit selection: Selection) {
  live remark = if offer == asked { "As you asked" } else { words.price_change(offer, asked) }

  <button
    class="plain price"
    class.cheaper={offer.price < asked.price}
    class.same={offer.price == asked.price}
    aria-label="{words.size(offer.booklet)} for {dollars(offer.price)}"
    aria-pressed={@selection.pick.version == offer.booklet}
    on.click={@selection.choose(offer.booklet)}
  >
    <strong>{dollars(offer.price)}</strong>
    <small>{@remark}</small>
  </button>
}
