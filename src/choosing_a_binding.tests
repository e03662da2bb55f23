// A customer asks for a bound booklet, and accepts it, through the page.
import test_tabs { BrowserTab, css }
import server/scenarios { becomes_true }
import ./account { joined, signed_in }
import ./bindings
import ./call_helpers { quote_of }
import ./main { play }
import ./quotes
import ./sample_shop { catalog, change_saddle, open_bindery, remove_saddle, roomy_program, saddle }
import ./screen_helpers { ask_and_open, other_prices }

with scenarios, test_tabs

fn fill_in_catalog(tab: BrowserTab, pages: Str) {
  tab.type("Title", "Catalog")
  tab.type("Pages", pages)
  tab.type("Copies", "500")
  tab.type("Could drop (copies)", "0")
  tab.type("Could add (copies)", "0")
  tab.type("Binding", "Saddle stitch")
}

const too_long = "Saddle stitch takes 8 to 60 pages, in steps of 4. Change the pages or the binding to get a price."

test "a customer chooses a binding, and accepts one of its sizes" {
  play(() => {
    ((_, saddle_id), ann) = (open_bindery(), joined("ann"))
    tab = ann.open_tab("/quotes/new")
    expect tab.texts(css("option")) == ["Unbound", "Saddle stitch", "Perfect bound"]
    expect tab.texts(css(".binding")) == ["Unbound"]
    fill_in_catalog(tab, "34")
    expect tab.is_visible("It takes 8 to 60 pages, in steps of 4.")
    expect tab.texts(css(".offer > *"))
      == ["34 pages × 500 copies", "Saddle stitch", "$495.00", "$0.990 a copy"]
    expect tab.texts(css("figcaption")) == [
      "You're already paying for 14 blank pages in each copy.",
      "No spare copies: every batch is full.",
    ]
    expect tab.texts(css("aside li")) == [
      "36 pages × 500 copies Same price",
      "32 pages × 500 copies Save $60.00",
      "Unbound $380.00",
    ]

    tab.click("Save and compare")
    expect other_prices(tab) == ["Unbound $380.00"]  // Perfect bound starts at 40 pages.
    expect quote_of(ann, ann.send(Server.quotes.mine())[0].id).details == catalog(saddle_id)
    expect tab.texts(css(".price-grid tbody tr"))
      == ["32 $435.00 Save $60.00", "34 $495.00 As you asked", "36 $495.00 Same price"]
    tab.click("32 pages × 500 copies for $435.00")
    tab.click("Accept for $435.00")
    expect tab.is_visible("Awaiting confirmation") and tab.is_visible("No blank pages to fill.")
    expect tab.texts(css(".binding")) == ["Saddle stitch"]
  })
}

test "a request that its binding can't make gives the limits, until it's switched" {
  play(() => {
    (name, price) = each(("Perfect bound", "$1,250.00"), ("Unbound", "$440.00"))
    _ = open_bindery()
    tab = joined("ann").open_tab("/quotes/new")
    fill_in_catalog(tab, "62")
    expect tab.is_visible(too_long) and tab.count(css(".offer")) == 0
    expect other_prices(tab) == ["Unbound $440.00", "Perfect bound $1,250.00"]
    tab.click("Save and compare")
    expect other_prices(tab) == ["Unbound $440.00", "Perfect bound $1,250.00"]
    expect tab.is_visible(too_long) and tab.count(css(".offer, .choice, .price-grid")) == 0

    tab.click("Change request")
    tab.type("Binding", name)
    tab.click("Save")
    expect tab.texts(css(".binding, .total")) == [name, price]
  })
}

test "an unbound quote shows what each binding would cost, as the shop changes them" {
  play(() => {
    (estimator, _) = open_bindery()
    (tab, _) = ask_and_open(joined("ann"), catalog(none, pages: 58))
    expect other_prices(tab) == ["Saddle stitch $555.00", "Perfect bound $1,250.00"]
    change_saddle(estimator, (edit it) => { it.terms.sizes.most = 56 })
    expect becomes_true(5s, () => other_prices(tab) == ["Perfect bound $1,250.00"])
  })
}

test "a quote says that its binding was removed, and has no price until another is chosen" {
  play(() => {
    ((estimator, saddle_id), ann) = (open_bindery(), joined("ann"))
    (tab, _) = ask_and_open(ann, catalog(saddle_id))
    remove_saddle(estimator)
    _ = estimator.send(Server.bindings.add(saddle))
    expect becomes_true(5s, () => tab.has_text(css("main"), "you chose has been removed."))
    expect becomes_true(5s, () => other_prices(tab) == ["Unbound $380.00", "Saddle stitch $495.00"])

    tab.click("Change request")
    tab.type("Title", "Menu")
    tab.click("Save")
    expect tab.texts(css("h1")) == ["Menu"] and tab.count(css(".offer")) == 0

    tab.click("Change request")
    tab.type("Binding", "Saddle stitch")
    tab.click("Save")
    expect tab.is_visible("Accept for $495.00")
  })
}

test "with no presses, a quote only gives its binding's limits if it's outside them" {
  play(() => {
    no_prices = "The shop has no prices yet. Yours will appear here as soon as it does."
    (pages, reason, other_reason) = each((62, too_long, no_prices), (34, no_prices, too_long))
    saddle_id = signed_in("admin").send(Server.bindings.add(saddle))
    var details = roomy_program(saddle_id)
    details.request.booklet.pages = pages
    (tab, _) = ask_and_open(joined("ann"), details)
    expect tab.is_visible(reason) and not tab.is_visible(other_reason)
    expect not tab.has_text(css("main"), "$")
  })
}
