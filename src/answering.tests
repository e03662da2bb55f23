// An estimator answers an order through the page, while its customer watches.
import test_tabs { css }
import server/scenarios { becomes_true, wait }
import ../share/quote { reference }
import ./account { joined }
import ./bindings
import ./call_helpers { answering, choices, place_order, quote_of, reopening, send_accept }
import ./main { play }
import ./people { invited }
import ./quotes
import ./sample_shop {
  catalog, change_saddle, open_bindery, open_shop, program, remove_presses, remove_saddle,
  roomy_program, saddle, set_offset_setup,
}
import ./screen_helpers { ask_and_open, other_prices, picked }

with scenarios, test_tabs

test "an order keeps the costing that it was accepted on, beside today's" {
  play(() => {
    (estimator, ann) = (open_shop(), joined("ann"))
    id = ann.send(Server.quotes.ask(program))
    send_accept(ann, choices(ann, id)[4])
    set_offset_setup(estimator, 300)

    tab = estimator.open_tab("/orders/{id}")
    expect tab.is_visible("{reference(id)} for ann (ann@example.com)")
      and tab.is_visible("Matte paper.")
    expect tab.texts(css(".offer > *"))
      == ["34 pages × 520 copies", "Unbound", "$470.00", "$0.904 a copy"]
    expect tab.texts(css(".stats > div")) == [
      "Sheets a copy 3 16 pages each, 14 left blank",
      "Batches 3 250 copies each, 230 spare",
      "Sheets in all 2,250 $0.120 each, $200.00 setup",
    ]
    expect tab.has_text(css(".alert"), "At today's rates this would be $492.50.")
    expect tab.texts(css("tbody tr"))
      == ["Digital Cheapest 9 21 4,725 $492.50", "Offset 3 3 2,250 $570.00"]

    remove_presses(estimator)
    expect becomes_true(
      5s,
      () => tab.is_visible("The shop no longer has a press to print this on."),
    )
    expect tab.is_visible("Priced on Offset")
  })
}

test "an estimator confirms, and the customer can no longer withdraw" {
  play(() => {
    (_, (eve, _), ann) = (open_shop(), invited("eve", :estimator), joined("ann"))
    id = place_order(ann)
    (desk, home) = (eve.open_tab("/orders/{id}"), ann.open_tab("/quotes/{id}"))
    expect desk.count(css(".alert")) == 0
    desk.type("Message to the customer", "Ready on Friday.")
    desk.click("Confirm")
    expect desk.is_visible("Confirm 32 pages × 500 copies for $320.00?")
    desk.set_network(each(:ok, :lost_reply(1)))
    desk.click("Confirm it")
    wait(45s)
    for tab in [desk, home] {
      expect tab.texts(css(".progress strong")) == ["Asked", "Accepted", "Confirmed"]
      expect tab.is_visible("By eve") and tab.is_visible("Ready on Friday.")
      expect tab.count(css("aside button")) == 0
    }
  })
}

test "declining takes a reason, and the customer can then choose again" {
  play(() => {
    (estimator, ann) = (open_shop(), joined("ann"))
    id = place_order(ann)
    desk = estimator.open_tab("/orders/{id}")
    desk.click("Decline")
    expect desk.is_visible("Tell the customer why you're declining.")
    desk.type("Message to the customer", "We're out of matte.")
    desk.click("Decline")

    home = ann.open_tab("/quotes/{id}")
    expect home.texts(css("hgroup .badge")) == ["Declined"]
      and home.is_visible("We're out of matte.")
    home.click("Choose again")
    expect home.is_visible("Accept for $470.00")
    expect becomes_true(5s, () => desk.has_text(css("h1"), "Its customer may have withdrawn it."))
  })
}

test "a version that's swapped in while the estimator is being asked isn't confirmed" {
  play(() => {
    (estimator, ann) = (open_shop(), joined("ann"))
    id = place_order(ann)
    desk = estimator.open_tab("/orders/{id}")
    desk.click("Confirm")
    desk.hide()
    ann.send(reopening(ann, id))
    send_accept(ann, choices(ann, id)[1])
    desk.show()
    wait(3s)
    desk.click("Confirm it")
    expect desk.has_text(css("aside"), "has changed since")
    expect quote_of(ann, id).stage is :accepted(_)
  })
}

test "a bound order shows its bound pages, its split price, and today's price in that binding" {
  play(() => {
    ((estimator, saddle_id), ann) = (open_bindery(), joined("ann"))
    id = place_order(ann, catalog(saddle_id, copies: 520, bend: 0))
    tab = estimator.open_tab("/orders/{id}")
    expect tab.is_visible("Today's price in this binding is $612.50.")

    change_saddle(estimator, (edit it) => { (it.name, it.terms.copy_cost) = ("Stapled", 0.1) })
    expect becomes_true(5s, () => tab.is_visible("Today's price in this binding is $560.00."))
    expect tab.is_visible("Priced on Digital") and tab.is_visible("Binding: Saddle stitch")
    expect tab.texts(css(".binding-ticket .stats > div")) == [
      "Bound pages 36 8 to 60 pages, in steps of 4",
      "Printing $492.50",
      "Binding $120.00 $0.20 a copy, $15.00 setup",
    ]
    expect becomes_true(
      5s,
      () => tab.texts(css("tbody tr"))
        == ["Digital Cheapest 9 21 4,725 $560.00", "Offset 3 3 2,250 $560.00"],
    )
  })
}

test "an order whose binding was replaced is listed as accepted, and can be confirmed" {
  play(() => {
    ((estimator, saddle_id), ann) = (open_bindery(), joined("ann"))
    id = place_order(ann, catalog(saddle_id))
    open_id = ann.send(Server.quotes.ask(catalog(saddle_id)))
    home = ann.open_tab("/quotes")
    expect home.texts(css("tbody tr"))[0].contains("34 500 Saddle stitch $495.00 Open")

    remove_saddle(estimator)
    _ = estimator.send(Server.bindings.add(saddle))
    home.reload()
    expect home.texts(css("tbody tr")) == [
      "Catalog {reference(open_id)} 34 500 Removed binding No price yet Open now",
      "Catalog {reference(id)} 32 500 Saddle stitch $435.00 Awaiting confirmation now",
    ]

    desk = estimator.open_tab("/orders")
    expect desk.texts(css("tbody tr"))
      == ["Catalog ann {reference(id)} 32 500 Saddle stitch $435.00 now"]
    desk.click("Catalog")
    expect desk.has_text(css(".alert"), "The shop no longer prices this in Saddle stitch.")
    expect desk.count(css(".comparison")) == 0
    desk.click("Confirm")
    desk.click("Confirm it")
    expect desk.texts(css("hgroup .badge, .binding, .total"))
      == ["Confirmed", "Saddle stitch", "$435.00"]
    expect desk.is_visible("It has no price in this binding today.")
  })
}

test "an admin can confirm their own order, even once the shop has no presses" {
  play(() => {
    admin = open_shop()
    (tab, id) = ask_and_open(admin, roomy_program())
    tab.click("Accept for $470.00")
    remove_presses(admin)
    tab.visit("/orders/{id}")
    expect tab.is_visible("The shop no longer has a press to print this on.")
    tab.click("Confirm")
    tab.click("Confirm it")
    expect tab.texts(css("hgroup .badge, .total")) == ["Confirmed", "$470.00"]
    expect tab.is_visible("Priced on Offset")
  })
}

test "a declined quote keeps its removed binding and its reason, until it's reopened" {
  play(() => {
    ((estimator, saddle_id), ann) = (open_bindery(), joined("ann"))
    (tab, id) = ask_and_open(ann, roomy_program(saddle_id))
    tab.click("Accept for $612.50")
    estimator.send(answering(estimator, id, :decline, message: "No staples."))
    remove_saddle(estimator)
    wait(3s)
    expect picked(tab) == "34 pages × 520 copies, Saddle stitch, $612.50"
    expect tab.is_visible("No staples.")

    tab.click("Choose again")
    expect tab.is_visible("Open") and tab.has_text(css("main"), "you chose has been removed.")
    expect other_prices(tab) == ["Unbound $470.00"] and not tab.has_text(css("main"), "No staples.")
    desk = estimator.open_tab("/orders")
    desk.click("Declined")
    expect desk.has_text(css("main"), "There are no declined orders.")
  })
}
