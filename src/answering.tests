// An estimator answers an order through the page, while its customer watches.
import calls { Seen }
import test_tabs { css }
import server/scenarios { becomes_true, wait }
import ../share/quote { reference }
import ./accepting { accept_lowest, choices }
import ./account { joined }
import ./main { play }
import ./people { invited }
import ./presses
import ./quotes { quote_of }
import ./sample_shop { open_shop, program, set_offset_setup }

with scenarios, test_tabs

test "an order keeps the costing that it was accepted on, beside today's" {
  play(() => {
    (estimator, ann) = (open_shop(), joined("ann"))
    id = ann.send(Server.quotes.ask(program))
    ann.send(Server.accepting.accept(Seen.of(choices(ann, id)[4])))
    set_offset_setup(estimator, 300)

    tab = estimator.open_tab("/orders/{id}")
    expect tab.is_visible("{reference(id)} for ann (ann@example.com)")
      and tab.is_visible("Matte paper.")
    expect tab.texts(css(".offer > *"))
      == ["34 pages × 520 copies", "Unbound", "$470.00", "$0.904 a copy"]
    expect tab.texts(css(".stats > div")) == [
      "Sheets a copy 3 16 pages each, 14 left blank",
      "Batches 3 250 copies each, 230 spare",
      "Sheets in all 2,250 $0.120 each, $200.00 setup",
    ]
    expect tab.has_text(css(".alert"), "At today's rates this would be $492.50.")
    expect tab.texts(css("tbody tr"))
      == ["Digital Cheapest 9 21 4,725 $492.50", "Offset 3 3 2,250 $570.00"]

    for press in estimator.send(Server.presses.list()) {
      estimator.send(Server.presses.remove(Seen.of(press)))
    }

    expect becomes_true(
      5s,
      () => tab.is_visible("The shop no longer has a press to print this on."),
    )
    expect tab.is_visible("Priced on Offset")
  })
}

test "an estimator confirms, and the customer can no longer withdraw" {
  play(() => {
    (_, (eve, _), ann) = (open_shop(), invited("eve", :estimator), joined("ann"))
    id = accept_lowest(ann)
    (desk, home) = (eve.open_tab("/orders/{id}"), ann.open_tab("/quotes/{id}"))
    expect desk.count(css(".alert")) == 0
    desk.type("Message to the customer", "Ready on Friday.")
    desk.click("Confirm")
    expect desk.is_visible("Confirm 32 pages × 500 copies for $320.00?")
    desk.set_network(each(:ok, :lost_reply(1)))
    desk.click("Confirm it")
    wait(45s)
    for tab in [desk, home] {
      expect tab.texts(css(".progress strong")) == ["Asked", "Accepted", "Confirmed"]
      expect tab.is_visible("By eve") and tab.is_visible("Ready on Friday.")
      expect tab.count(css("aside button")) == 0
    }
  })
}

test "declining takes a reason, and the customer can then choose again" {
  play(() => {
    (estimator, ann) = (open_shop(), joined("ann"))
    id = accept_lowest(ann)
    desk = estimator.open_tab("/orders/{id}")
    desk.click("Decline")
    expect desk.is_visible("Tell the customer why you're declining.")
    desk.type("Message to the customer", "We're out of matte.")
    desk.click("Decline")

    home = ann.open_tab("/quotes/{id}")
    expect home.texts(css("hgroup .badge")) == ["Declined"]
      and home.is_visible("We're out of matte.")
    home.click("Choose again")
    expect home.is_visible("Accept for $470.00")
    expect becomes_true(5s, () => desk.has_text(css("h1"), "Its customer may have withdrawn it."))
  })
}

test "a version that's swapped in while the estimator is being asked isn't confirmed" {
  play(() => {
    (estimator, ann) = (open_shop(), joined("ann"))
    id = accept_lowest(ann)
    desk = estimator.open_tab("/orders/{id}")
    desk.click("Confirm")
    desk.hide()
    ann.send(Server.accepting.reopen(Seen.of(quote_of(ann, id))))
    ann.send(Server.accepting.accept(Seen.of(choices(ann, id)[1])))
    desk.show()
    wait(3s)
    desk.click("Confirm it")
    expect desk.has_text(css("aside"), "has changed since")
    expect quote_of(ann, id).stage is :accepted(_)
  })
}
