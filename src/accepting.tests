import calls { Edit }
import tasks
import test_tabs { css }
import server/scenarios { TestClient, becomes_true }
import ../share/booklet { Booklet }
import ./account { joined }
import ./call_helpers { choices, quote_of, reopening, send_accept }
import ./main { play }
import ./orders
import ./presses
import ./quotes
import ./sample_shop { open_shop, program, remove_press, set_offset_setup, titled }
import ./screen_helpers { ask_and_open }

with scenarios

fn ask_for_program(customer: TestClient) -> Choice {
  copy choices(customer, customer.send(Server.quotes.ask(program)))[0]
}

// ## Through the page

test "a customer accepts a version, keeps its price, and can withdraw" with test_tabs {
  play(() => {
    (estimator, ann) = (open_shop(), joined("ann"))
    (tab, _) = ask_and_open(ann, program)
    tab.click("32 pages × 500 copies for $320.00")
    tab.click("Accept for $320.00")
    set_offset_setup(estimator, 210)
    tab.reload()
    expect tab.is_visible("Awaiting confirmation") and not tab.is_visible("Change request")
    expect tab.texts(css(".progress p")) == [
      "34 pages × 520 copies, allowing 28 to 38 pages and 470 to 600 copies",
      "32 pages × 500 copies for $320.00",
    ]
    expect ann.open_tab("/")
      .texts(css("tbody tr"))[0]
      .contains("32 500 Unbound $320.00 Awaiting confirmation")

    tab.click("Withdraw")
    tab.click("Withdraw it")
    expect tab.is_visible("32 pages × 500 copies for $330.00")
  })
}

test "a press of Accept that's overtaken by a new price is refused, with both prices"
    with test_tabs {
  play(() => {
    estimator = open_shop()
    (tab, _) = ask_and_open(joined("ann"), program)
    tab.set_network(:late_request(2s))
    tab.click("Accept for $470.00")
    set_offset_setup(estimator, 210)
    refusal = "The price has changed from $470.00 to $480.00, so nothing was accepted."
    expect becomes_true(10s, () => tab.is_visible(refusal))
    expect becomes_true(10s, () => tab.is_visible("Accept for $480.00"))
  })
}

// ## Without the page

test "a price that has risen or fallen by a cent can't be accepted" {
  play(() => {
    (estimator, ann) = (open_shop(), joined("ann"))
    choice = ask_for_program(ann)
    set_offset_setup(estimator, each(199.99, 200.01))
    expect send_accept(ann, choice) fails e and e.message.starts_with("The price has changed")
  })
}

test "a change to the presses only stops an acceptance if it changes the offer" {
  play(() => {
    (estimator, ann) = (open_shop(), joined("ann"))
    (first, second) = (ask_for_program(ann), ask_for_program(ann))
    remove_press(estimator, "Digital")
    send_accept(ann, first)
    remove_press(estimator, "Offset")
    expect send_accept(ann, second) fails e and e.message == "The shop has no prices at the moment."
  })
}

test "a caller can't name their own price, or a version that's out of range" {
  play(() => {
    (_, ann) = (open_shop(), joined("ann"))
    var choice = ask_for_program(ann)
    choice.offer.price = 22.5
    expect send_accept(ann, choice) fails e and e.message.starts_with("The price has changed")
    choice.offer.booklet = Booklet { pages: 4, copies: 25 }
    expect send_accept(ann, choice) fails e and e.message.contains("outside the range")
  })
}

test "nobody else can accept or withdraw a customer's quote" {
  play(() => {
    (estimator, ann) = (open_shop(), joined("ann"))
    other = if each(true, false) { estimator } else { joined("bo") }
    choice = ask_for_program(ann)
    expect send_accept(other, choice) fails e and e.kind is :not_found
    send_accept(ann, choice)
    withdrawing = reopening(ann, choice.quote_id)
    expect other.send(withdrawing) fails e and e.kind is :not_found
  })
}

test "an accepted quote can't be changed, deleted or accepted again" {
  play(() => {
    (_, ann) = (open_shop(), joined("ann"))
    choice = ask_for_program(ann)
    send_accept(ann, choice)
    shown = quote_of(ann, choice.quote_id)
    renaming = Edit.of(program, titled("Menu"))
    refusal = "This quote has already been accepted."
    expect ann.send(Server.quotes.update(shown.id, renaming)) fails e and e.message == refusal
    expect ann.send(Server.quotes.delete(Seen.of(shown))) fails e and e.message == refusal
    expect send_accept(ann, Choice { ..choice, revision: shown.revision }) fails e
      and e.message == refusal
  })
}

test "a late acceptance doesn't undo a withdrawal, or the other way round" {
  play(() => {
    (_, ann) = (open_shop(), joined("ann"))
    choice = ask_for_program(ann)
    send_accept(ann, choice)
    withdrawing = reopening(ann, choice.quote_id)
    ann.send(withdrawing)
    expect send_accept(ann, choice) fails e and e.code == "changed_elsewhere"
    send_accept(ann, choices(ann, choice.quote_id)[0])
    expect ann.send(withdrawing) fails e and e.code == "changed_elsewhere"
  })
}

test "of several versions that are accepted at once, just one is saved" {
  play(() => {
    (_, ann) = (open_shop(), joined("ann"))
    id = ann.send(Server.quotes.ask(program))
    versions = choices(ann, id)
    simulate(only: [], () => {
      replies =
        tasks.map_index(4, i => ann.post_call(Server.accepting.accept(Seen.of(versions[i]))))
      expect replies.count(reply => reply.status() == 200) == 1
      winner = replies.find_where(reply => reply.status() == 200) else never
      expect quote_of(ann, id).stage.acceptance()?.offer == versions[winner].offer
    })
  })
}

test "if the rates change as a quote is accepted, it's refused or saved wholly at the old ones" {
  play(() => {
    (estimator, ann) = (open_shop(), joined("ann"))
    choice = ask_for_program(ann)
    offset = copy estimator.send(Server.presses.list())[1]
    var dearer = copy offset.press
    dearer.rates.setup_cost = 210
    raising = Server.presses.update(offset.id, Edit.of(offset.press, dearer))
    simulate(only: [], () => {
      replies = tasks.map_index(2, i => {
        if i == 0 {
          estimator.post_call(raising)
        } else {
          ann.post_call(Server.accepting.accept(Seen.of(choice)))
        }
      })

      expect replies[0].status() == 200
      if replies[1].status() == 200 {
        order = estimator.send(Server.orders.one(choice.quote_id))
        expect order.review.quote.stage.acceptance()?.offer == choice.offer
        expect order.job.run.price == 320 and order.review.price_today == 330
      } else {
        expect replies[1].contains("The price has changed from $320.00 to $330.00")
        expect quote_of(ann, choice.quote_id).stage is :open
      }
    })
  })
}
