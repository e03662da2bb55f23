// Quotes that have a binding. These scenes call the server directly, as anyone could.
import calls { Edit, Seen }
import server/scenarios { TestClient }
import ../share/binding { Sizes }
import ../share/booklet { Booklet, Offer }
import ../share/money { Usd }
import ../share/quote { Details }
import ./accepting { Choice, choices }
import ./account { joined }
import ./bindings
import ./main { play }
import ./quotes { quote_of }
import ./sample_shop { catalog, change_saddle, open_bindery, remove_saddle, saddle }

with scenarios

fn listed_price(customer: TestClient) -> Usd? { customer.send(Server.quotes.mine())[0].price }

fn send_accept(customer: TestClient, choice: Choice) {
  customer.send(Server.accepting.accept(Seen.of(choice)))
}

// A choice that no screen would offer, with the price and blank pages that it would have.
fn made_up(quote_id: Str, pages: Int, price: Usd, blank_pages: Int) -> Choice {
  offer = Offer { booklet: Booklet { pages, copies: 500 }, price, blank_pages, spare_copies: 0 }
  Choice { quote_id, revision: 1, offer }
}

test "only the pages that were asked for and multiples of the step can be accepted" {
  play(() => {
    ((_, saddle_id), ann) = (open_bindery(), joined("ann"))
    id = ann.send(Server.quotes.ask(catalog(saddle_id)))
    expect choices(ann, id).map(it => "{it.offer.booklet.pages}: {it.offer.price}")
      == ["32: 435.00", "34: 495.00", "36: 495.00"]
    for choice in [made_up(id, 38, 495, 10), made_up(id, 30, 435, 2)] {
      expect send_accept(ann, choice) fails e
        and e.message.contains("isn't offered in this binding")
    }

    send_accept(ann, each(made_up(id, 34, 495, 14), made_up(id, 32, 435, 0)))
  })
}

test "a request that its binding can't make is saved, but nothing is priced or accepted" {
  play(() => {
    ((_, saddle_id), ann) = (open_bindery(), joined("ann"))
    id = ann.send(Server.quotes.ask(catalog(saddle_id, pages: 62)))
    expect ann.send(Server.quotes.one(id)).pricing is some(pricing) and pricing.neighbors is none
    expect listed_price(ann) is none
    for choice in [made_up(id, 62, 555, 2), made_up(id, 60, 555, 0)] {
      expect send_accept(ann, choice) fails e
        and e.message.contains("isn't offered in this binding")
    }
  })
}

test "an open quote follows its binding's costs, and an old price is refused" {
  play(() => {
    ((estimator, saddle_id), ann) = (open_bindery(), joined("ann"))
    id = ann.send(Server.quotes.ask(catalog(saddle_id)))
    choice = copy choices(ann, id)[0]
    expect listed_price(ann) == 495
    change_saddle(estimator, (edit it) => { it.terms.copy_cost = 0.25 })
    expect send_accept(ann, choice) fails e
      and e.message.starts_with("The price has changed from $435.00 to $460.00")
    expect listed_price(ann) == 520
  })
}

test "new sizes only stop an acceptance if they change its blank pages, or don't allow it" {
  play(() => {
    (step, fewest, most, is_accepted) = each(
      (4, 12, 48, true),
      (2, 8, 60, true),
      (4, 8, 44, false),  // It had 12 blank pages, and now has 8.
      (4, 8, 32, false),
      (4, 40, 60, false),
      (8, 8, 64, false),  // The price and the blank pages are the same, but 36 isn't a multiple.
    )
    ((estimator, saddle_id), ann) = (open_bindery(), joined("ann"))
    choice = copy choices(ann, ann.send(Server.quotes.ask(catalog(saddle_id))))[2]
    change_saddle(estimator, (edit it) => { it.terms.sizes = Sizes { step, fewest, most } })
    reply = ann.post_call(Server.accepting.accept(Seen.of(choice)))
    expect (reply.status() == 200, quote_of(ann, choice.quote_id).stage is :open)
      == (is_accepted, not is_accepted)
  })
}

test "nothing takes a removed binding's place until the customer chooses" {
  play(() => {
    ((estimator, saddle_id), ann) = (open_bindery(), joined("ann"))
    asked = catalog(saddle_id)
    id = ann.send(Server.quotes.ask(asked))
    choice = copy choices(ann, id)[0]
    remove_saddle(estimator)
    new_id = estimator.send(Server.bindings.add(saddle))
    expect listed_price(ann) is none
    expect send_accept(ann, choice) fails e and e.message.contains("has been removed")

    renamed = ann.send(Server.quotes.update(id, Edit.of(asked, Details { ..asked, title: "Menu" })))
    expect listed_price(ann) is none
    _ = ann.send(Server.quotes.update(id, Edit.of(renamed, catalog(new_id))))
    expect listed_price(ann) == 495
  })
}

test "a request can't choose a binding that the shop doesn't have" {
  play(() => {
    ((estimator, saddle_id), ann) = (open_bindery(), joined("ann"))
    remove_saddle(estimator)
    id = ann.send(Server.quotes.ask(catalog(none)))
    for missing in [catalog(saddle_id), catalog("")] {
      expect ann.send(Server.quotes.ask(missing)) fails e and e.message.contains("has been removed")
      expect ann.send(Server.quotes.update(id, Edit.of(catalog(none), missing))) fails e
        and e.message.contains("has been removed")
    }
  })
}
