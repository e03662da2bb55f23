// Quotes that have a binding. These scenes call the server directly, as anyone could.
import calls { Edit, Seen }
import tasks
import server/scenarios { kill, start }
import ../share/binding { Sizes }
import ../share/booklet { Booklet, Offer }
import ../share/money { Usd }
import ../share/quote { Details }
import ./accepting { Choice }
import ./account { joined }
import ./bindings
import ./call_helpers {
  answering, choices, listed_price, place_order, quote_of, reopening, send_accept,
}
import ./main { play }
import ./orders
import ./presses
import ./quotes
import ./sample_shop { catalog, change_saddle, open_bindery, remove_saddle, saddle }

with scenarios

// A choice that no screen would offer, with the price and blank pages that it would have.
fn made_up(quote_id: Str, pages: Int, price: Usd, blank_pages: Int) -> Choice {
  offer = Offer { booklet: Booklet { pages, copies: 500 }, price, blank_pages, spare_copies: 0 }
  Choice { quote_id, revision: 1, binding_name: saddle.name, offer }
}

test "only the pages that were asked for and multiples of the step can be accepted" {
  play(() => {
    ((_, saddle_id), ann) = (open_bindery(), joined("ann"))
    id = ann.send(Server.quotes.ask(catalog(saddle_id)))
    expect choices(ann, id).map(it => "{it.offer.booklet.pages}: {it.offer.price}")
      == ["32: 435.00", "34: 495.00", "36: 495.00"]
    for choice in [made_up(id, 38, 495, 10), made_up(id, 30, 435, 2)] {
      expect send_accept(ann, choice) fails e
        and e.message.contains("isn't offered in this binding")
    }

    send_accept(ann, each(made_up(id, 34, 495, 14), made_up(id, 32, 435, 0)))
  })
}

test "a request that its binding can't make is saved, but nothing is priced or accepted" {
  play(() => {
    ((_, saddle_id), ann) = (open_bindery(), joined("ann"))
    id = ann.send(Server.quotes.ask(catalog(saddle_id, pages: 62)))
    expect ann.send(Server.quotes.one(id)).pricing is some(pricing) and pricing.neighbors is none
    expect listed_price(ann) is none
    for choice in [made_up(id, 62, 555, 2), made_up(id, 60, 555, 0)] {
      expect send_accept(ann, choice) fails e
        and e.message.contains("isn't offered in this binding")
    }
  })
}

test "an open quote follows its binding's costs, and an old price is refused" {
  play(() => {
    ((estimator, saddle_id), ann) = (open_bindery(), joined("ann"))
    id = ann.send(Server.quotes.ask(catalog(saddle_id)))
    choice = copy choices(ann, id)[0]
    expect listed_price(ann) == 495
    change_saddle(estimator, (edit it) => { it.terms.copy_cost = 0.25 })
    expect send_accept(ann, choice) fails e
      and e.message.starts_with("The price has changed from $435.00 to $460.00")
    expect listed_price(ann) == 520
  })
}

test "new sizes only stop an acceptance if they change its blank pages, or don't allow it" {
  play(() => {
    (step, fewest, most, is_accepted) = each(
      (4, 12, 48, true),
      (2, 8, 60, true),
      (4, 8, 44, false),  // It had 12 blank pages, and now has 8.
      (4, 8, 32, false),
      (4, 40, 60, false),
      (8, 8, 64, false),  // The price and the blank pages are the same, but 36 isn't a multiple.
    )
    ((estimator, saddle_id), ann) = (open_bindery(), joined("ann"))
    choice = copy choices(ann, ann.send(Server.quotes.ask(catalog(saddle_id))))[2]
    change_saddle(estimator, (edit it) => { it.terms.sizes = Sizes { step, fewest, most } })
    reply = ann.post_call(Server.accepting.accept(Seen.of(choice)))
    expect (reply.status() == 200, quote_of(ann, choice.quote_id).stage is :open)
      == (is_accepted, not is_accepted)
  })
}

test "nothing takes a removed binding's place until the customer chooses" {
  play(() => {
    ((estimator, saddle_id), ann) = (open_bindery(), joined("ann"))
    asked = catalog(saddle_id)
    id = ann.send(Server.quotes.ask(asked))
    choice = copy choices(ann, id)[0]
    remove_saddle(estimator)
    new_id = estimator.send(Server.bindings.add(saddle))
    expect listed_price(ann) is none
    expect send_accept(ann, choice) fails e and e.message.contains("has been removed")

    renamed = ann.send(Server.quotes.update(id, Edit.of(asked, Details { ..asked, title: "Menu" })))
    expect listed_price(ann) is none
    _ = ann.send(Server.quotes.update(id, Edit.of(renamed, catalog(new_id))))
    expect listed_price(ann) == 495
  })
}

test "a request can't choose a binding that the shop doesn't have" {
  play(() => {
    ((estimator, saddle_id), ann) = (open_bindery(), joined("ann"))
    remove_saddle(estimator)
    id = ann.send(Server.quotes.ask(catalog(none)))
    for missing in [catalog(saddle_id), catalog("")] {
      expect ann.send(Server.quotes.ask(missing)) fails e and e.message.contains("has been removed")
      expect ann.send(Server.quotes.update(id, Edit.of(catalog(none), missing))) fails e
        and e.message.contains("has been removed")
    }
  })
}

test "a screen that has the binding's old name is refused, though its price is right" {
  play(() => {
    ((estimator, saddle_id), ann) = (open_bindery(), joined("ann"))
    id = ann.send(Server.quotes.ask(catalog(saddle_id)))
    change_saddle(estimator, (edit it) => { it.terms.copy_cost = 0.25 })
    choice = copy choices(ann, id)[0]
    expect (choice.binding_name, choice.offer.price) == ("Saddle stitch", 460)
    change_saddle(estimator, (edit it) => { it.name = "Stapled" })
    expect send_accept(ann, choice) fails e and e.code == "changed_elsewhere"
    send_accept(ann, choices(ann, id)[0])
    expect quote_of(ann, id).stage.acceptance()?.binding_name == "Stapled"
  })
}

// ## Orders

test "an order is on the press that's cheapest with its binding, and splits its price" {
  play(() => {
    ((estimator, saddle_id), ann) = (open_bindery(), joined("ann"))
    asked = catalog(saddle_id, copies: 520, bend: 0)
    order = estimator.send(Server.orders.one(place_order(ann, asked)))
    (press, run) = (order.job.press, order.job.run)
    expect (press.name, run.bound_pages, run.printing_price, run.binding_price, run.price)
      == ("Digital", 36, 492.5, 120, 612.5)

    costings = estimator.send(Server.presses.compare(asked.request.booklet, saddle_id))
    expect costings.map(it => "{it.press.name} {it.run.price}")
      == ["Digital 612.50", "Offset 635.00"]
    too_long = Booklet { pages: 62, copies: 500 }
    expect estimator.send(Server.presses.compare(too_long, saddle_id)) fails e
      and e.kind is :invalid
  })
}

test "an order keeps its binding as accepted, and can be confirmed whatever becomes of that" {
  play(() => {
    ((estimator, saddle_id), ann) = (open_bindery(), joined("ann"))
    id = place_order(ann, catalog(saddle_id))
    var price_today: Usd? = none
    match each("dearer", "coarser", "longer", "replaced") {
      "dearer" => {
        change_saddle(estimator, (edit it) => { (it.name, it.terms.copy_cost) = ("Stapled", 0.25) })
        price_today = 460
      }
      "coarser" => {
        change_saddle(estimator, (edit it) => {
          it.terms.sizes = Sizes { step: 12, fewest: 12, most: 60 }
        })

        price_today = 495  // Its 32 pages now round up to 36.
      }
      "longer" => change_saddle(estimator, (edit it) => { it.terms.sizes.fewest = 40 })
      else => {
        remove_saddle(estimator)
        _ = estimator.send(Server.bindings.add(saddle))
      }
    }

    kill()
    start([])
    estimator.send(answering(estimator, id, :confirm))
    order = estimator.send(Server.orders.one(id))
    expect order.binding == saddle and order.job.run.price == 435
    expect order.review.price_today == price_today
    expect quote_of(ann, id).stage is :confirmed(taken, _)
      and (taken.binding_name, taken.offer.price) == ("Saddle stitch", 435)
  })
}

test "reopening an order gives up its binding's old name and terms" {
  play(() => {
    ((estimator, saddle_id), ann) = (open_bindery(), joined("ann"))
    id = place_order(ann, catalog(saddle_id))
    change_saddle(estimator, (edit it) => { (it.name, it.terms.copy_cost) = ("Stapled", 0.25) })
    ann.send(reopening(ann, id))
    choice = copy choices(ann, id)[0]
    expect (choice.binding_name, choice.offer.price) == ("Stapled", 460)

    _ = ann.send(Server.quotes.update(id, Edit.of(catalog(saddle_id), catalog(none))))
    send_accept(ann, choices(ann, id)[0])
    order = estimator.send(Server.orders.one(id))
    expect order.binding is none and order.job.run.price == 320
  })
}

test "if a binding changes as a quote is accepted, it's refused or saved wholly as it was" {
  play(() => {
    ((estimator, saddle_id), ann) = (open_bindery(), joined("ann"))
    choice = copy choices(ann, ann.send(Server.quotes.ask(catalog(saddle_id))))[0]
    var changed = copy saddle
    (changed.name, changed.terms.copy_cost) = ("Stapled", 0.25)
    changing = Server.bindings.update(saddle_id, Edit.of(saddle, changed))
    simulate(only: [], () => {
      replies = tasks.map_index(2, i => {
        if i == 0 {
          estimator.post_call(changing)
        } else {
          ann.post_call(Server.accepting.accept(Seen.of(choice)))
        }
      })

      expect replies[0].status() == 200
      if replies[1].status() == 200 {
        order = estimator.send(Server.orders.one(choice.quote_id))
        expect order.binding == saddle and order.job.run.price == 435
      } else {
        expect replies[1].contains("The price has changed from $435.00 to $460.00")
        expect quote_of(ann, choice.quote_id).stage is :open
      }
    })
  })
}
