// What customers and estimators do to a quote, by calling the server as the page would.
import calls { ExportCall, Seen }
import server/scenarios { TestClient }
import ../share/booklet { Request }
import ../share/money { Usd }
import ../share/quote { Details, ShownQuote }
import ./accepting { Choice }
import ./orders { Verdict }
import ./quotes
import ./sample_shop { edit_of, program }

pub fn quote_of(customer: TestClient, id: Str) -> ShownQuote {
  customer.send(Server.quotes.one(id)).quote
}

// The price of the newest quote in their list.
pub fn listed_price(customer: TestClient) -> Usd? { customer.send(Server.quotes.mine())[0].price }

// The pages, the copies and the price that are saved with an order.
pub fn accepted_version(customer: TestClient, id: Str) -> Text {
  offer = quote_of(customer, id).stage.acceptance()?.offer else panic("the quote is open")
  "{offer.booklet.pages} × {offer.booklet.copies} for {offer.price}"
}

// Every version in the quote's grid. The program's first is 32 pages × 500 copies, for $320.
pub fn choices(customer: TestClient, id: Str) -> List<Choice> {
  priced = customer.send(Server.quotes.one(id))
  pricing = priced.pricing else panic("the quote isn't open")
  neighbors = pricing.neighbors else panic("the quote has no prices")
  neighbors.grid.flat_map(row => row.map(offer => Choice {
    quote_id: id,
    revision: priced.quote.revision,
    binding_name: pricing.binding.label(),
    offer,
  }))
}

pub fn change_request(customer: TestClient, id: Str, change: fn(edit Request)) {
  changing = edit_of(quote_of(customer, id).details, (edit it) => change(edit it.request))
  _ = customer.send(Server.quotes.update(id, changing))
}

pub fn send_accept(customer: TestClient, choice: Choice) {
  customer.send(Server.accepting.accept(Seen.of(choice)))
}

// Asks for a quote, accepts its lowest price, and returns its id. Of the versions at that price,
// this takes the most pages, and then the most copies.
pub fn place_order(customer: TestClient, details: Details = program) -> Text {
  id = customer.send(Server.quotes.ask(details))
  lowest = choices(customer, id)
    .min_by(it => (it.offer.price, -it.offer.booklet.pages, -it.offer.booklet.copies))
  send_accept(customer, lowest else panic("a grid has the request"))
  id
}

// ## The calls that a screen would make, if it were opened now. A test can send them later.

pub fn reopening(customer: TestClient, id: Str) -> ExportCall<()> {
  Server.accepting.reopen(Seen.of(quote_of(customer, id)))
}

pub fn answering(
  estimator: TestClient,
  id: Str,
  verdict: Verdict,
  message: Str = "Thank you.",
) -> ExportCall<()> {
  review = estimator.send(Server.orders.one(id)).review
  Server.orders.answer(Seen.of(review), verdict, message)
}
