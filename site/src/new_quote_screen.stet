// The form that asks for a quote, and prices it as it's typed.
import calls
import editing { Draft }
import router
import ../../share/booklet { Booklet, Request }
import ../../share/quote { Details }
import ../../src/bindings
import ../../src/neighbors { Neighbors }
import ../../src/quotes
import ./badges { PriceChangeBadge }
import ./layout { Shell }
import ./no_price { NoPrice }
import ./offer_summary { OfferSummary }
import ./other_prices { OtherPrices }
import ./quote_fields { QuoteFields }
import ./words

const usual_request = Request {
  booklet: Booklet { pages: 18, copies: 260 },
  fewer_pages: 4,
  more_pages: 4,
  fewer_copies: 50,
  more_copies: 50,
}

view NewQuoteScreen() at "/quotes/new" in Shell {
  live offered = await Server.bindings.offered()
  var draft = Draft<Details>.blank().preset((edit new) => new.request.set(usual_request))

  <title>"New quote"</title>
  <hgroup>
    <h1>"What would you like printed?"</h1>
    <p>"Say how far the pages and the copies may bend, and we'll look for a better deal nearby."</p>
  </hgroup>
  <div class="with-aside">
    <form
      class="card"
      edits={edit @draft}
      key={1}
      on.submit={
        id = await Server.quotes.ask(form)
        router.push("/quotes/{id}")
      }
    >
      <QuoteFields details={edit @draft} offered={@offered}/>
      <footer>
        <button type="button" on.click={router.push("/quotes")}>"Cancel"</button>
        <button class="primary">"Save and compare"</button>
      </footer>
    </form>
    <aside class="card stack" aria-label="Price">
      if @draft.request.value() is some(request) {
        <Preview request={request}/>
      } else {
        <p class="muted">
          "Fill in the numbers to see a price. We print up to 1,000 pages and 100,000 copies."
        </p>
      }
    </aside>
  </div>
}

view Preview(request: Request) {
  live latest = Server.quotes.preview(request)
  live shown = calls.keep_previous(@latest)

  if @latest.failure is some(error) {
    <p class="muted">{error.message}</p>
    return
  }

  priced = @shown.value else return

  <div class="stack" class.stale={@shown.is_stale}>
    if priced.neighbors is some(neighbors) {
      <OfferSummary offer={neighbors.asked} binding_name={priced.binding.label()}/>
      if not neighbors.suggestions.is_empty() { <Suggestions neighbors={neighbors}/> }
    } else {
      <NoPrice pricing={priced}>
        <p class="muted">"The shop has no prices yet. You can still save your request."</p>
      </NoPrice>
    }
    <OtherPrices others={priced.others}/>
  </div>
}

view Suggestions(neighbors: Neighbors) {
  <h2>"Better deals nearby"</h2>
  <ul class="list">
    for suggestion in neighbors.suggestions key suggestion.reason {
      <li>
        <div>{words.size(suggestion.offer.booklet)}</div>
        <PriceChangeBadge offer={suggestion.offer} asked={neighbors.asked}/>
      </li>
    }
  </ul>
}
