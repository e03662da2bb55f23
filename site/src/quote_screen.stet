// One of a customer's own quotes.
import calls
import editing { Draft }
import icons { Icon }
import router
import widgets/dialog { Dialog }
import ../../share/booklet { Offer }
import ../../share/quote { ShownQuote, reference }
import ../../src/accepting
import ../../src/pricing { Pricing }
import ../../src/quotes
import ./badges { StatusBadge }
import ./chooser { Chooser }
import ./layout { Shell }
import ./offer_summary { OfferSummary }
import ./progress { Progress }
import ./quote_fields { QuoteFields }
import ./words

view QuoteScreen(id: Text) at "/quotes/{id}" in Shell {
  live priced = await Server.quotes.one(id)
  live shown = @priced.quote

  // A new request only clears the version that's picked if it was saved from this screen.
  var request_saved_here = @shown.details.request

  <title>{@shown.details.title}</title>
  <header>
    <hgroup>
      <h1>{@shown.details.title}</h1>
      <p class="row"><StatusBadge status={@shown.stage.status()}/>{reference(id)}</p>
    </hgroup>
    if @shown.stage is :open {
      <OpenQuoteButtons shown={@shown} on.save={@request_saved_here = @shown.details.request}/>
    }
  </header>
  if @shown.stage.acceptance() is some(acceptance) {
    <AcceptedQuote shown={@shown} offer={acceptance.offer}/>
  } else if @priced.pricing is some(pricing) {
    <OpenQuote key={@request_saved_here} shown={@shown} pricing={pricing}/>
  }
}

view OpenQuote(shown: ShownQuote, pricing: Pricing) {
  live request = shown.details.request

  <p>
    "You asked for "
    <strong>{words.size(@request.booklet)}</strong>
    ", and would take {words.range(@request)}."
  </p>
  if pricing.neighbors is some(priced) {
    <Chooser shown={shown} binding_name={pricing.binding.label()} neighbors={priced}/>
  } else {
    <p class="empty">"The shop has no prices yet. Yours will appear here as soon as it does."</p>
  }
}

view AcceptedQuote(shown: ShownQuote, offer: Offer) {
  live decision = calls.deciding_on(shown)

  fn withdraw() {
    detail = "You'll give up this price, and can choose again at today's prices."
    if await dialog.confirm("Withdraw your acceptance?", detail, accept: "Withdraw it") {
      await Server.accepting.reopen(@decision.seen)
    }
  }

  <div class="with-aside">
    <div class="card"><Progress shown={shown}/></div>
    <aside class="card stack" aria-label="Your choice">
      <OfferSummary offer={offer}/>
      if shown.stage is :accepted(_) {
        <button class="full-width" on.click={await withdraw()}>"Withdraw"</button>
      } else if shown.stage is :declined(_, _) {
        <button class="primary full-width" on.click={await Server.accepting.reopen(@decision.seen)}>
          "Choose again"
        </button>
      }
    </aside>
  </div>
}

view OpenQuoteButtons(shown: ShownQuote, on.save) {
  live decision = calls.deciding_on(shown)
  var is_editing = false

  <div class="row">
    <button on.click={@is_editing = true}><Icon name={icons.pencil}/>"Change request"</button>
    <button
      class="ghost"
      on.click={
        if await dialog.confirm("Delete this quote?", accept: "Delete it", is_destructive: true) {
          await Server.quotes.delete(@decision.seen)
          router.replace("/quotes")
        }
      }
    >
      <Icon name={icons.trash}/>"Delete"
    </button>
    if @is_editing {
      <RequestEditor shown={shown} on.save={on.save()} on.close={@is_editing = false}/>
    }
  </div>
}

view RequestEditor(shown: ShownQuote, on.save, on.close) {
  var draft = Draft.of(shown.details)

  <Dialog aria-label="Your request" on.close={on.close()}>
    <form
      edits={edit @draft}
      key={shown.id}
      on.submit={
        await Server.quotes.update(shown.id, form)
        on.save()
        on.close()
      }
    >
      <h2>"Your request"</h2>
      <QuoteFields details={edit @draft}/>
      <footer>
        <button type="button" on.click={on.close()}>"Cancel"</button>
        <button class="primary">"Save"</button>
      </footer>
    </form>
  </Dialog>
}
