// One of a customer's own quotes.
import calls
import editing { Draft }
import icons { Icon }
import router
import widgets/dialog { Dialog }
import ../../share/binding { ShownBinding }
import ../../share/booklet { Request }
import ../../share/quote { Acceptance, ShownQuote, reference }
import ../../src/accepting
import ../../src/bindings
import ../../src/pricing { Pricing }
import ../../src/quotes
import ./badges { StatusBadge }
import ./chooser { Chooser }
import ./layout { Shell }
import ./no_price { NoPrice }
import ./offer_summary { OfferSummary }
import ./other_prices { OtherPrices }
import ./progress { Progress }
import ./quote_fields { QuoteFields }
import ./selection { Selection }
import ./words

view QuoteScreen(id: Text) at "/quotes/{id}" in Shell {
  live priced = await Server.quotes.one(id)
  live offered = await Server.bindings.offered()
  live shown = @priced.quote

  <title>{@shown.details.title}</title>
  if @shown.stage.acceptance() is some(acceptance) {
    <header><Heading shown={@shown}/></header>
    <AcceptedQuote shown={@shown} acceptance={acceptance}/>
  } else if @priced.pricing is some(pricing) {
    <OpenQuote shown={@shown} pricing={pricing} offered={@offered}/>
  }
}

view Heading(shown: ShownQuote) {
  <hgroup>
    <h1>{shown.details.title}</h1>
    <p class="row"><StatusBadge status={shown.stage.status()}/>{reference(shown.id)}</p>
  </hgroup>
}

// The request before a save from this screen, and after it.
data Save { was: Request, now: Request }

view OpenQuote(shown: ShownQuote, pricing: Pricing, offered: List<ShownBinding>) {
  live request = shown.details.request

  // This is kept here so that it outlasts a spell with no price.
  var selection = Selection(shown.details.request.booklet)
  live choice = @selection.choice(shown, pricing)

  // A save can start the selection afresh after its choice has been drawn.
  task note_shown {
    restart on @choice, @selection.first is none

    if @choice is some(priced) { @selection.note_shown(priced) } else { @selection.note_no_price() }
  }

  <header>
    <Heading shown={shown}/>
    <OpenQuoteButtons
      shown={shown}
      offered={offered}
      on.save={@selection.note_save(value.was, value.now)}
    />
  </header>
  <p>
    "You asked for "
    <strong>{words.size(@request.booklet)}</strong>
    ", and would take {words.range(@request)}."
    if pricing.binding is :bound(binding) and not pricing.is_outside_limits {
      " {binding.name} takes {words.sizes(binding.sizes)}."
    }
  </p>
  if pricing.neighbors is some(priced) and pricing.binding.sizes() is some(sizes) {
    <Chooser
      request={@request}
      sizes={sizes}
      neighbors={priced}
      choice={@choice}
      selection={edit @selection}
    />
  } else {
    <NoPrice pricing={pricing}>
      <p class="empty">"The shop has no prices yet. Yours will appear here as soon as it does."</p>
    </NoPrice>
  }
  <OtherPrices others={pricing.others}/>
}

view AcceptedQuote(shown: ShownQuote, acceptance: Acceptance) {
  live decision = calls.deciding_on(shown)

  fn withdraw() {
    detail = "You'll give up this price, and can choose again at today's prices."
    if await dialog.confirm("Withdraw your acceptance?", detail, accept: "Withdraw it") {
      await Server.accepting.reopen(@decision.seen)
    }
  }

  <div class="with-aside">
    <div class="card"><Progress shown={shown}/></div>
    <aside class="card stack" aria-label="Your choice">
      <OfferSummary offer={acceptance.offer} binding_name={acceptance.binding_name}/>
      if shown.stage is :accepted(_) {
        <button class="full-width" on.click={await withdraw()}>"Withdraw"</button>
      } else if shown.stage is :declined(_, _) {
        <button class="primary full-width" on.click={await Server.accepting.reopen(@decision.seen)}>
          "Choose again"
        </button>
      }
    </aside>
  </div>
}

view OpenQuoteButtons(shown: ShownQuote, offered: List<ShownBinding>, on.save: Save) {
  live decision = calls.deciding_on(shown)
  var is_editing = false

  <div class="row">
    <button on.click={@is_editing = true}><Icon name={icons.pencil}/>"Change request"</button>
    <button
      class="ghost"
      on.click={
        if await dialog.confirm("Delete this quote?", accept: "Delete it", is_destructive: true) {
          await Server.quotes.delete(@decision.seen)
          router.replace("/quotes")
        }
      }
    >
      <Icon name={icons.trash}/>"Delete"
    </button>
    if @is_editing {
      <RequestEditor
        shown={shown}
        offered={offered}
        on.save={on.save(value)}
        on.close={@is_editing = false}
      />
    }
  </div>
}

view RequestEditor(shown: ShownQuote, offered: List<ShownBinding>, on.save: Save, on.close) {
  var draft = Draft.of(shown.details)

  <Dialog aria-label="Your request" on.close={on.close()}>
    <form
      edits={edit @draft}
      key={shown.id}
      on.submit={
        // These are read first, since the reply may bring another tab's change too.
        (was, typed) = (shown.details.request, @draft.request.value())
        await Server.quotes.update(shown.id, form)
        on.save(Save { was, now: typed else panic("a form is only sent if it's valid") })
        on.close()
      }
    >
      <h2>"Your request"</h2>
      <QuoteFields details={edit @draft} offered={offered}/>
      <footer>
        <button type="button" on.click={on.close()}>"Cancel"</button>
        <button class="primary">"Save"</button>
      </footer>
    </form>
  </Dialog>
}
