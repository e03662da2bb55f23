// An accepted quote, as an estimator sees it.
import calls
import widgets/dialog
import ../../share/money { Usd }
import ../../share/quote { Acceptance, Note, reference }
import ../../src/bindings { Binding }
import ../../src/orders { Review, Verdict }
import ../../src/presses { Costing }
import ../../src/rates { Run }
import ./badges { StatusBadge }
import ./layout { Shell }
import ./offer_summary { OfferPrice }
import ./press_comparison { PressComparison }
import ./progress { Progress }
import ./words { dollars, fine_dollars }

view OrderScreen(id: Text) at "/orders/{id}" in Shell {
  live order = await Server.orders.one(id)
  live shown = @order.review.quote

  acceptance = @shown.stage.acceptance() else return

  <title>{@shown.details.title}</title>
  <header>
    <hgroup>
      <h1>{@shown.details.title}</h1>
      <p class="row">
        <StatusBadge status={@shown.stage.status()}/>
        <span>"{reference(id)} for {@order.customer} ({acceptance.email})"</span>
      </p>
    </hgroup>
  </header>
  <div class="with-aside">
    <div class="card"><Progress shown={@shown}/></div>
    <aside class="card stack" aria-label="Accepted version">
      <OfferPrice offer={acceptance.offer} binding_name={acceptance.binding_name}/>
      if @shown.stage is :accepted(_) {
        <AnswerForm review={@order.review} acceptance={acceptance}/>
      }
    </aside>
    <div class="stack">
      <JobTicket job={@order.job}/>
      if @order.binding is some(binding) {
        <BindingTicket
          binding={binding}
          run={@order.job.run}
          price_today={@order.review.price_today}
        />
      }
      if @shown.stage is :accepted(_)
          and (@order.binding is none or @order.review.price_today is not none) {
        <div class="card stack">
          <h2>"At today's rates"</h2>
          <PressComparison
            booklet={acceptance.offer.booklet}
            binding_id={@shown.details.request.binding_id}
          />
        </div>
      }
    </div>
  </div>
}

view JobTicket(job: Costing) {
  (rates, run) = (job.press.rates, job.run)

  <div class="card stack">
    <h2>"Priced on {job.press.name}"</h2>
    <dl class="stats">
      <div>
        <dt>"Sheets a copy"</dt>
        <dd>{run.sheets_per_copy.with_commas()}</dd>
        <dd>"{words.pages(rates.pages_per_sheet)} each, {run.blank_pages} left blank"</dd>
      </div>
      <div>
        <dt>"Batches"</dt>
        <dd>{run.batches.with_commas()}</dd>
        <dd>"{words.copies(rates.batch_size)} each, {run.spare_copies.with_commas()} spare"</dd>
      </div>
      <div>
        <dt>"Sheets in all"</dt>
        <dd>{run.sheets.with_commas()}</dd>
        <dd>"{fine_dollars(rates.sheet_cost)} each, {dollars(rates.setup_cost)} setup"</dd>
      </div>
    </dl>
  </div>
}

// The binding's name and terms are as they were when it was accepted.
view BindingTicket(binding: Binding, run: Run, price_today: Usd?) {
  terms = binding.terms

  <div class="card stack binding-ticket">
    <h2>"Binding: {binding.name}"</h2>
    <dl class="stats">
      <div>
        <dt>"Bound pages"</dt>
        <dd>{run.bound_pages.with_commas()}</dd>
        <dd>{words.sizes(terms.sizes)}</dd>
      </div>
      <div><dt>"Printing"</dt><dd>{dollars(run.printing_price)}</dd></div>
      <div>
        <dt>"Binding"</dt>
        <dd>{dollars(run.binding_price)}</dd>
        <dd>"{dollars(terms.copy_cost)} a copy, {dollars(terms.setup_cost)} setup"</dd>
      </div>
    </dl>
    <p>
      if price_today is some(today) {
        "Today's price in this binding is {dollars(today)}."
      } else {
        "It has no price in this binding today."
      }
    </p>
  </div>
}

view AnswerForm(review: Review, acceptance: Acceptance) {
  live offer = acceptance.offer
  live decision = calls.deciding_on(review)

  action send(verdict: Verdict, message: Note) {
    skip if running

    if verdict is :confirm {
      question = "Confirm {words.size(@offer.booklet)} for {dollars(@offer.price)}?"
      if not await dialog.confirm(question, "This can't be undone.", accept: "Confirm it") {
        return
      }
    }

    await Server.orders.answer(@decision.seen, verdict, message)
  }

  <form on.submit={send(form)}>
    if review.price_today != @offer.price {
      <p class="alert warning">
        if review.price_today is some(today) {
          "At today's rates this would be {dollars(today)}. Confirming keeps the accepted price."
        } else if review.quote.details.request.binding_id is not none {
          "The shop no longer prices this in {acceptance.binding_name}. Confirming keeps the accepted price."
        } else {
          "The shop no longer has a press to print this on."
        }
      </p>
    }
    <div>
      <label>
        "Message to the customer"
        <textarea
          name="message"
          placeholder="When it will be ready, or why you're declining"
        ></textarea>
      </label>
    </div>
    <div class="field-row">
      <button name="verdict" value="decline">"Decline"</button>
      <button name="verdict" value="confirm" class="primary">"Confirm"</button>
    </div>
  </form>
}
