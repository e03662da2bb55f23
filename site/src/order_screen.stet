// An accepted quote, as an estimator sees it.
import calls
import widgets/dialog
import ../../share/booklet { Offer }
import ../../share/quote { Note, reference }
import ../../src/orders { Review, Verdict }
import ../../src/presses { Costing }
import ./badges { StatusBadge }
import ./layout { Shell }
import ./offer_summary { OfferPrice }
import ./press_comparison { PressComparison }
import ./progress { Progress }
import ./words { dollars, fine_dollars }

view OrderScreen(id: Text) at "/orders/{id}" in Shell {
  live order = await Server.orders.one(id)
  live shown = @order.review.quote

  acceptance = @shown.stage.acceptance() else return

  <title>{@shown.details.title}</title>
  <header>
    <hgroup>
      <h1>{@shown.details.title}</h1>
      <p class="row">
        <StatusBadge status={@shown.stage.status()}/>
        <span>"{reference(id)} for {@order.customer} ({acceptance.email})"</span>
      </p>
    </hgroup>
  </header>
  <div class="with-aside">
    <div class="card"><Progress shown={@shown}/></div>
    <aside class="card stack" aria-label="Accepted version">
      <OfferPrice offer={acceptance.offer} binding_name={acceptance.binding_name}/>
      if @shown.stage is :accepted(_) {
        <AnswerForm review={@order.review} offer={acceptance.offer}/>
      }
    </aside>
    <div class="stack">
      <JobTicket job={@order.job}/>
      if @shown.stage is :accepted(_) {
        <div class="card stack">
          <h2>"At today's rates"</h2>
          <PressComparison
            booklet={acceptance.offer.booklet}
            binding_id={@shown.details.request.binding_id}
          />
        </div>
      }
    </div>
  </div>
}

view JobTicket(job: Costing) {
  (rates, run) = (job.press.rates, job.run)

  <div class="card stack">
    <h2>"Priced on {job.press.name}"</h2>
    <dl class="stats">
      <div>
        <dt>"Sheets a copy"</dt>
        <dd>{run.sheets_per_copy.with_commas()}</dd>
        <dd>"{words.pages(rates.pages_per_sheet)} each, {run.blank_pages} left blank"</dd>
      </div>
      <div>
        <dt>"Batches"</dt>
        <dd>{run.batches.with_commas()}</dd>
        <dd>"{words.copies(rates.batch_size)} each, {run.spare_copies.with_commas()} spare"</dd>
      </div>
      <div>
        <dt>"Sheets in all"</dt>
        <dd>{run.sheets.with_commas()}</dd>
        <dd>"{fine_dollars(rates.sheet_cost)} each, {dollars(rates.setup_cost)} setup"</dd>
      </div>
    </dl>
  </div>
}

view AnswerForm(review: Review, offer: Offer) {
  live decision = calls.deciding_on(review)

  action send(verdict: Verdict, message: Note) {
    skip if running

    if verdict is :confirm {
      question = "Confirm {words.size(offer.booklet)} for {dollars(offer.price)}?"
      if not await dialog.confirm(question, "This can't be undone.", accept: "Confirm it") {
        return
      }
    }

    await Server.orders.answer(@decision.seen, verdict, message)
  }

  <form on.submit={send(form)}>
    if review.price_today != offer.price {
      <p class="alert warning">
        if review.price_today is some(today) {
          "At today's rates this would be {dollars(today)}. Confirming keeps the accepted price."
        } else {
          "The shop no longer has a press to print this on."
        }
      </p>
    }
    <div>
      <label>
        "Message to the customer"
        <textarea
          name="message"
          placeholder="When it will be ready, or why you're declining"
        ></textarea>
      </label>
    </div>
    <div class="field-row">
      <button name="verdict" value="decline">"Decline"</button>
      <button name="verdict" value="confirm" class="primary">"Confirm"</button>
    </div>
  </form>
}
