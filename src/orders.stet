// The quotes that customers have accepted, which estimators confirm or decline.
import calls { Seen }
import server/backend { Staff, Tx }
import ../share/money { Usd }
import ../share/quote { Answer, Note, ShownQuote, Stage }
import ./access
import ./account
import ./bindings { Binding }
import ./order_mail
import ./presses { Costing }
import ./state { Quote, State }

// All that an answer depends on.
pub data Review { quote: ShownQuote, price_today: Usd? }

// `job` is on the press that priced it. That and `binding` are as they were when it was accepted.
pub data Order { review: Review, customer: Text, job: Costing, binding: Binding? }

export query one(estimator: Staff, db: State, id: Text) -> Order {
  // An estimator sees a quote once it's accepted, and not before.
  claim succeeds
    == (db.quotes.row(id) is some(stored)
      and access.for_estimator(estimator, stored).stage is not :open)

  order = access.order(db, estimator, id)
  binding = access.job_binding(db, estimator, order).map(saved => Binding(saved))
  Order {
    review: review_of(db, order),
    customer: account.name_of(db, order.customer_id),
    job: Costing(
      access.job_press(db, estimator, order),
      order.acceptance.offer.booklet,
      binding?.terms,
    ),
    binding,
  }
}

fn review_of(db: State, order: access.SavedOrder) -> Review {
  price_today =
    db.price_today(order.quote.details.request.binding_id, order.acceptance.offer.booklet)
  Review { quote: order.quote.shown(order.id), price_today }
}

pub type Verdict = confirm | decline

export mutation answer(
  estimator: Staff,
  edit db: State,
  edit tx: Tx,
  seen: Seen<Review>,
  verdict: Verdict,
  message: Note,
) {
  // An order that's waiting can be answered, but only as the estimator saw it, and only with a
  // reason if it's declined.
  claim succeeds
    == (is_waiting_as_shown(old db, estimator, seen.value)
      and (verdict is :confirm or not message.is_blank()))

  // What's saved is the estimator's own verdict and message, on the version and price that they
  // saw.
  claim if succeeds {
    db.quotes.row(seen.value.quote.id) is some(stored)
      and match (verdict, access.for_estimator(estimator, stored).stage) {
        (:confirm, :confirmed(taken, answered)) | (:decline, :declined(taken, answered)) =>
          taken == seen.value.quote.stage.acceptance() and answered.message == message
        else => false
      }
  }

  order = access.order(db, estimator, seen.value.quote.id)
  if order.quote.stage is not :accepted(_) {
    fail calls.invalid("This order has already been {order.quote.stage.status().name}.")
  }

  if verdict is :decline and message.is_blank() {
    fail calls.invalid("Tell the customer why you're declining.", field: "message")
  }

  seen.check_unchanged(review_of(db, order))
  given = Answer { estimator_name: account.name_of(db, estimator.id), message, at: tx.now }
  stage: Stage = match verdict {
    :confirm => :confirmed(order.acceptance, given)
    :decline => :declined(order.acceptance, given)
  }

  db.save_quote(order.id, order.customer_id, Quote { ..order.quote, stage })
  order_mail.queue(edit tx, order.acceptance.email, order.id, is_confirmed: verdict is :confirm)
}

spec fn is_waiting_as_shown(db: State, estimator: Staff, shown: Review) -> Bool {
  db.quotes.row(shown.quote.id) is some(stored)
    and access.for_estimator(estimator, stored).shown(shown.quote.id) == shown.quote
    and shown.quote.stage is :accepted(taken)
    and shown.price_today
      == db.price_today(shown.quote.details.request.binding_id, taken.offer.booklet)
}
