// What the rules in state_rules.stet ask about a change to one quote. `was` is none for a quote
// that's being added, and `now` for one that's being deleted.
import ../share/booklet { Offer, Request }
import ../share/quote { Acceptance }
import ./state { Quote }

pub fn is_confirmed(quote: Quote?) -> Bool { quote?.stage is some(:confirmed(_, _)) }

pub fn is_answered(quote: Quote?) -> Bool {
  quote?.stage is some(:confirmed(_, _)) | some(:declined(_, _))
}

// Whether this confirms or declines an accepted quote, and leaves what was accepted as it is.
pub fn is_only_an_answer(was: Quote?, now: Quote?) -> Bool {
  (some(earlier), some(later)) = (was, now) else return false
  earlier.stage is :accepted(acceptance)
    and is_answered(now)
    and later.stage.acceptance() == acceptance
    and later.details == earlier.details
}

// The acceptance that's waiting for an estimator's answer, if there is one, and its request.
pub fn waiting(quote: Quote?) -> (Request, Acceptance)? {
  saved = try quote
  :accepted(acceptance) = saved.stage else return none
  (saved.details.request, acceptance)
}

// Whether a quote was open, and asks as it did then for a range that has this offer in it.
pub fn was_open_to(was: Quote?, now: Quote?, offer: Offer) -> Bool {
  (some(earlier), some(later)) = (was, now) else return false
  earlier.stage is :open
    and later.details == earlier.details
    and later.details.request.allows(offer.booklet)
}

// An order is a quote that has been accepted. It may have been answered since.
pub fn stays_an_order(was: Quote?, now: Quote?) -> Bool {
  (some(earlier), some(later)) = (was, now) else return false
  earlier.stage is not :open and later.stage is not :open
}
