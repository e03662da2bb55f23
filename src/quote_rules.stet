// The tests that `State.rules` makes of each change to a quote. `was` is none for a quote that's
// being added, and `now` for one that's being deleted.
import ./price_list { PriceList }
import ./state { Quote }

pub fn is_confirmed(quote: Quote?) -> Bool { quote?.stage is some(:confirmed(_, _)) }

pub fn is_answered(quote: Quote?) -> Bool {
  quote?.stage is some(:confirmed(_, _)) | some(:declined(_, _))
}

// Whether this confirms or declines an accepted quote, and leaves what was accepted as it is.
pub fn is_only_an_answer(was: Quote?, now: Quote?) -> Bool {
  (some(earlier), some(later)) = (was, now) else return false
  earlier.stage is :accepted(acceptance)
    and is_answered(now)
    and later.stage.acceptance() == acceptance
    and later.details == earlier.details
}

// Whether this, if it leaves a quote accepted, takes an open one at a price from the list.
pub fn accepts_fairly(was: Quote?, now: Quote?, prices: PriceList?) -> Bool {
  later = now else return true
  :accepted(acceptance) = later.stage else return true
  (some(earlier), some(today)) = (was, prices) else return false
  version = acceptance.offer.booklet
  earlier.stage is :open
    and later.details == earlier.details
    and later.details.request.allows(version)
    and acceptance.offer == today.offer(version)
}
