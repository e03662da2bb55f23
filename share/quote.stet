// A quote, and the stages that it goes through.
import ./binding { unbound }
import ./booklet { Offer, Request }

pub type Title = Text
  where not it.is_blank() and it.char_count() <= 80, "Enter a title of up to 80 characters."

pub type Note = Text where it.char_count() <= 1_000, "Keep this to 1,000 characters."

// What its customer fills in.
pub data Details { title: Title, request: Request, note: Note }

// `email` is where the shop can reach the customer, and `binding_name` is as they saw it.
pub data Acceptance { offer: Offer, email: Text, at: Moment, binding_name: Text = unbound }
pub data Answer { estimator_name: Text, message: Note, at: Moment }

// An open quote has no saved price, since it follows the shop's rates.
pub type Stage =
  | open
  | accepted(Acceptance)
  | confirmed(Acceptance, Answer)
  | declined(Acceptance, Answer)

pub type Status = open | accepted | confirmed | declined

// Orders that are waiting are listed oldest first, and any others newest first.
pub fn Status.usual_sort(self) -> Str {
  if self is :accepted { "accepted_at" } else { "-accepted_at" }
}

pub fn Stage.status(self) -> Status {
  match self {
    :open => :open
    :accepted(_) => :accepted
    :confirmed(_, _) => :confirmed
    :declined(_, _) => :declined
  }
}

pub fn Stage.acceptance(self) -> Acceptance? {
  match self {
    :open => none
    :accepted(acceptance) | :confirmed(acceptance, _) | :declined(acceptance, _) => acceptance
  }
}

// A quote as a screen shows it. A button sends this back, and is refused if it's out of date.
pub data ShownQuote { id: Text, details: Details, stage: Stage, asked_at: Moment, revision: Int }

// A short name for a quote, to read out on the phone. An id's last digits are random.
pub fn reference(id: Str) -> Text { "Q-{id.last_bytes(6).upper_ascii()}" }
