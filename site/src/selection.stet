// The version that a customer has picked, and what they have to be told before they accept it.
// - A `Pick` says which version, and has no price.
// - A `Choice` is the pick at today's price, in today's binding. It's what Accept shows and sends.
// - A `Selection` is one screen's memory: its pick, and the choices that it has shown for that.
import ../../share/booklet { Booklet, Request }
import ../../share/extras { Pick }
import ../../share/quote { ShownQuote }
import ../../src/accepting { Choice }
import ../../src/pricing { Pricing }

pub type Selection {
  pub readonly pick: Pick,

  // How the screen first showed the pick, and how it last did. Both outlast a spell with no price.
  pub readonly first: Choice? = none,
  latest: Choice? = none,

  // Whether what's shown has changed since it was picked, or since a press was last stopped.
  has_changed: Bool = false,

  // The quote's revision then, plus one for each save from this screen. Any other is another tab's.
  known_revision: Int? = none,

  // What was showing when a press was last stopped. The screen says why while it's showing that.
  pub readonly stopped: Choice? = none,
}

pub fn Selection.new(version: Booklet) -> Selection { Selection { pick: Pick { version } } }

// ## What the screen shows

// This gives none if the quote has no price, or its grid has moved away from the pick.
pub fn Selection.choice(self, shown: ShownQuote, pricing: Pricing) -> Choice? {
  claim if result is some(found) { found.offer.booklet == @pick.version }

  (neighbors, sizes) = (try pricing.neighbors, try pricing.binding.sizes())
  Choice {
    quote_id: shown.id,
    revision: shown.revision,
    binding_name: pricing.binding.label(),
    offer: try @pick.offer(neighbors.grid, sizes, shown.details.request),
  }
}

// Each case has the choice as it was before.
pub type Warning = new_binding(Choice) | new_price(Choice)

pub fn Selection.warning(self, choice: Choice) -> Warning? {
  claim (result is not none)
    == (@first is some(was)
      and (was.offer.price != choice.offer.price or was.binding_name != choice.binding_name))
  claim if result is some(:new_binding(was)) {
    was == @first and was.binding_name != choice.binding_name
  }

  claim if result is some(:new_price(was)) {
    was == @first and was.binding_name == choice.binding_name
  }

  warning_between(try @first, choice)
}

fn warning_between(was: Choice, now: Choice) -> Warning? {
  if was.binding_name != now.binding_name { return :new_binding(was) }
  if was.offer.price != now.offer.price { return :new_price(was) }
  none
}

// Whether one version now has other blank pages or spare copies. That needs no warning, but it's
// part of what's accepted, so it stops a press. Another version is the customer's own doing.
fn has_new_extras(was: Choice, now: Choice) -> Bool {
  was.offer.booklet == now.offer.booklet
    and (was.offer.blank_pages != now.offer.blank_pages
      or was.offer.spare_copies != now.offer.spare_copies)
}

// ## What happens on the screen

// Picks a suggestion or a cell. Another version starts afresh.
pub fn Selection.choose(edit self, version: Booklet) {
  claim @pick.version == version
  claim if version == old @pick.version { @warns_as(old self) }

  if version == @pick.version { @pick = Pick { version } } else { self = Selection(version) }
}

pub fn Selection.take_extra(edit self, version: Booklet) {
  claim @pick.version == version and @warns_as(old self)

  @pick = Pick { version, took_extra: true }
}

// This screen has saved the quote, with `now` in the place of `was`.
pub fn Selection.note_save(edit self, was: Request, now: Request) {
  claim if now == was {
    @pick == old @pick and @warns_as(old self)
  } else {
    @pick.version == now.booklet
  }

  if now != was {
    self = Selection(now.booklet)
  } else {
    @known_revision = @known_revision.map(revision => revision + 1)
  }
}

// The screen has shown this for the pick.
pub fn Selection.note_shown(edit self, choice: Choice) {
  claim @pick == old @pick and @first == (old @first else choice) and @latest == choice
  claim if (old self).is_settled_on(choice) { @is_settled_on(choice) }
  claim if old @has_changed { @has_changed }
  claim if old @latest is some(was) and was.offer.price != choice.offer.price { @has_changed }
  claim if old @latest is some(was) and was.binding_name != choice.binding_name { @has_changed }

  // New blank pages or spare copies for the same version are a change too.
  claim if old @latest is some(was) and was.offer.booklet == choice.offer.booklet {
    was.offer == choice.offer or @has_changed
  }

  if @latest is some(was) {
    if warning_between(was, choice) is not none or has_new_extras(was, choice) {
      @has_changed = true
    }
  }

  if @first is none { @first = choice }
  if @known_revision is none { @known_revision = choice.revision }
  @latest = choice
}

// The screen has had no price to show for the pick.
pub fn Selection.note_no_price(edit self) {
  claim identical(self, Selection { ..old self, stopped: none })

  @stopped = none
}

// Returns whether a press of Accept goes through. One that's stopped has told the customer.
pub fn Selection.press(edit self, choice: Choice) -> Bool {
  claim result or @stopped == choice
  claim if result { not old @has_changed }
  claim if result and old @latest is some(was) {
    was.offer.price == choice.offer.price and was.binding_name == choice.binding_name
  }

  // Only a change stops a press, and it stops just one.
  claim if (old self).is_settled_on(choice) { result }
  claim @is_settled_on(choice)

  @note_shown(choice)
  is_stopped = @has_changed or @known_revision != choice.revision
  if is_stopped { @stopped = choice }
  @has_changed = false
  @known_revision = choice.revision
  not is_stopped
}

spec fn Selection.warns_as(self, other: Selection) -> Bool {
  @first == other.first and @latest == other.latest and @has_changed == other.has_changed
}

spec fn Selection.is_settled_on(self, choice: Choice) -> Bool {
  @latest == choice and not @has_changed and @known_revision == choice.revision
}
