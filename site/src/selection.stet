// The version that a customer has picked, and what they have to be told before they accept it.
import ../../share/booklet { Booklet, Request }
import ../../share/extras { Pick }
import ../../src/accepting { Choice }

pub type Selection {
  pub readonly pick: Pick,

  // How the screen first showed the pick, and how it last did. Both outlast a spell with no price.
  pub readonly first: Choice? = none,
  latest: Choice? = none,

  // Whether what's shown has changed since it was picked, or since a press was last stopped.
  has_changed: Bool = false,

  // The quote's revision then, plus one for each save from this screen. Any other is another tab's.
  known_revision: Int? = none,
}

pub fn Selection.new(version: Booklet) -> Selection { Selection { pick: Pick { version } } }

// Picks a suggestion or a cell. Another version starts afresh.
pub fn Selection.choose(edit self, version: Booklet) {
  claim @pick.version == version
  claim if version == old @pick.version { @warns_as(old self) }

  if version == @pick.version { @pick = Pick { version } } else { self = Selection(version) }
}

pub fn Selection.take_extra(edit self, version: Booklet) {
  claim @pick.version == version and @warns_as(old self)

  @pick = Pick { version, took_extra: true }
}

// This screen has saved the quote, with `now` in the place of `was`.
pub fn Selection.note_save(edit self, was: Request, now: Request) {
  claim if now == was {
    @pick == old @pick and @warns_as(old self)
  } else {
    @pick.version == now.booklet
  }

  if now != was {
    self = Selection(now.booklet)
  } else {
    @known_revision = @known_revision.map(revision => revision + 1)
  }
}

// The screen has shown this for the pick.
pub fn Selection.note_shown(edit self, choice: Choice) {
  claim @pick == old @pick and @first == (old @first else choice) and @latest == choice
  claim if (old self).is_settled_on(choice) { @is_settled_on(choice) }
  claim if old @has_changed { @has_changed }
  claim if old @latest is some(was) and was.offer.price != choice.offer.price { @has_changed }
  claim if old @latest is some(was) and was.binding_name != choice.binding_name { @has_changed }

  if @latest is some(was) {
    has_new_terms = was.offer.price != choice.offer.price or was.binding_name != choice.binding_name
    has_new_extras = was.offer.booklet == choice.offer.booklet and was.offer != choice.offer
    if has_new_terms or has_new_extras { @has_changed = true }
  }

  if @first is none { @first = choice }
  if @known_revision is none { @known_revision = choice.revision }
  @latest = choice
}

// Returns whether a press of Accept goes through. One that's stopped has told the customer.
pub fn Selection.press(edit self, choice: Choice) -> Bool {
  claim if result { not old @has_changed }
  claim if result and old @latest is some(was) {
    was.offer.price == choice.offer.price and was.binding_name == choice.binding_name
  }

  // Only a change stops a press, and it stops just one.
  claim if (old self).is_settled_on(choice) { result }
  claim @is_settled_on(choice)

  @note_shown(choice)
  is_stopped = @has_changed or @known_revision != choice.revision
  @has_changed = false
  @known_revision = choice.revision
  not is_stopped
}

spec fn Selection.warns_as(self, other: Selection) -> Bool {
  @first == other.first and @latest == other.latest and @has_changed == other.has_changed
}

spec fn Selection.is_settled_on(self, choice: Choice) -> Bool {
  @latest == choice and not @has_changed and @known_revision == choice.revision
}
