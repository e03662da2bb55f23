// What the server saves. Rows are held in memory, and each change is synced to a log on disk before
// the reply is sent. This module's parts can look inside private rows too: state_rules.stet has the
// rules that every change follows, and state_prices.stet looks up today's prices.
part state_prices, state_rules

import server/members
import server/private_rows { Private }
import server/saved_state
import server/store
import ../share/binding { BindingName, ChosenBinding, ShownBinding, unbound }
import ../share/booklet { Booklet, Offer, Request }
import ../share/money { Usd }
import ../share/quote { Acceptance, Details, ShownQuote, Stage, Status }
import ./price_list { PriceList }
import ./quote_rules
import ./rates { Rates, Terms }
import ./roles { Role }

// A form shows the message that follows each `where`.
pub type UserName = Text
  where not it.is_blank() and it.char_count() <= 100, "Enter a name of up to 100 characters."

pub type PressName = Text
  where not it.is_blank() and it.char_count() <= 60, "Enter a name of up to 60 characters."

// These are only saved. The page has its own, in presses.stet and bindings.stet.
pub data Press { name: PressName, rates: Rates }
pub data Binding { name: BindingName, terms: Terms }

// `revision` goes up with each change, so that a late request can't act on a quote that has been
// changed and then changed back.
pub data Quote { details: Details, stage: Stage, asked_at: Moment, revision: Int }

pub fn Quote.shown(self, id: Str) -> ShownQuote {
  ShownQuote { id, details: @details, stage: @stage, asked_at: @asked_at, revision: @revision }
}

// Anyone can join, so there's a limit to what a customer can save without the shop's say.
pub const max_unconfirmed = 500

pub data QuoteIndexes {
  customer: store.Index<Text>,
  status: store.Index<Text>,
  unconfirmed: store.Index<Text>,  // by customer
}

pub QuoteIndexes is store.Indexes<Text, Private<Quote>> {
  fn add_keys(edit self, _id: Text, stored: Private<Quote>) {
    @customer.add(stored.owner)
    @status.add(stored.read_for_index(@status).stage.status().name)
    if stored.read_for_index(@unconfirmed).stage is not :confirmed(_, _) {
      @unconfirmed.add(stored.owner)
    }
  }
}

// The owner of the private rows that are only for estimators.
pub const shop = "shop"

pub type State {
  pub names: store.Table<Text, UserName> = store.Table(),  // by user id
  pub presses: store.Table<Text, Private<Press>> = store.Table(),
  pub bindings: store.Table<Text, Private<Binding>> = store.Table(),
  pub quotes: store.Table<Text, Private<Quote>, store.InMemory, QuoteIndexes> = store.Table(),

  // The press that priced each accepted quote, with its rates as they were then. By quote id.
  pub job_presses: store.Table<Text, Private<Press>> = store.Table(),

  // Likewise its binding, unless it's unbound.
  pub job_bindings: store.Table<Text, Private<Binding>> = store.Table(),
}

pub State is store.Tables

pub const database = saved_state.Database<State>.new()

// Users sign in with an email address that they've shown is theirs. Their session is in a cookie.
pub const store_options: saved_state.Options = saved_state.Options {
  members: members.Options {
    token_transport: :cookie,
    names: :confirmed_emails,
    // So that an admin who leaves can be removed by another. Any admin can then demote or disable
    // the rest.
    top_role: Role.admin.rank(),
  },
  // The reply to each save is kept for a day, so this limits the room that one account's can take.
  max_idempotency_keys_per_caller: 2_000,
}

// The claim in main.stet lists the functions that may call this.
fn opened<T: Copy + Owned>(stored: Private<T>) -> T {
  stored.read(private_rows.read_as(stored.owner)) else panic("a row's owner can read it")
}

fn inside<T: Copy + Owned>(row: Private<T>?) -> T? { opened(try row) }

pub fn State.unconfirmed_count(self, customer_id: Str) -> Int {
  @quotes.count_by(it => it.unconfirmed, customer_id)
}

// This goes by the index, so it needn't open the row.
pub fn State.has_status(self, id: Str, status: Status) -> Bool {
  @quotes.all_with_key(it => it.status, status.name).from(id).through(id).count() > 0
}

pub fn State.save_quote(edit self, id: Str, customer_id: Str, quote: Quote) {
  claim inside(@quotes.row(id)) is some(saved)
    and identical(saved.stage, quote.stage)
    and identical(saved.details, quote.details)
    and saved.revision > quote.revision

  @quotes.put(id, Private(customer_id, Quote { ..quote, revision: quote.revision + 1 }))
}

// The bindings without their costs, in the order that they were added.
pub fn State.shown_bindings(self) -> List<ShownBinding> {
  claim every id: Text {
    if @bindings.row(id) is not none {
      any shown in result { shown.id == id }
    }
  }

  @bindings.all().keys().filter_map(id => @shown_binding(id))
}

// This gives none if the binding has been removed.
pub fn State.shown_binding(self, id: Str) -> ShownBinding? {
  saved = opened(try @bindings.get(id))
  ShownBinding { id, name: saved.name, sizes: saved.terms.sizes }
}

pub fn State.chosen_binding(self, binding_id: Text?) -> ChosenBinding {
  id = binding_id else return :unbound
  :bound(@shown_binding(id) else return :removed)
}

// This gives none for an unbound request, and for a binding that has been removed.
pub fn State.stored_binding(self, binding_id: Text?) -> Private<Binding>? {
  @bindings.get(try binding_id)
}
