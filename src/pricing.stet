// All that a customer is told about a request's price.
part proofs/pricing

import ../share/binding { ChosenBinding }
import ../share/booklet { Request }
import ../share/money { Usd }
import ./neighbors { Neighbors }
import ./state { State }

// What the request as asked would cost in another binding, or unbound.
pub data OtherPrice { binding_id: Text?, name: Text, price: Usd }

pub data Pricing {
  binding: ChosenBinding,
  is_outside_limits: Bool,
  neighbors: Neighbors?,
  others: List<OtherPrice>,
}

pub fn Pricing.new(db: State, request: Request) -> Pricing {
  // A request has suggestions and a grid just when it has a price, and they're in its own binding.
  claim (result.neighbors is none) == (db.price_today(request.binding_id, request.booklet) is none)
  claim if result.neighbors is some(found) {
    db.price_list(request.binding_id) is some(today) and found == Neighbors(today, request)
  }

  // Each other price is today's, under its binding's name.
  claim every other in result.others {
    other.binding_id != request.binding_id
      and other.name == db.chosen_binding(other.binding_id).label()
      and db.price_today(other.binding_id, request.booklet) == other.price
  }

  // None is left out, whether or not the request's own binding can make it.
  claim every binding_id: Text? {
    if binding_id != request.binding_id
        and db.price_today(binding_id, request.booklet) is not none {
      any other in result.others { other.binding_id == binding_id }
    }
  }

  binding = db.chosen_binding(request.binding_id)
  Pricing {
    binding,
    is_outside_limits: binding is :bound(shown) and not shown.sizes.makes(request.booklet.pages),
    neighbors: neighbors_of(db, request),
    others: other_prices(db, request),
  }
}

fn neighbors_of(db: State, request: Request) -> Neighbors? {
  prices = try db.price_list(request.binding_id)
  if prices.makes(request.booklet) { Neighbors(prices, request) } else { none }
}

pub fn other_prices(db: State, request: Request) -> List<OtherPrice> {
  binding_ids(db).filter_map(binding_id => other_price(db, request, binding_id))
}

// Unbound comes first.
pub fn binding_ids(db: State) -> List<Text?> {
  claim every binding_id: Text? {
    if db.price_list(binding_id) is not none { result.has(binding_id) }
  }

  var ids: List<Text?> = [none]
  ids.append(db.shown_bindings().map(shown => some(shown.id)))
  ids
}

pub fn other_price(db: State, request: Request, binding_id: Text?) -> OtherPrice? {
  if binding_id == request.binding_id { return none }
  price = try db.price_today(binding_id, request.booklet)
  OtherPrice { binding_id, name: db.chosen_binding(binding_id).label(), price }
}
