// All that a customer is told about a request's price.
import ../share/binding { ChosenBinding }
import ../share/booklet { Request }
import ./neighbors { Neighbors }
import ./state { State }

pub data Pricing { binding: ChosenBinding, is_outside_limits: Bool, neighbors: Neighbors? }

pub fn Pricing.new(db: State, request: Request) -> Pricing {
  // A request has suggestions and a grid just when it has a price, and they're in its own binding.
  claim (result.neighbors is none) == (db.price_today(request.binding_id, request.booklet) is none)
  claim if result.neighbors is some(found) {
    db.price_list(request.binding_id) is some(today) and found == Neighbors(today, request)
  }

  binding = db.chosen_binding(request.binding_id)
  Pricing {
    binding,
    is_outside_limits: binding is :bound(shown) and not shown.sizes.makes(request.booklet.pages),
    neighbors: neighbors_of(db, request),
  }
}

fn neighbors_of(db: State, request: Request) -> Neighbors? {
  prices = try db.price_list(request.binding_id)
  if prices.makes(request.booklet) { Neighbors(prices, request) } else { none }
}
