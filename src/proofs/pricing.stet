// What the page works out from a Pricing, with share/extras.stet, is what the shop would offer.
part of pricing

import ../../share/booklet { Offer }
import ../../share/extras { Extra, Pick, pays_for, with_extra }
import ../price_list { PriceList }

// The offer that an open quote's screen shows for a pick, and that its Accept sends.
spec fn shown_for(priced: Pricing, request: Request, pick: Pick) -> Offer? {
  found = try priced.neighbors
  pick.offer(found.grid, try priced.binding.sizes(), request)
}

// Whatever is picked, and whatever the rates were then, a screen that's up to date only shows an
// offer that's in range and is today's.
pub proof fn a_pick_shows_todays_offer(db: State, request: Request, pick: Pick) {
  claim if shown_for(Pricing(db, request), request, pick) is some(offer) {
    db.offers(request, offer)
  }

  if db.price_list(request.binding_id) is some(today) and today.makes(request.booklet) {
    prove Pricing(db, request).binding.sizes() == today.sizes()
    is_todays(today, request, pick)
  }
}

// From whatever is picked, either button picks a version that's shown, at the same price.
pub proof fn a_button_keeps_the_price(db: State, request: Request, pick: Pick, extra: Extra) {
  spec priced = Pricing(db, request)
  claim if shown_for(priced, request, pick) is some(start) {
    priced.binding.sizes() is some(sizes)
      and shown_for(priced, request, Pick {
        version: with_extra(start, extra, sizes, request),
        took_extra: true,
      })?.price == start.price
  }

  if db.price_list(request.binding_id) is some(today) and today.makes(request.booklet) {
    prove priced.binding.sizes() == today.sizes()
    is_todays(today, request, pick)
    if shown_for(priced, request, pick) is some(start) {
      version = with_extra(start, extra, today.sizes(), request)
      price_list.extras_are_free(today, start.booklet, version)
      is_todays(today, request, Pick { version, took_extra: true })
    }
  }
}

proof fn is_todays(prices: PriceList, request: Request, pick: Pick) {
  require prices.makes(request.booklet)

  spec grid = Neighbors(prices, request).grid
  claim if pick.offer(grid, prices.sizes(), request) is some(offer) {
    prices.allows(request, offer.booklet) and offer == prices.offer(offer.booklet)
  }

  cells = grid.flat_map(row => row)
  prove every cell in cells {
    prices.allows(request, cell.booklet) and cell == prices.offer(cell.booklet)
  }

  if prices.allows(request, pick.version)
      and cells.first_where(cell => pays_for(cell, pick.version)) is some(cell) {
    price_list.extras_are_free(prices, cell.booklet, pick.version)
  }
}
