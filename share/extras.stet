// Takes the blank pages or the spare copies that a price already pays for. The page works this out
// from the grid, so it needs no rates and no call to the server.
import ./binding { Sizes }
import ./booklet { Booklet, Offer, Request }

pub type Extra = blank_pages | spare_copies

// The version with all of one extra that's in range. It's the offer's own if none of it is.
pub fn with_extra(offer: Offer, extra: Extra, sizes: Sizes, request: Request) -> Booklet {
  require sizes.allows(request, offer.booklet)
  require offer.blank_pages >= 0 and offer.spare_copies >= 0
  claim sizes.allows(request, result) and pays_for(offer, result)

  // It adds only that extra, and leaves none of it that's in range.
  claim if extra is :blank_pages {
    result.copies == offer.booklet.copies
  } else {
    result.pages == offer.booklet.pages
  }

  claim every other: Booklet {
    if sizes.allows(request, other) and pays_for(offer, other) {
      if extra is :blank_pages {
        other.pages <= result.pages
      } else {
        other.copies <= result.copies
      }
    }
  }

  (start, limit) = (offer.booklet, request.largest())
  match extra {
    :blank_pages => {
      pages = min(start.pages + offer.blank_pages, limit.pages)
      sizes.trim(request, Booklet { ..start, pages })
    }
    :spare_copies => Booklet {
      ..start,
      copies: min(start.copies + offer.spare_copies, limit.copies),
    }
  }
}

// Whether a version only adds pages that an offer leaves blank, and copies that it has to spare.
pub fn pays_for(offer: Offer, version: Booklet) -> Bool {
  0 <= version.pages - offer.booklet.pages <= offer.blank_pages
    and 0 <= version.copies - offer.booklet.copies <= offer.spare_copies
}

pub fn stretched(offer: Offer, version: Booklet) -> Offer {
  require pays_for(offer, version)

  Offer {
    booklet: version,
    price: offer.price,
    blank_pages: offer.blank_pages - (version.pages - offer.booklet.pages),
    spare_copies: offer.spare_copies - (version.copies - offer.booklet.copies),
  }
}

// The version that a customer has picked. Only one that took an extra may be off the grid.
pub data Pick { version: Booklet, took_extra: Bool = false }

// This gives none if the grid has moved away from the version, or the version is out of range.
pub fn Pick.offer(self, grid: [List<Offer>], sizes: Sizes, request: Request) -> Offer? {
  // No other version is ever put in the place of the one that's picked.
  claim if result is some(found) { found.booklet == @version }

  // Any cell can be picked.
  claim every row in grid {
    every cell in row {
      if cell.booklet == @version and not @took_extra { result is not none }
    }
  }

  cells = grid.flat_map(row => row)
  if not @took_extra { return cells.first_where(cell => cell.booklet == @version) }
  if not sizes.allows(request, @version) { return none }
  stretched(try cells.first_where(cell => pays_for(cell, @version)), @version)
}
