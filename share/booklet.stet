// What a customer asks for, and what they're offered.
import ./money { Usd }

pub const max_pages = 1_000
pub const max_copies = 100_000

pub type Pages = Int where 1 <= it <= max_pages, "Enter from 1 to 1,000 pages."
pub type Copies = Int where 1 <= it <= max_copies, "Enter from 1 to 100,000 copies."

pub data Booklet { pages: Pages, copies: Copies }

pub fn Booklet.is_at_least(self, other: Booklet) -> Bool {
  @pages >= other.pages and @copies >= other.copies
}

// One version of a booklet, with what its price pays for besides. It doesn't name a press.
pub data Offer { booklet: Booklet, price: Usd, blank_pages: Int, spare_copies: Int }

pub type Bend = Int where 0 <= it <= max_copies, "Enter a number from 0 to 100,000."

// A booklet, and how far its customer will let it bend each way.
pub data Request {
  booklet: Booklet,
  fewer_pages: Bend,
  more_pages: Bend,
  fewer_copies: Bend,
  more_copies: Bend,
  binding_id: Text? = none,  // This is none if it's unbound.
}

pub fn Request.smallest(self) -> Booklet {
  Booklet {
    pages: max(1, @booklet.pages - @fewer_pages),
    copies: max(1, @booklet.copies - @fewer_copies),
  }
}

pub fn Request.largest(self) -> Booklet {
  Booklet {
    pages: min(max_pages, @booklet.pages + @more_pages),
    copies: min(max_copies, @booklet.copies + @more_copies),
  }
}

pub fn Request.allows(self, version: Booklet) -> Bool {
  claim result
    == (-@fewer_pages <= version.pages - @booklet.pages <= @more_pages
      and -@fewer_copies <= version.copies - @booklet.copies <= @more_copies)

  version.is_at_least(@smallest()) and @largest().is_at_least(version)
}
