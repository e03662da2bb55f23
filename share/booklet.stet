// What a customer asks for, and what they're offered.
import ./money { Usd }

pub const max_pages = 1_000
pub const max_copies = 100_000

pub type Pages = Int where 1 <= it <= max_pages, "Enter from 1 to 1,000 pages."
pub type Copies = Int where 1 <= it <= max_copies, "Enter from 1 to 100,000 copies."

pub data Booklet { pages: Pages, copies: Copies }

// One version of a booklet, with what its price pays for besides. It doesn't name a press.
pub data Offer { booklet: Booklet, price: Usd, blank_pages: Int, spare_copies: Int }
