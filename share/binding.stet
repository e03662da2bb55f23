// What anyone may know of a binding. Its costs are in src/rates.stet.
import ./booklet { Booklet, Pages, Request, max_pages }

// What's shown in place of a binding's name. No binding may be given either of these.
pub const unbound = "Unbound"
pub const removed_binding = "Removed binding"

pub type BindingName = Text where not it.is_blank(), "Enter a name."
pub type PageStep = Int where 1 <= it <= 32, "Enter a step from 1 to 32 pages."

// The page counts that a binding makes.
pub data Sizes { step: PageStep, fewest: Pages, most: Pages }
  where fewest % step == 0 and most % step == 0 and fewest <= most,
    "The fewest and most pages have to be multiples of the step, with the fewest no higher."

// A request with no binding can have any number of pages.
pub const any_size = Sizes { step: 1, fewest: 1, most: max_pages }

pub fn Sizes.round_up(self, pages: Pages) -> Int {
  claim result % @step == 0 and pages <= result < pages + @step

  pages.ceil_div(@step) * @step
}

pub fn Sizes.makes(self, pages: Pages) -> Bool {
  claim result == (@fewest <= @round_up(pages) <= @most)

  @fewest - @step < pages <= @most
}

// The largest multiple of the step that fits in this many pages, and isn't over the limit.
pub fn Sizes.largest_within(self, room: Int) -> Int {
  require room >= 0
  claim result % @step == 0 and result <= room and result <= @most
  claim result + @step > room or result == @most

  min(@most, room / @step * @step)
}

// Whether a version may be suggested, shown in the grid or accepted.
pub fn Sizes.allows(self, request: Request, version: Booklet) -> Bool {
  claim if result { @makes(version.pages) }
  claim if self == any_size { result == request.allows(version) }

  is_a_size = version.pages % @step == 0 and @fewest <= version.pages <= @most
  @makes(request.booklet.pages)
    and request.allows(version)
    and (version.pages == request.booklet.pages or is_a_size)
}

pub fn Sizes.smallest(self, request: Request) -> Booklet {
  require @makes(request.booklet.pages)
  claim @allows(request, result)
  claim every other: Booklet {
    if @allows(request, other) { other.is_at_least(result) }
  }

  least = request.smallest()
  Booklet { ..least, pages: min(request.booklet.pages, max(@fewest, @round_up(least.pages))) }
}

pub fn Sizes.largest(self, request: Request) -> Booklet {
  require @makes(request.booklet.pages)
  claim @allows(request, result)
  claim every other: Booklet {
    if @allows(request, other) { result.is_at_least(other) }
  }

  @trim(request, request.largest())
}

// Drops the fewest pages that it takes to reach a version that's allowed.
pub fn Sizes.trim(self, request: Request, version: Booklet) -> Booklet {
  require @makes(request.booklet.pages) and request.allows(version)
  require version.is_at_least(@smallest(request))
  claim @allows(request, result)
    and result.pages <= version.pages
    and result.copies == version.copies
  claim every other: Booklet {
    if @allows(request, other) and other.pages <= version.pages { other.pages <= result.pages }
  }

  (asked, size) = (request.booklet.pages, @largest_within(version.pages))
  Booklet { ..version, pages: if size < asked <= version.pages { asked } else { size } }
}

pub data ShownBinding { key id: Text, name: Text, sizes: Sizes }

// A request's binding, as it is today.
pub type ChosenBinding = unbound | bound(ShownBinding) | removed

pub fn ChosenBinding.label(self) -> Text {
  match self {
    :unbound => unbound
    :bound(shown) => shown.name
    :removed => removed_binding
  }
}

pub fn ChosenBinding.sizes(self) -> Sizes? {
  match self {
    :unbound => any_size
    :bound(shown) => shown.sizes
    :removed => none
  }
}
