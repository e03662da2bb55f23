// What anyone may know of a binding. Its costs are in src/rates.stet.
import ./booklet { Pages }

// What a request with no binding is called. No binding may have this name.
pub const unbound = "Unbound"

pub type BindingName = Text where not it.is_blank(), "Enter a name."
pub type PageStep = Int where 1 <= it <= 32, "Enter a step from 1 to 32 pages."

// The page counts that a binding makes.
pub data Sizes { step: PageStep, fewest: Pages, most: Pages }
  where fewest % step == 0 and most % step == 0 and fewest <= most,
    "The fewest and most pages have to be multiples of the step, with the fewest no higher."

pub data ShownBinding { key id: Text, name: Text, sizes: Sizes }
