// The shop that the tests share. Its rates are round, so that prices can be worked out by hand.
import calls { Edit, Seen }
import server/scenarios { TestClient }
import ../share/binding { Sizes }
import ../share/booklet { Booklet, Request }
import ../share/quote { Details }
import ./account { signed_in }
import ./bindings { Binding }
import ./presses { ListedPress, Press }
import ./price_list { PriceList }
import ./rates { Rates, SetupCost, Terms }

// This is the cheaper press for a short run.
pub const digital = Press {
  name: "Digital",
  rates: Rates { setup_cost: 20, sheet_cost: 0.1, pages_per_sheet: 4, batch_size: 25 },
}

// This is the cheaper press for a long run.
pub const offset = Press {
  name: "Offset",
  rates: Rates { setup_cost: 200, sheet_cost: 0.12, pages_per_sheet: 16, batch_size: 250 },
}

pub const saddle = Binding {
  name: "Saddle stitch",
  terms: Terms { sizes: Sizes { step: 4, fewest: 8, most: 60 }, setup_cost: 15, copy_cost: 0.2 },
}

pub const perfect = Binding {
  name: "Perfect bound",
  terms: Terms { sizes: Sizes { step: 2, fewest: 40, most: 400 }, setup_cost: 60, copy_cost: 1.5 },
}

// This allows 28 to 38 pages and 470 to 600 copies. As asked, it costs $470 on the offset press.
pub const program_request = Request {
  booklet: Booklet { pages: 34, copies: 520 },
  fewer_pages: 6,
  more_pages: 4,
  fewer_copies: 50,
  more_copies: 80,
}

pub const program = Details { title: "Program", request: program_request, note: "Matte paper." }

// The same booklet, with room for all of its 14 blank pages and 230 spare copies.
pub const roomy_request = Request {
  ..program_request,
  fewer_pages: 10,
  more_pages: 30,
  fewer_copies: 300,
  more_copies: 500,
}

pub fn roomy_program(binding_id: Text? = none) -> Details {
  program_for(Request { ..roomy_request, binding_id })
}

pub fn program_for(request: Request) -> Details { Details { ..program, request } }

// The program, under another title.
pub fn titled(title: Str) -> Details { Details { ..program, title } }

// With the defaults and Saddle stitch, this costs $495 as asked, and $435 for 32 pages.
pub fn catalog(binding_id: Text?, pages: Int = 34, copies: Int = 500, bend: Int = 4) -> Details {
  request = Request {
    booklet: Booklet { pages, copies },
    fewer_pages: bend,
    more_pages: bend,
    fewer_copies: 0,
    more_copies: 0,
    binding_id,
  }

  Details { title: "Catalog", request, note: "" }
}

pub fn prices_of(presses: [Rates], binding: Terms? = none) -> PriceList {
  PriceList.for_presses(presses, binding) else panic("there are no presses")
}

// ## What an estimator does to the shop

// Adds both presses, and returns the estimator who did.
pub fn open_shop() -> TestClient {
  estimator = signed_in("admin")
  for press in [digital, offset] { _ = estimator.send(Server.presses.add(press)) }
  estimator
}

// Adds both presses and both bindings, and returns the estimator who did, and Saddle stitch's id.
pub fn open_bindery() -> (TestClient, Text) {
  estimator = open_shop()
  saddle_id = estimator.send(Server.bindings.add(saddle))
  _ = estimator.send(Server.bindings.add(perfect))
  (estimator, saddle_id)
}

// What a form would send, if it began with `saved` and this change were typed in it.
pub fn edit_of<T: Copy + Owned + Equal>(saved: T, change: fn(edit T)) -> Edit<T> {
  var changed = copy saved
  change(edit changed)
  Edit.of(saved, changed)
}

fn listed_press(estimator: TestClient, name: Str) -> ListedPress {
  estimator.send(Server.presses.list()).first_where(row => row.press.name == name)
    else panic("there's no such press")
}

pub fn change_press(estimator: TestClient, name: Str, change: fn(edit Press)) {
  row = listed_press(estimator, name)
  _ = estimator.send(Server.presses.update(row.id, edit_of(row.press, change)))
}

// This moves each of the program's prices by as much as it moves the offset press's $200.
pub fn set_offset_setup(estimator: TestClient, setup_cost: SetupCost) {
  change_press(estimator, "Offset", (edit it) => { it.rates.setup_cost = setup_cost })
}

pub fn remove_press(estimator: TestClient, name: Str) {
  estimator.send(Server.presses.remove(Seen.of(listed_press(estimator, name))))
}

// Offset goes first, since a stitched program would otherwise show its dearer price on the way.
pub fn remove_presses(estimator: TestClient) {
  for name in ["Offset", "Digital"] { remove_press(estimator, name) }
}

// These two take the first binding, so they find Saddle stitch after it's renamed too.
pub fn change_saddle(estimator: TestClient, change: fn(edit Binding)) {
  row = copy estimator.send(Server.bindings.list())[0]
  _ = estimator.send(Server.bindings.update(row.id, edit_of(row.binding, change)))
}

pub fn remove_saddle(estimator: TestClient) {
  estimator.send(Server.bindings.remove(Seen.of(estimator.send(Server.bindings.list())[0])))
}
