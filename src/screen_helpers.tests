// What a customer does and reads on a quote's screen.
import test_tabs { BrowserTab, css }
import server/scenarios { TestClient, wait }
import ../share/quote { Details }
import ./quotes

pub const fill = "Fill the blank pages"
pub const spares = "Take the spare copies"
pub const accept_button = css("aside form button")

// Asks for a quote, and returns its screen and its id.
pub fn ask_and_open(customer: TestClient, details: Details) -> (BrowserTab, Text) {
  id = customer.send(Server.quotes.ask(details))
  (customer.open_tab("/quotes/{id}"), id)
}

// ## Reading it

pub fn picked(tab: BrowserTab) -> Text { tab.texts(css(".offer h2, .binding, .total")).join(", ") }
pub fn paid_for(tab: BrowserTab) -> List<Text> { tab.texts(css("figcaption strong")) }
pub fn buttons(tab: BrowserTab) -> List<Text> { tab.texts(css("aside button")) }
pub fn warnings(tab: BrowserTab) -> List<Text> { tab.texts(css("aside form .warning")) }
pub fn other_prices(tab: BrowserTab) -> List<Text> { tab.texts(css(".other-prices li")) }

// Whether it says that a press of Accept was stopped.
pub fn says_stopped(tab: BrowserTab) -> Bool {
  tab.has_text(css("aside form"), "has changed since")
}

// Scrolls each of the chooser's buttons up to the header, and checks that all of it is in view.
pub fn expect_all_in_reach(tab: BrowserTab, height: Int) {
  (controls, header) = (css(".chooser button"), css(".shell > header"))
  count = tab.count(controls)
  expect count > 20

  // In a wide window Accept is beside the grid, whose last columns scroll sideways to clear it.
  is_beside = tab.bounding_box(css("aside form")).x > tab.bounding_box(css(".choices")).width
  for index in 0..count {
    top = tab.bounding_box(header).height + 1.0
    distance = tab.bounding_boxes(controls)[index].y - top
    if distance.abs() > 1.0 { tab.scroll_by(header, 0.0, distance) }
    box = tab.bounding_boxes(controls)[index]
    expect box.y >= 0 and box.y + box.height <= F64(height)

    is_accept = box == tab.bounding_box(accept_button)
    expect not box.overlaps(tab.bounding_box(header))
    expect not box.overlaps(tab.bounding_box(css("nav")))
    expect is_accept or is_beside or not box.overlaps(tab.bounding_box(css("aside form")))
  }
}

// ## Using it

pub fn pick_suggestion(tab: BrowserTab, heading: Str) {
  tab.click(css(".choice strong", text: heading))
  wait(2s)
}

// Picks 24 pages × 525 copies of the roomy program, for $335, which the grid doesn't show.
pub fn pick_off_the_grid(tab: BrowserTab) {
  tab.click("24 pages × 520 copies for $335.00")
  tab.click(spares)
}

// Saves the request, with what's typed in each of these fields.
pub fn save(tab: BrowserTab, entries: [(Str, Str)]) {
  tab.click("Change request")
  for (label, typed) in entries { tab.type(label, typed) }
  tab.click("Save")
  wait(3s)
}

// Presses Accept until that works, and returns how many presses it took.
pub fn presses_to_accept(tab: BrowserTab) -> Int {
  for count in 1..=3 {
    wait(2s)
    tab.click(accept_button)
    if tab.is_visible("Awaiting confirmation") { return count }
    expect says_stopped(tab)
  }

  panic("Accept never worked")
}
