// A press can move another button under the finger or the pointer, just in time for a second one.
import calls { Seen }
import test_tabs { BrowserTab, css }
import server/scenarios { TestClient, wait }
import ../share/booklet { Booklet, Request }
import ../share/quote { Details }
import ./accepting { choices }
import ./account { joined }
import ./main { play }
import ./orders { answering }
import ./presses { Press }
import ./quotes { quote_of }
import ./rates { PagesPerSheet, Rates }
import ./sample_shop { offset, open_shop, program, roomy_request }
import ./taking_extras { fill, open_quote, picked }

with scenarios, test_tabs

// A point of the window.
data Spot { x: F64, y: F64 }
type Pointer = finger | mouse

// `down` is how far down the target the spot is, from 0 to 1.
fn spot_on(tab: BrowserTab, target: Str, down: F64 = 0.5) -> Spot {
  box = tab.bounding_box(target)
  Spot { x: box.x + box.width / 2.0, y: box.y + box.height * down }
}

// Presses whatever is there.
fn press_at(tab: BrowserTab, spot: Spot, pointer: Pointer) {
  front = css(if tab.count(css("dialog[open]")) > 0 { "dialog[open]" } else { "html" })
  box = tab.bounding_box(front)
  if pointer is :finger {
    tab.finger_down(front, spot.x - box.x, spot.y - box.y)
    tab.finger_up()
  } else {
    tab.point_at(front, spot.x - box.x, spot.y - box.y)
    tab.pointer_down()
    tab.pointer_up()
  }
}

fn press_twice(tab: BrowserTab, spot: Spot, pointer: Pointer) {
  press_at(tab, spot, pointer)
  wait(700ms)
  press_at(tab, spot, pointer)
  wait(3s)
}

// Scrolls the target's top to `y`, or as near as the page goes.
fn scroll(tab: BrowserTab, target: Str, y: Int) {
  tab.scroll_by(css(".shell > header"), 0.0, tab.bounding_box(target).y - F64(y))
}

// Accepts 24 pages × 225 copies, for $155.
fn accept_lowest(customer: TestClient, id: Str) {
  lowest = choices(customer, id).min_by(it => (it.offer.price, -it.offer.booklet.copies)) else never
  customer.send(Server.accepting.accept(Seen.of(lowest)))
}

fn add_wide_press(estimator: TestClient, pages_per_sheet: PagesPerSheet) {
  wide = Press { name: "Wide", rates: Rates { ..offset.rates, pages_per_sheet } }
  _ = estimator.send(Server.presses.add(wide))
}

const long_request = Request {
  ..roomy_request,
  booklet: Booklet { pages: 66, copies: 520 },
  more_pages: 100,
}

test "a second tap on Choose again accepts nothing, and a later tap on Accept does" {
  set_time_limit(2m)
  play(() => {
    (estimator, ann) = (open_shop(), joined("ann"))
    id = ann.send(Server.quotes.ask(Details { ..program, request: roomy_request }))
    accept_lowest(ann, id)
    estimator.send(answering(estimator, id, :decline))
    tab = ann.open_tab("/quotes/{id}")
    expect picked(tab) == "24 pages × 225 copies, Unbound, $155.00"
    tab.resize(390, 844)
    scroll(tab, "Choose again", 0)
    press_twice(tab, spot_on(tab, "Choose again"), :finger)
    expect quote_of(ann, id).stage is :open

    tab.tap("Accept for $470.00")
    expect tab.is_visible("Awaiting confirmation")
    expect picked(tab) == "34 pages × 520 copies, Unbound, $470.00"
  })
}

test "a second tap on Save accepts nothing" {
  set_time_limit(2m)
  play(() => {
    (_, ann) = (open_shop(), joined("ann"))
    (tab, id) = open_quote(ann)
    tab.resize(390, 844)
    tab.tap("Change request")
    tab.type("Pages", "60")
    press_twice(tab, spot_on(tab, "Save", down: 0.95), :finger)
    expect quote_of(ann, id).stage is :open
    expect picked(tab) == "60 pages × 520 copies, Unbound, $560.00"
  })
}

test "a second tap on Save and compare accepts nothing" {
  set_time_limit(2m)
  play(() => {
    (_, ann) = (open_shop(), joined("ann"))
    tab = ann.open_tab("/quotes/new")
    tab.resize(390, 844)
    tab.type("Title", "Menu")
    scroll(tab, "Save and compare", 844 - 150)
    press_twice(tab, spot_on(tab, "Save and compare"), :finger)
    expect ann.send(Server.quotes.mine()).map(row => row.status) == [:open]
    expect picked(tab) == "18 pages × 260 copies, Unbound, $157.50"
  })
}

test "a second click on Fill the blank pages neither accepts nor takes the spare copies" {
  set_time_limit(2m)
  play(() => {
    (pages_per_sheet, filled) = each(
      (64, "128 pages × 520 copies, Unbound, $380.00"),
      (32, "96 pages × 520 copies, Unbound, $470.00"),
    )
    (estimator, ann) = (open_shop(), joined("ann"))
    add_wide_press(estimator, pages_per_sheet)
    (tab, id) = open_quote(ann, long_request)
    press_twice(tab, spot_on(tab, fill), :mouse)
    expect quote_of(ann, id).stage is :open and picked(tab) == filled
  })
}
