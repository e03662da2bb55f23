// A press can move another button under the finger or the pointer, just in time for a second one.
import calls { Seen }
import test_tabs { BrowserTab, css }
import server/scenarios { TestClient, anonymous, wait }
import ../share/booklet { Booklet, Request }
import ./account { joined }
import ./call_helpers { answering, place_order, quote_of }
import ./main { play }
import ./presses { Press }
import ./quotes
import ./rates { PagesPerSheet, Rates }
import ./sample_shop { offset, open_shop, program, program_for, roomy_program, roomy_request }
import ./screen_helpers { ask_and_open, fill, picked, spares }

with scenarios, test_tabs

// A point of the window.
data Spot { x: F64, y: F64 }
type Pointer = finger | mouse

// `down` is how far down the target the spot is, from 0 to 1.
fn spot_on(tab: BrowserTab, target: Str, down: F64 = 0.5) -> Spot {
  box = tab.bounding_box(target)
  Spot { x: box.x + box.width / 2.0, y: box.y + box.height * down }
}

// Presses whatever is there.
fn press_at(tab: BrowserTab, spot: Spot, pointer: Pointer) {
  front = css(if tab.count(css("dialog[open]")) > 0 { "dialog[open]" } else { "html" })
  box = tab.bounding_box(front)
  if pointer is :finger {
    tab.finger_down(front, spot.x - box.x, spot.y - box.y)
    tab.finger_up()
  } else {
    tab.point_at(front, spot.x - box.x, spot.y - box.y)
    tab.pointer_down()
    tab.pointer_up()
  }
}

fn press_twice(tab: BrowserTab, spot: Spot, pointer: Pointer) {
  press_at(tab, spot, pointer)
  wait(700ms)
  press_at(tab, spot, pointer)
  wait(3s)
}

// Scrolls the target's top to `y`, or as near as the page goes.
fn scroll(tab: BrowserTab, target: Str, y: Int) {
  tab.scroll_by(css(".shell > header"), 0.0, tab.bounding_box(target).y - F64(y))
}

fn add_wide_press(estimator: TestClient, pages_per_sheet: PagesPerSheet) {
  wide = Press { name: "Wide", rates: Rates { ..offset.rates, pages_per_sheet } }
  _ = estimator.send(Server.presses.add(wide))
}

const long_request = Request {
  ..roomy_request,
  booklet: Booklet { pages: 66, copies: 520 },
  more_pages: 100,
}

test "a second tap on Choose again accepts nothing, and a later tap on Accept does" {
  set_time_limit(2m)
  play(() => {
    (estimator, ann) = (open_shop(), joined("ann"))
    id = place_order(ann, roomy_program())
    estimator.send(answering(estimator, id, :decline))
    tab = ann.open_tab("/quotes/{id}")
    expect picked(tab) == "24 pages × 225 copies, Unbound, $155.00"
    tab.resize(390, 844)
    scroll(tab, "Choose again", 0)
    press_twice(tab, spot_on(tab, "Choose again"), :finger)
    expect quote_of(ann, id).stage is :open

    tab.tap("Accept for $470.00")
    expect tab.is_visible("Awaiting confirmation")
    expect picked(tab) == "34 pages × 520 copies, Unbound, $470.00"
  })
}

test "a second tap on Save accepts nothing" {
  set_time_limit(2m)
  play(() => {
    (_, ann) = (open_shop(), joined("ann"))
    (tab, id) = ask_and_open(ann, roomy_program())
    tab.resize(390, 844)
    tab.tap("Change request")
    tab.type("Pages", "60")
    press_twice(tab, spot_on(tab, "Save", down: 0.95), :finger)
    expect quote_of(ann, id).stage is :open
    expect picked(tab) == "60 pages × 520 copies, Unbound, $560.00"
  })
}

test "a second tap on Save and compare accepts nothing" {
  set_time_limit(2m)
  play(() => {
    (_, ann) = (open_shop(), joined("ann"))
    tab = ann.open_tab("/quotes/new")
    tab.resize(390, 844)
    tab.type("Title", "Menu")
    scroll(tab, "Save and compare", 844 - 150)
    press_twice(tab, spot_on(tab, "Save and compare"), :finger)
    expect ann.send(Server.quotes.mine()).map(row => row.status) == [:open]
    expect picked(tab) == "18 pages × 260 copies, Unbound, $157.50"
  })
}

test "a second click on Fill the blank pages neither accepts nor takes the spare copies" {
  set_time_limit(2m)
  play(() => {
    (pages_per_sheet, filled) = each(
      (64, "128 pages × 520 copies, Unbound, $380.00"),
      (32, "96 pages × 520 copies, Unbound, $470.00"),
    )
    (estimator, ann) = (open_shop(), joined("ann"))
    add_wide_press(estimator, pages_per_sheet)
    (tab, id) = ask_and_open(ann, program_for(long_request))
    press_twice(tab, spot_on(tab, fill), :mouse)
    expect quote_of(ann, id).stage is :open and picked(tab) == filled
  })
}

test "pressing a button twice accepts nothing, though it's just above Accept" {
  set_time_limit(2m)
  play(() => {
    (_, ann) = (open_shop(), joined("ann"))
    (tab, id) = ask_and_open(ann, roomy_program())
    tab.resize(1280, 900)
    tab.point_at(spares, 20.0, tab.bounding_box(spares).height - 2.0)
    match each("double click", "two clicks", "keyboard") {
      "double click" => tab.double_click(spares)
      "two clicks" => {
        for _click in 0..2 {
          tab.pointer_down()
          tab.pointer_up()
          wait(1s)
        }
      }
      else => {
        tab.press_in(spares, "enter")
        tab.press("enter")
        expect tab.is_focused(css(".extra:last-child"))
      }
    }

    wait(3s)
    expect picked(tab) == "34 pages × 750 copies, Unbound, $470.00"
    expect quote_of(ann, id).stage is :open
  })
}

test "just after another button, Accept works by keyboard, in another spot, or once the pause is over" {
  set_time_limit(2m)
  play(() => {
    (estimator, ann) = (open_shop(), joined("ann"))
    add_wide_press(estimator, 64)
    (tab, id) = ask_and_open(ann, program_for(long_request))
    (spot, accept) = (spot_on(tab, fill), "Accept for $380.00")
    press_at(tab, spot, :mouse)
    wait(700ms)
    press_at(tab, Spot { ..spot, x: spot.x + 20.0 }, :finger)
    wait(700ms)
    press_at(tab, spot, :mouse)
    expect quote_of(ann, id).stage is :open

    match each("keyboard", "elsewhere", "later") {
      "keyboard" => tab.press_in(accept, "enter")
      "elsewhere" => press_at(tab, Spot { ..spot, x: spot.x + 40.0 }, :mouse)
      else => {
        wait(600ms)
        press_at(tab, spot, each(Pointer.all))
      }
    }

    expect tab.is_visible("Awaiting confirmation")
    expect picked(tab) == "128 pages × 520 copies, Unbound, $380.00"
  })
}

test "a suggestion that's been scrolled under the pointer takes the next click at once" {
  set_time_limit(2m)
  play(() => {
    (_, ann) = (open_shop(), joined("ann"))
    (tab, id) = ask_and_open(ann, roomy_program())
    tab.resize(1280, 800)
    trim = css(".choice strong", text: "Trim the quantity")
    (spot, top) = (spot_on(tab, trim), tab.bounding_box(trim).y)
    press_at(tab, spot, :mouse)
    expect picked(tab) == "48 pages × 500 copies, Unbound, $380.00"

    scroll(tab, css(".choice strong", text: "Lowest price"), top.to_int_clamped(0, 800))
    wait(700ms)
    press_at(tab, spot, :mouse)
    expect picked(tab) == "24 pages × 225 copies, Unbound, $155.00"
    expect quote_of(ann, id).stage is :open
  })
}

// ## Every button that leads to an open quote, or moves what's on it

type Button =
  | sign_in
  | quotes_link
  | save_and_compare
  | choose_again
  | withdraw_it
  | save
  | cancel_change
  | cancel_delete
  | fill_pages
  | take_copies
  | suggestion
  | cell

// Brings up a button that leads to a new open quote, or is on one, and returns its target.
fn bring_up(button: Button, tab: BrowserTab, estimator: TestClient, ann: TestClient) -> Text {
  if button is :save_and_compare {
    tab.visit("/quotes/new")
    tab.type("Title", "Menu")
    return "Save and compare"
  }

  details = program_for(long_request)
  id = match button {
    :choose_again | :withdraw_it => place_order(ann, details)
    else => ann.send(Server.quotes.ask(details))
  }

  if button is :choose_again { estimator.send(answering(estimator, id, :decline)) }
  tab.visit(if button is :quotes_link { "/quotes" } else { "/quotes/{id}" })
  match button {
    :sign_in => {
      tab.type("Email", "ann@example.com")
      tab.type("Password", "a-password")
    }
    :withdraw_it => tab.press_in("Withdraw", "enter")
    :save | :cancel_change => tab.press_in("Change request", "enter")
    :cancel_delete => tab.press_in("Delete", "enter")
    :suggestion => scroll(tab, css(".choice:last-child"), 60)
    else => {}
  }

  match button {
    :sign_in => "Sign in"
    :quotes_link => program.title
    :save_and_compare => never
    :choose_again => "Choose again"
    :withdraw_it => "Withdraw it"
    :save => "Save"
    :cancel_change | :cancel_delete => "Cancel"
    :fill_pages => fill
    :take_copies => spares
    :suggestion => css(".choice:last-child")
    :cell => css(".price-grid tbody tr:first-child td:nth-child(2) button")
  }
}

test "whatever the button and the window, a second press accepts nothing and picks nothing new" {
  set_time_limit(10m)
  play(() => {
    button = each(Button.all)
    (estimator, ann) = (open_shop(), joined("ann"))
    add_wide_press(estimator, 64)
    for (width, height) in [(320, 568), (390, 844), (740, 280), (844, 390), (1280, 800)] {
      for down in [0.15, 0.85] {
        browser = "{width} {down}"
        tab = (if button is :sign_in { anonymous() } else { ann }).open_tab("/", browser: browser)
        tab.resize(width, height)
        target = bring_up(button, tab, estimator, ann)
        size = tab.bounding_box(target)
        tab.point_at(target, size.width / 2.0, size.height * down)  // This scrolls it into reach.
        spot = spot_on(tab, target, down)
        pointer = if width < 1280 { Pointer.finger } else { Pointer.mouse }
        press_at(tab, spot, pointer)
        wait(1s)
        after_one = picked(tab)
        expect not after_one.is_empty() and tab.is_visible("Open")

        press_at(tab, spot, pointer)
        wait(1s)
        [row] = ann.send(Server.quotes.mine()) else panic("Ann has one quote")
        expect row.status is :open
        expect tab.address() != "/quotes/{row.id}" or picked(tab) == after_one
        tab.close()
        ann.send(Server.quotes.delete(Seen.of(quote_of(ann, row.id))))
      }
    }
  })
}
