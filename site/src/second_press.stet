// Keeps the second of two quick presses from doing what the customer hasn't seen. There are three
// guards, and each is for a case that the others miss:
// - `ignore_second_presses`: the first press brought another button under the finger.
// - `pause_after_stop`: both presses are on Accept, and the first was stopped by a change.
// - The `min-height` in picked_summary.css: Accept stays put when the button above it goes, so even
//   a second click that's too late for the first guard misses it.
import browser
import json { Json }

// ## On another button

const pause = 1.5s
const radius = 32.0  // in pixels, since a finger never lands in quite the same place

data Point { x: F64, y: F64 }
Point is Json

fn Point.is_near(self, other: Point) -> Bool {
  (across, down) = (@x - other.x, @y - other.y)
  across * across + down * down <= radius * radius
}

// Where and when a click or a tap came. A phone may move the window under a finger, as its keyboard
// or its bars go, so this has the place on the screen too.
data Spot { in_window: Point, on_screen: Point, at: Moment }
Spot is Json

data Click {
  spot: Spot,
  button: Element? = none,  // This is none if the click was outside the chooser.

  // Stet holds a click that comes before the page's script, and replays it however late that is.
  was_held: Bool = false,

  // Where the button was once this click had been drawn, since the click itself may move it.
  button_corner: Point? = none,
}

// The last click that counted. Its spot is also kept in the tab's storage, since "Sign in" loads
// the page afresh.
var last_click: Click? = none
const storage_key = "last-press"

// Has the chooser's buttons ignore a click in the spot where something else was just clicked. This
// hears each click before its button does.
pub fn ignore_second_presses() { document.on_click(event => hear(event), capture: true) }

fn hear(event: browser.PointerEvent) {
  click = read_click(event) else return
  if (@last_click else stored_click()) is some(last) and click.is_stray_after(last) {
    event.prevent_default()
    event.stop_propagation()
  } else {
    remember(click)
  }
}

// This gives none for the keyboard, and for a click in the chooser that missed its buttons.
fn read_click(event: browser.PointerEvent) -> Click? {
  if event.detail == 0 { return none }
  target = try event.target?.as<Element>()
  button = target.closest(".chooser button")
  if button is none and target.closest(".chooser") is not none { return none }

  spot = Spot {
    in_window: Point { x: event.client_x, y: event.client_y },
    on_screen: Point { x: event.screen_x, y: event.screen_y },
    at: Clock.now(),
  }

  Click { spot, button, was_held: not event.is_trusted }
}

fn Click.is_stray_after(self, last: Click) -> Bool {
  button = @button else return false
  if @button == last.button or not @repeats(last.spot) { return false }

  // Someone who clicks, scrolls and clicks again is going down the versions with the pointer still.
  // That's no reason to let Accept through, or a button that takes blank pages or spare copies.
  not (is_suggestion_or_cell(button) and last.has_scrolled_since())
}

fn Click.repeats(self, last: Spot) -> Bool {
  is_near = @spot.in_window.is_near(last.in_window) or @spot.on_screen.is_near(last.on_screen)
  is_near and (@was_held or last.at <= @spot.at <= last.at + pause)
}

// Of the chooser's buttons, only those two kinds show whether they're picked.
fn is_suggestion_or_cell(button: Element) -> Bool { button.matches("[aria-pressed]") }

fn Click.has_scrolled_since(self) -> Bool {
  @button_corner is not none and @button_corner != @button.map(corner_of)
}

fn corner_of(button: Element) -> Point {
  box = button.get_bounding_client_rect()
  Point { x: box.x, y: box.y }
}

action remember(click: Click) {
  restart if running

  _ = Storage.set(:tab, storage_key, json.encode(click.spot))
  @last_click = click
  await sleep(0ms)  // The click has been handled and drawn by then.
  @last_click = Click { ..click, button_corner: click.button.map(corner_of) }
}

fn stored_click() -> Click? {
  Click { spot: try json.try_decode<Spot>(try Storage.get(:tab, storage_key)) }
}

// ## On Accept again

// A change stops just one press of Accept. The rest of a double click, tap or Enter would then get
// through before the reason could be read, so it's dropped for a moment.
pub helper pause_after_stop() {
  pub action start() {
    restart if running

    await sleep(500ms)
  }

  pub fn drop_if_double(event: PointerEvent) {
    is_single_click = event.click_count == 1 and not event.touch
    if start.running and not is_single_click { event.prevent_default() }
  }
}
