// A press can bring Accept, or a button that picks a version, under the finger that made it. So
// just after a press, every other button of the chooser ignores that spot.
import browser
import json { Json }

const pause = 1.5s
const radius = 32.0  // in pixels, since a finger never lands in quite the same place

data Point { x: F64, y: F64 }
Point is Json

fn Point.is_near(self, other: Point) -> Bool {
  (across, down) = (@x - other.x, @y - other.y)
  across * across + down * down <= radius * radius
}

// A click or a tap. A phone may move the window under a finger, as its keyboard or its bars go.
data Press { in_window: Point, on_screen: Point, at: Moment }
Press is Json

// The last press is also kept in the tab's storage, since "Sign in" loads the page afresh.
const storage_key = "last-press"
var last_press: Press? = none

fn stored_press() -> Press? { json.try_decode<Press>(try Storage.get(:tab, storage_key)) }

// The chooser's button that took the last press, if any did, and where that press left it.
var last_button: Element? = none
var left_at: Point? = none

fn corner_of(button: Element) -> Point {
  box = button.get_bounding_client_rect()
  Point { x: box.x, y: box.y }
}

action remember(press: Press, button: Element?) {
  restart if running

  _ = Storage.set(:tab, storage_key, json.encode(press))
  @last_press = press
  @last_button = button
  @left_at = none
  await sleep(0ms)  // The press has been handled and drawn by then.
  @left_at = button.map(corner_of)
}

fn has_scrolled() -> Bool {
  @left_at is not none and @left_at != @last_button.map(corner_of)
}

// This hears each click before its button does.
pub fn ignore_second_presses() { document.on_click(event => judge(event), capture: true) }

fn judge(event: browser.PointerEvent) {
  if event.detail == 0 { return }  // It came from the keyboard.
  target = event.target?.as<Element>() else return
  button = target.closest(".chooser button")
  if button is none and target.closest(".chooser") is not none { return }  // It missed.

  // Stet holds a click that comes before the page's script, and replays it however late that is.
  was_held = not event.is_trusted
  press = Press {
    in_window: Point { x: event.client_x, y: event.client_y },
    on_screen: Point { x: event.screen_x, y: event.screen_y },
    at: Clock.now(),
  }

  is_repeat = (@last_press else stored_press()) is some(last)
    and (press.in_window.is_near(last.in_window) or press.on_screen.is_near(last.on_screen))
    and (was_held or last.at <= press.at <= last.at + pause)

  is_another_button = button is not none and button != @last_button
  is_version = target.closest("[aria-pressed]") is not none
  if is_repeat and is_another_button and not (is_version and has_scrolled()) {
    event.prevent_default()
    event.stop_propagation()
  } else {
    remember(press, button)
  }
}
