// Accept's bar mustn't hide the versions, however little room the window has.
import test_tabs { BrowserTab, css }
import server/scenarios { wait }
import ../share/booklet { Request }
import ./account { joined }
import ./main { play }
import ./sample_shop { change_saddle, open_bindery, open_shop, roomy_request, set_offset_setup }
import ./taking_extras { open_quote }

with scenarios, test_tabs

const controls = css(".chooser button")

// Scrolls each of the chooser's buttons up to the header, and checks that all of it is in view.
pub fn expect_all_in_reach(tab: BrowserTab, height: Int) {
  header = css(".shell > header")
  count = tab.count(controls)
  expect count > 20

  // In a wide window Accept is beside the grid, whose last columns scroll sideways to clear it.
  is_beside = tab.bounding_box(css("aside form")).x > tab.bounding_box(css(".choices")).width
  for index in 0..count {
    top = tab.bounding_box(header).height + 1.0
    distance = tab.bounding_boxes(controls)[index].y - top
    if distance.abs() > 1.0 { tab.scroll_by(header, 0.0, distance) }
    box = tab.bounding_boxes(controls)[index]
    expect box.y >= 0 and box.y + box.height <= F64(height)

    is_accept = box == tab.bounding_box(css("aside form button"))
    expect not box.overlaps(tab.bounding_box(header))
    expect not box.overlaps(tab.bounding_box(css("nav")))
    expect is_accept or is_beside or not box.overlaps(tab.bounding_box(css("aside form")))
  }
}

test "on a small phone held sideways, every button scrolls into view, with or without a warning" {
  set_time_limit(5m)
  play(() => {
    (width, height) = each((740, 280), (667, 331))
    estimator = open_shop()
    (tab, _) = open_quote(joined("ann"))
    tab.resize(width, height)
    expect_all_in_reach(tab, height)
    set_offset_setup(estimator, 210)
    wait(3s)
    expect tab.is_visible("The shop's prices have changed. This was $470.00.")
    expect_all_in_reach(tab, height)

    for target in [
      "Fill the blank pages", "Take the spare copies", css(".choice:last-child"),
      "34 pages × 520 copies for $480.00", "Accept for $480.00",
    ] {
      tab.tap(target)
      wait(2s)
    }

    expect tab.is_visible("Awaiting confirmation")
  })
}

test "in any window, the fullest bar leaves room for every button, and stays on an upright phone" {
  set_time_limit(10m)
  play(() => {
    (width, height) = each(
      (568, 260),
      (667, 375),
      (800, 320),
      (844, 390),
      (600, 480),
      (932, 430),
      (320, 480),
      (320, 568),
      (390, 844),
    )
    ((estimator, saddle_id), ann) = (open_bindery(), joined("ann"))
    change_saddle(estimator, (edit it) => { it.name = "W".repeat(60) })
    (tab, _) = open_quote(ann, Request { ..roomy_request, binding_id: saddle_id })
    tab.resize(width, height)
    change_saddle(estimator, (edit it) => { it.name = "M".repeat(60) })
    wait(3s)
    tab.press_in("Accept for $612.50", "enter")
    expect tab.has_text(css("aside form"), "The binding has changed.")
    expect tab.has_text(css("aside form"), "has changed since")
    expect_all_in_reach(tab, height)
    expect not tab.overflows_horizontally(css("html"))

    if height > width {
      for row in ["first", "last"] {
        tab.focus(css(".price-grid tbody tr:{row}-child td:last-child button"))
        for part in [css(".recap"), css("aside form button")] {
          box = tab.bounding_box(part)
          expect box.y >= 0 and box.y + box.height <= tab.bounding_box(css("nav")).y
        }
      }
    }
  })
}
