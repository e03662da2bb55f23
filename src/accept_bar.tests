// Accept's bar stays in sight, and doesn't hide the versions, however little room the window has.
import test_tabs { css }
import server/scenarios { wait }
import ../share/booklet { Request }
import ./account { joined }
import ./main { play }
import ./sample_shop {
  change_saddle, open_bindery, open_shop, program, program_for, roomy_program, set_offset_setup,
}
import ./screen_helpers { accept_button, ask_and_open, expect_all_in_reach, says_stopped }

with scenarios, test_tabs

test "on a phone, Accept and what's picked stay in sight, whichever cell is picked" {
  set_time_limit(2m)
  play(() => {
    (_, ann) = (open_shop(), joined("ann"))
    request = Request { ..program.request, fewer_pages: 30, more_pages: 90 }
    (tab, _) = ask_and_open(ann, program_for(request))
    (width, height) = each((320, 568), (390, 800), (844, 390))
    tab.resize(width, height)
    for row in ["first", "last"] {
      cell = css(".price-grid tbody tr:{row}-child td:last-child button")
      tab.click(cell)
      (size, _) = tab.name_of(cell).cut_text(" for ")
      expect tab.texts(css(".recap strong")) == ["{size}, Unbound"]

      bar = tab.bounding_box(css("aside form"))
      expect bar.y >= 0 and bar.y + bar.height <= F64(height)
      for other in [cell, css("nav"), css(".shell > header")] {
        expect not bar.overlaps(tab.bounding_box(other))
      }
    }

    expect tab.texts(css(".recap small")) == ["4 blank pages and 150 spare copies"]  // 124 × 600
    expect not tab.overflows_horizontally(css("html"))
    tab.click(accept_button)
    expect tab.is_visible("Awaiting confirmation")
  })
}

test "on a small phone held sideways, every button scrolls into view, with or without a warning" {
  set_time_limit(5m)
  play(() => {
    (width, height) = each((740, 280), (667, 331))
    estimator = open_shop()
    (tab, _) = ask_and_open(joined("ann"), roomy_program())
    tab.resize(width, height)
    expect_all_in_reach(tab, height)
    set_offset_setup(estimator, 210)
    wait(3s)
    expect tab.is_visible("The shop's prices have changed. This was $470.00.")
    expect_all_in_reach(tab, height)

    for target in [
      "Fill the blank pages", "Take the spare copies", css(".choice:last-child"),
      "34 pages × 520 copies for $480.00", "Accept for $480.00",
    ] {
      tab.tap(target)
      wait(2s)
    }

    expect tab.is_visible("Awaiting confirmation")
  })
}

test "in any window, the fullest bar leaves room for every button, and stays on an upright phone" {
  set_time_limit(10m)
  play(() => {
    (width, height) = each(
      (568, 260),
      (667, 375),
      (800, 320),
      (844, 390),
      (600, 480),
      (932, 430),
      (320, 480),
      (320, 568),
      (390, 844),
    )
    ((estimator, saddle_id), ann) = (open_bindery(), joined("ann"))
    change_saddle(estimator, (edit it) => { it.name = "W".repeat(60) })
    (tab, _) = ask_and_open(ann, roomy_program(saddle_id))
    tab.resize(width, height)
    change_saddle(estimator, (edit it) => { it.name = "M".repeat(60) })
    wait(3s)
    tab.press_in("Accept for $612.50", "enter")
    expect tab.has_text(css("aside form"), "The binding has changed.")
    expect says_stopped(tab)
    expect_all_in_reach(tab, height)
    expect not tab.overflows_horizontally(css("html"))

    if height > width {
      for row in ["first", "last"] {
        tab.focus(css(".price-grid tbody tr:{row}-child td:last-child button"))
        for part in [css(".recap"), accept_button] {
          box = tab.bounding_box(part)
          expect box.y >= 0 and box.y + box.height <= tab.bounding_box(css("nav")).y
        }
      }
    }
  })
}
