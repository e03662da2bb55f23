// A customer takes the blank pages or the spare copies, through the page.
import test_tabs { css }
import server/scenarios { becomes_true, wait }
import ../share/booklet { Booklet, Request }
import ./account { joined }
import ./call_helpers { quote_of }
import ./main { play }
import ./sample_shop {
  open_bindery, open_shop, program, program_for, roomy_program, roomy_request, set_offset_setup,
}
import ./screen_helpers { ask_and_open, buttons, fill, paid_for, picked, spares }

with scenarios, test_tabs

test "a customer takes the spare copies, and the estimator sees them once they're accepted" {
  play(() => {
    (estimator, ann) = (open_shop(), joined("ann"))
    (tab, id) = ask_and_open(ann, roomy_program())
    expect picked(tab) == "34 pages × 520 copies, Unbound, $470.00"
    expect paid_for(tab) == ["14 blank pages", "230 spare copies"]
    expect buttons(tab) == [fill, spares, "Accept for $470.00"]

    untouched = quote_of(ann, id)
    tab.click(spares)
    expect picked(tab) == "34 pages × 750 copies, Unbound, $470.00"
    expect paid_for(tab) == ["14 blank pages"] and tab.count(css(".pile .unused")) == 0
    expect buttons(tab) == [fill, "Accept for $470.00"]
    expect quote_of(ann, id) == untouched and untouched.stage is :open

    tab.click("Accept for $470.00")
    desk = estimator.open_tab("/orders/{id}")
    expect picked(desk) == "34 pages × 750 copies, Unbound, $470.00"
    expect not desk.is_visible(fill) and not desk.is_visible(spares)
  })
}

test "the two buttons end at the same version in either order" {
  play(() => {
    (first, second, between, left) = each(
      (fill, spares, "48 pages × 520 copies", "230 spare copies"),
      (spares, fill, "34 pages × 750 copies", "14 blank pages"),
    )
    (_, ann) = (open_shop(), joined("ann"))
    (tab, id) = ask_and_open(ann, roomy_program())
    tab.click(first)
    expect picked(tab) == "{between}, Unbound, $470.00" and paid_for(tab) == [left]
    tab.click(second)
    expect picked(tab) == "48 pages × 750 copies, Unbound, $470.00"
    expect (tab.count(css(".leaves .inked")), tab.count(css(".unused"))) == (48, 0)
    expect buttons(tab) == ["Accept for $470.00"] and quote_of(ann, id).stage is :open
  })
}

test "the buttons keep the binding" {
  play(() => {
    ((_, saddle_id), ann) = (open_bindery(), joined("ann"))
    (tab, _) = ask_and_open(ann, roomy_program(saddle_id))
    expect paid_for(tab) == ["2 blank pages", "5 spare copies"]
    tab.click(fill)
    expect picked(tab) == "36 pages × 520 copies, Saddle stitch, $612.50"
    tab.click(spares)
    expect picked(tab) == "36 pages × 525 copies, Saddle stitch, $612.50"
    tab.click("Accept for $612.50")
    expect tab.is_visible("Awaiting confirmation")
    expect picked(tab) == "36 pages × 525 copies, Saddle stitch, $612.50"
  })
}

test "a cell's spare copies give a version that the grid doesn't show, which can be accepted" {
  play(() => {
    (_, ann) = (open_shop(), joined("ann"))
    (tab, _) = ask_and_open(ann, roomy_program())
    tab.click("24 pages × 520 copies for $335.00")
    expect paid_for(tab) == ["5 spare copies"] and buttons(tab) == [spares, "Accept for $335.00"]
    tab.click(spares)
    expect picked(tab) == "24 pages × 525 copies, Unbound, $335.00"
    expect tab.count(css("[aria-pressed=true]")) == 0
    tab.click("Accept for $335.00")
    expect tab.is_visible("Awaiting confirmation")
    expect picked(tab) == "24 pages × 525 copies, Unbound, $335.00"
  })
}

test "a suggestion has nothing left to take, and the buttons come back with the request" {
  play(() => {
    _ = open_shop()
    (tab, _) = ask_and_open(joined("ann"), program_for(Request { ..roomy_request, fewer_pages: 0 }))
    tab.click(css(".choice strong", text: "Lowest price"))
    expect picked(tab) == "36 pages × 225 copies, Unbound, $222.50"
    expect buttons(tab) == ["Accept for $222.50"]  // A suggestion has taken all that's in range.
    tab.click(css(".choice strong", text: "As you asked"))
    tab.click(spares)
    expect picked(tab) == "34 pages × 750 copies, Unbound, $470.00"
  })
}

test "an old price is refused for a version that a button picked, which then has the new one" {
  play(() => {
    (estimator, ann) = (open_shop(), joined("ann"))
    (tab, id) = ask_and_open(ann, roomy_program())
    tab.click(spares)
    tab.set_network(:late_request(2s))
    tab.click("Accept for $470.00")
    set_offset_setup(estimator, 210)
    refusal = "The price has changed from $470.00 to $480.00, so nothing was accepted."
    expect becomes_true(10s, () => tab.is_visible(refusal))
    expect becomes_true(10s, () => picked(tab) == "34 pages × 750 copies, Unbound, $480.00")
    expect quote_of(ann, id).stage is :open
  })
}

test "an accepted quote has neither button until it's withdrawn" {
  play(() => {
    _ = open_shop()
    (tab, _) = ask_and_open(joined("ann"), roomy_program())
    tab.click("Accept for $470.00")
    expect paid_for(tab) == ["14 blank pages", "230 spare copies"] and buttons(tab) == ["Withdraw"]
    tab.click("Withdraw")
    tab.click("Withdraw it")
    expect buttons(tab) == [fill, spares, "Accept for $470.00"]
  })
}

test "the new-quote screen has neither button" {
  play(() => {
    _ = open_shop()
    tab = joined("ann").open_tab("/quotes/new")
    expect paid_for(tab) == ["2 blank pages", "15 spare copies"] and buttons(tab).is_empty()
  })
}

test "a button stops at the customer's bends, and the summary says so" {
  play(() => {
    _ = open_shop()
    (tab, _) = ask_and_open(joined("ann"), program)
    expect tab.texts(css(".taking small"))
      == ["Your range has room for 4 of them.", "Your range has room for 80 of them."]
    tab.click(spares)
    expect paid_for(tab) == ["14 blank pages", "150 spare copies"]
    expect buttons(tab) == [fill, "Accept for $470.00"]
    expect tab.texts(css(".taking small"))
      == ["Your range has room for 4 of them.", "Your range has no room to add any."]
    tab.click("Accept for $470.00")
    expect tab.is_visible("Awaiting confirmation")
    expect picked(tab) == "34 pages × 600 copies, Unbound, $470.00"
  })
}

test "the buttons reach the largest order, with the widest bends, and it can be accepted" {
  play(() => {
    _ = open_shop()
    (tab, _) = ask_and_open(
      joined("ann"),
      program_for(Request {
        booklet: Booklet { pages: 995, copies: 99_990 },
        fewer_pages: 100_000,
        more_pages: 100_000,
        fewer_copies: 100_000,
        more_copies: 100_000,
      }),
    )

    tab.click(fill)
    tab.click(spares)
    expect paid_for(tab) == ["8 blank pages"] and buttons(tab) == ["Accept for $756,200.00"]
    tab.click("Accept for $756,200.00")  // 200 + 63 × 100,000 × 0.12
    expect tab.is_visible("Awaiting confirmation")
    expect picked(tab) == "1,000 pages × 100,000 copies, Unbound, $756,200.00"
  })
}

test "on a phone, both buttons can be tapped, and the bar shows what they picked" {
  set_time_limit(2m)
  play(() => {
    (_, ann) = (open_shop(), joined("ann"))
    (tab, id) = ask_and_open(ann, roomy_program())
    (width, height) = each((320, 568), (390, 800), (844, 390))
    tab.resize(width, height)
    tab.tap(fill)
    expect tab.texts(css(".recap > *"))
      == ["48 pages × 520 copies, Unbound", "0 blank pages and 230 spare copies"]
    wait(2s)  // A tap scrolls to its button, which may put that where the last one was.
    tab.tap(spares)
    expect tab.texts(css(".recap > *"))
      == ["48 pages × 750 copies, Unbound", "0 blank pages and 0 spare copies"]
    expect not tab.overflows_horizontally(css("html")) and quote_of(ann, id).stage is :open
    wait(2s)
    tab.tap("Accept for $470.00")
    expect tab.is_visible("Awaiting confirmation")
  })
}
