// A customer is told of a new price or binding before they can accept it.
import test_tabs { css }
import server/scenarios { TestClient, wait }
import ./account { joined, signed_in }
import ./call_helpers { accepted_version, change_request, quote_of }
import ./main { play }
import ./presses { Press }
import ./rates { Rates }
import ./sample_shop {
  catalog, change_press, change_saddle, digital, offset, open_bindery, open_shop, program,
  remove_press, remove_presses, roomy_program, set_offset_setup,
}
import ./screen_helpers {
  accept_button, ask_and_open, fill, paid_for, pick_off_the_grid, pick_suggestion, picked,
  presses_to_accept, save, says_stopped, spares, warnings,
}

with scenarios, test_tabs

const was_470 = "The shop's prices have changed. This was $470.00."

test "a price that changes on the screen takes a second press" {
  play(() => {
    estimator = open_shop()
    (tab, _) = ask_and_open(joined("ann"), program)
    set_offset_setup(estimator, 210)
    wait(3s)
    expect tab.is_visible("The shop's prices have changed. This was $470.00.")
    tab.click("Accept for $480.00")
    expect says_stopped(tab) and tab.is_visible("Open")
    tab.click("Accept for $480.00")
    expect tab.is_visible("Awaiting confirmation")
  })
}

test "a binding that's renamed, or switched in another tab, takes a second press" {
  play(() => {
    ((estimator, saddle_id), ann) = (open_bindery(), joined("ann"))
    (tab, id) = ask_and_open(ann, catalog(saddle_id))
    tab.click("32 pages × 500 copies for $435.00")
    (name, button) = each(("Stapled", "Accept for $435.00"), ("Unbound", "Accept for $320.00"))
    if name == "Stapled" {
      change_saddle(estimator, (edit it) => { it.name = name })
    } else {
      change_request(ann, id, (edit it) => { it.binding_id = none })
    }

    wait(3s)
    expect tab.is_visible("The binding has changed. This was Saddle stitch, for $435.00.")
    tab.click(button)
    expect says_stopped(tab) and tab.is_visible("Open")
    tab.click(button)
    expect quote_of(ann, id).stage.acceptance()?.binding_name == name
  })
}

test "a request that's changed in another tab doesn't swap the version under Accept" {
  play(() => {
    (_, ann) = (open_shop(), joined("ann"))
    (tab, _) = ask_and_open(ann, program)
    tab.click("32 pages × 500 copies for $320.00")

    other_tab = ann.open_tab(tab.address())
    other_tab.click("Change request")
    other_tab.type("Could add (pages)", "5")
    other_tab.click("Save")
    wait(3s)
    expect tab.texts(accept_button) == ["Accept for $320.00"]
    tab.click("Accept for $320.00")
    expect says_stopped(tab) and tab.is_visible("Open")
    tab.click("Accept for $320.00")
    expect tab.is_visible("Awaiting confirmation")
  })
}

test "a version that's off the grid follows the rates, and a new price takes a second press" {
  play(() => {
    (estimator, ann) = (open_shop(), joined("ann"))
    (tab, _) = ask_and_open(ann, roomy_program())
    pick_off_the_grid(tab)
    change_press(estimator, "Digital", (edit it) => { it.rates.setup_cost = 25 })
    wait(3s)
    expect tab.is_visible("The shop's prices have changed. This was $335.00.")
    tab.click("Accept for $340.00")
    expect says_stopped(tab) and tab.is_visible("Open")
    tab.click("Accept for $340.00")
    expect tab.is_visible("Awaiting confirmation")
    expect picked(tab) == "24 pages × 525 copies, Unbound, $340.00"
  })
}

test "taking the spare copies keeps the warning of a new price, and the next press is stopped" {
  play(() => {
    estimator = open_shop()
    (tab, _) = ask_and_open(joined("ann"), roomy_program())
    set_offset_setup(estimator, 210)
    wait(3s)
    tab.click(spares)
    expect picked(tab) == "34 pages × 750 copies, Unbound, $480.00" and warnings(tab) == [was_470]
    expect presses_to_accept(tab) == 2
    expect picked(tab) == "34 pages × 750 copies, Unbound, $480.00"
  })
}

test "a new price after a spell with none is warned of, and the next press is stopped" {
  play(() => {
    estimator = open_shop()
    (tab, _) = ask_and_open(joined("ann"), roomy_program())
    remove_presses(estimator)
    wait(3s)
    dear = Press { ..offset, rates: Rates { ..offset.rates, setup_cost: 900 } }
    _ = estimator.send(Server.presses.add(dear))
    wait(3s)
    expect picked(tab) == "34 pages × 520 copies, Unbound, $1,170.00" and warnings(tab) == [was_470]
    expect presses_to_accept(tab) == 2
  })
}

test "new blank pages at the same price stop one press, with no warning" {
  play(() => {
    (estimator, ann) = (open_shop(), joined("ann"))
    (tab, id) = ask_and_open(ann, roomy_program())
    change_press(estimator, "Offset", (edit it) => { it.rates.pages_per_sheet = 15 })
    wait(3s)
    expect paid_for(tab) == ["11 blank pages", "230 spare copies"] and warnings(tab).is_empty()
    expect picked(tab) == "34 pages × 520 copies, Unbound, $470.00"
    expect presses_to_accept(tab) == 2
    expect accepted_version(ann, id) == "34 × 520 for 470.00"
  })
}

test "a second new price is warned of against the first, and stops another press" {
  play(() => {
    (estimator, ann) = (open_shop(), joined("ann"))
    (tab, id) = ask_and_open(ann, roomy_program())
    set_offset_setup(estimator, 210)
    wait(3s)
    tab.click("Accept for $480.00")
    expect says_stopped(tab)

    set_offset_setup(estimator, 220)
    wait(3s)
    expect picked(tab) == "34 pages × 520 copies, Unbound, $490.00" and warnings(tab) == [was_470]
    expect not says_stopped(tab)
    expect presses_to_accept(tab) == 2
    expect accepted_version(ann, id) == "34 × 520 for 490.00"
  })
}

test "a spell with no price keeps the warning, but not the reason for a stopped press" {
  play(() => {
    estimator = open_shop()
    (tab, _) = ask_and_open(joined("ann"), roomy_program())
    set_offset_setup(estimator, 210)
    wait(3s)
    tab.click(accept_button)
    expect says_stopped(tab)

    remove_press(estimator, "Digital")
    remove_press(estimator, "Offset")
    wait(3s)
    expect picked(tab).is_empty()
    dearer = Press { ..offset, rates: Rates { ..offset.rates, setup_cost: 210 } }
    _ = estimator.send(Server.presses.add(dearer))
    wait(3s)
    expect warnings(tab) == [was_470] and not says_stopped(tab)
    expect presses_to_accept(tab) == 1
  })
}

test "a reload picks the request as asked, and clears the warning" {
  play(() => {
    (estimator, ann) = (open_shop(), joined("ann"))
    (tab, id) = ask_and_open(ann, roomy_program())
    tab.click(spares)
    set_offset_setup(estimator, 210)
    wait(3s)
    tab.reload()
    expect picked(tab) == "34 pages × 520 copies, Unbound, $480.00" and warnings(tab).is_empty()
    expect presses_to_accept(tab) == 1
    expect accepted_version(ann, id) == "34 × 520 for 480.00"
  })
}

// ## Each change from elsewhere, with each thing that can come before the press

type Change = no_change | new_price | new_name | other_binding
type Step = fill_pages | take_copies | no_price | out_of_range | save_note | pick_same

test "only another pick clears a warning, and it stops just one press" {
  set_time_limit(10m)
  play(() => {
    (change, step) = (each(Change.all), each(Step.all))
    ((estimator, saddle_id), ann) = (open_bindery(), joined("ann"))
    (tab, id) = ask_and_open(ann, roomy_program(saddle_id))
    match change {
      :no_change => {}
      :new_price => change_saddle(estimator, (edit it) => { it.terms.setup_cost = 25 })
      :new_name => change_saddle(estimator, (edit it) => { it.name = "Stapled" })
      :other_binding => change_request(ann, id, (edit it) => { it.binding_id = none })
    }

    wait(3s)
    match step {
      :fill_pages => tab.click(fill)
      :take_copies => tab.click(spares)
      :no_price => {
        remove_presses(estimator)
        wait(3s)
        expect picked(tab).is_empty()
        for press in [digital, offset] { _ = estimator.send(Server.presses.add(press)) }
      }
      :out_of_range => {
        change_request(ann, id, (edit it) => { it.booklet.copies = 5_000 })
        wait(3s)
        expect picked(tab).is_empty()
        change_request(ann, id, (edit it) => { it.booklet.copies = 520 })
      }
      :save_note => save(tab, [("Note for the shop", "Gloss.")])
      :pick_same => pick_suggestion(tab, "As you asked")
    }

    wait(3s)
    expected: List<Text> = match change {
      :no_change => []
      :new_price => ["The shop's prices have changed. This was $612.50."]
      else => ["The binding has changed. This was Saddle stitch, for $612.50."]
    }

    expect warnings(tab) == expected
    is_untouched = change is :no_change and step is not :out_of_range
    expect presses_to_accept(tab) == if is_untouched { 1 } else { 2 }
  })
}

test "picking another suggestion or cell clears the warning, and a later change brings a new one" {
  play(() => {
    estimator = open_shop()
    (tab, _) = ask_and_open(joined("ann"), roomy_program())
    set_offset_setup(estimator, 210)
    wait(3s)
    tab.click(each(css(".choice:nth-child(2)"), "48 pages × 520 copies for $480.00"))
    expect warnings(tab).is_empty()
    if each(true, false) {
      expect presses_to_accept(tab) == 1
    } else {
      set_offset_setup(estimator, 200)
      wait(3s)
      expect warnings(tab) == ["The shop's prices have changed. This was $480.00."]
      expect presses_to_accept(tab) == 2
    }
  })
}

test "the first price that a screen shows needs no warning, though the next does" {
  play(() => {
    (tab, _) = ask_and_open(joined("ann"), roomy_program())
    estimator = signed_in("admin")
    _ = estimator.send(Server.presses.add(offset))
    wait(3s)
    expect picked(tab) == "34 pages × 520 copies, Unbound, $470.00" and warnings(tab).is_empty()
    if each(true, false) {
      expect presses_to_accept(tab) == 1
    } else {
      add_cheap_press(estimator)
      expect warnings(tab) == [was_470] and presses_to_accept(tab) == 2
    }
  })
}

fn add_cheap_press(estimator: TestClient) {
  cheap = Press { name: "Cheap", rates: Rates { ..offset.rates, setup_cost: 100 } }
  _ = estimator.send(Server.presses.add(cheap))
  wait(3s)
}

test "a price that goes and comes back stops a press, and a double press doesn't get past that" {
  play(() => {
    (estimator, ann) = (open_shop(), joined("ann"))
    (tab, id) = ask_and_open(ann, roomy_program())
    set_offset_setup(estimator, 100)
    wait(3s)
    set_offset_setup(estimator, 200)
    wait(3s)
    match each("mouse", "finger", "keyboard") {
      "mouse" => tab.double_click(accept_button)
      "finger" => {
        for _tap in 0..2 { tab.tap(accept_button) }
      }
      else => {
        tab.press_in(accept_button, "enter")
        tab.press("enter")
      }
    }

    wait(3s)
    expect says_stopped(tab) and quote_of(ann, id).stage is :open
    expect presses_to_accept(tab) == 1
  })
}

test "a change to the request is the customer's own, and the next one from elsewhere is warned of" {
  play(() => {
    estimator = open_shop()
    (tab, _) = ask_and_open(joined("ann"), roomy_program())
    set_offset_setup(estimator, 190)
    wait(3s)
    save(tab, [("Could add (copies)", "600")])
    expect warnings(tab).is_empty()
    if each(true, false) {
      expect presses_to_accept(tab) == 1
    } else {
      set_offset_setup(estimator, 200)
      wait(3s)
      expect warnings(tab) == ["The shop's prices have changed. This was $460.00."]
      expect presses_to_accept(tab) == 2
    }
  })
}

test "the reason for a stopped press is in sight, though Accept is at the foot of the window" {
  play(() => {
    estimator = open_shop()
    (tab, _) = ask_and_open(joined("ann"), roomy_program())
    set_offset_setup(estimator, 210)
    wait(3s)
    tab.click(accept_button)
    wait(1s)
    reason = tab.bounding_box(css("aside [role=alert]"))
    expect reason.y + reason.height <= 801
  })
}
