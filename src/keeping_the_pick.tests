// What becomes of the picked version when the quote is saved, or something changes elsewhere.
import calls { Edit }
import test_tabs { css }
import server/scenarios { becomes_true, wait }
import ../share/booklet { Booklet }
import ./account { joined }
import ./call_helpers { change_request, choices, quote_of }
import ./main { play }
import ./quotes
import ./sample_shop {
  catalog, change_press, change_saddle, open_bindery, open_shop, program, remove_press,
  roomy_program, set_offset_setup,
}
import ./screen_helpers {
  accept_button, ask_and_open, buttons, pick_off_the_grid, pick_suggestion, picked, save,
}

with scenarios, test_tabs

// ## A save

test "saving a new request goes back to what's asked for, but saving a note keeps the pick" {
  play(() => {
    (label, typed, button) = each(
      ("Pages", "32", "Accept for $380.00"),
      ("Note for the shop", "Gloss.", "Accept for $320.00"),
    )
    _ = open_shop()
    (tab, _) = ask_and_open(joined("ann"), program)
    tab.click("32 pages × 500 copies for $320.00")
    tab.click("Change request")
    tab.type(label, typed)
    tab.set_network(each(:ok, :lost_reply(1)))
    tab.click("Save")
    wait(45s)
    tab.click(button)
    expect tab.is_visible("Awaiting confirmation")
  })
}

test "after a change in another tab, saving a note or nothing keeps the pick" {
  play(() => {
    (_, ann) = (open_shop(), joined("ann"))
    (tab, id) = ask_and_open(ann, roomy_program())
    pick_suggestion(tab, "Lowest price")
    save(ann.open_tab(tab.address()), [("Could add (copies)", "600")])
    if each(true, false) { save(tab, [("Note for the shop", "Gloss.")]) } else { save(tab, []) }
    expect picked(tab) == "24 pages × 225 copies, Unbound, $155.00"

    tab.click("Accept for $155.00")
    expect quote_of(ann, id).stage is :open  // The other tab's change stops one press.
    tab.click("Accept for $155.00")
    expect tab.is_visible("Awaiting confirmation")
    expect picked(tab) == "24 pages × 225 copies, Unbound, $155.00"
  })
}

// What can be typed in the request's form. The last puts back what the quote began with.
const edits: List<(Text, Text)> = [
  ("Title", "Menu"),
  ("Note for the shop", "Gloss."),
  ("Binding", "Saddle stitch"),
  ("Pages", "32"),
  ("Copies", "510"),
  ("Could drop (pages)", "11"),
  ("Could add (pages)", "31"),
  ("Could drop (copies)", "301"),
  ("Could add (copies)", "600"),
  ("Could add (copies)", "500"),
]

test "whatever another tab saved, a save picks what's asked for if it changes the request, and otherwise keeps the pick" {
  set_time_limit(10m)
  play(() => {
    (_, ann) = (open_bindery(), joined("ann"))
    (other_label, other_typed) = edits[each(1, 2, 3, 8)]
    for (label, typed) in edits {
      (tab, id) = ask_and_open(ann, roomy_program())
      pick_suggestion(tab, "Lowest price")
      other_tab = ann.open_tab(tab.address())
      pick_suggestion(other_tab, "Trim the pages")
      save(other_tab, [(other_label, other_typed)])

      (was, other_was) = (picked(tab), picked(other_tab))
      before = quote_of(ann, id).details.request
      save(tab, [(label, typed)])
      after = quote_of(ann, id).details.request
      if after == before {
        expect picked(tab) == was and picked(other_tab) == other_was
      } else {
        asked = "{after.booklet.pages} pages × {after.booklet.copies} copies"
        expect tab.texts(css(".offer h2")) == [asked] and tab.count(css(".chooser .alert")) == 0
      }

      tab.close()
      other_tab.close()
    }
  })
}

// ## A change from elsewhere

test "if new rates take the picked version off the grid, none is picked in its place" {
  play(() => {
    estimator = open_shop()
    set_offset_setup(estimator, 900)
    (tab, _) = ask_and_open(joined("ann"), program)
    tab.click("28 pages × 475 copies for $352.50")  // 20 + 7 × 475 × 0.10
    set_offset_setup(estimator, 200)
    expect becomes_true(5s, () => tab.has_text(css("aside"), "Please pick a version again."))
    expect tab.count(css("aside button")) == 0
  })
}

test "the picked version is still picked after a spell with no price" {
  play(() => {
    ((estimator, saddle_id), ann) = (open_bindery(), joined("ann"))
    (tab, _) = ask_and_open(ann, catalog(saddle_id))
    tab.click("32 pages × 500 copies for $435.00")
    change_saddle(estimator, (edit it) => { it.terms.sizes.most = 32 })
    expect becomes_true(5s, () => tab.count(css(".offer")) == 0)
    change_saddle(estimator, (edit it) => { it.terms.sizes.most = 60 })
    expect becomes_true(5s, () => tab.texts(accept_button) == ["Accept for $435.00"])
  })
}

test "a change to a press that doesn't print it leaves a button's version as it is" {
  play(() => {
    (estimator, ann) = (open_shop(), joined("ann"))
    (tab, _) = ask_and_open(ann, roomy_program())
    pick_off_the_grid(tab)
    remove_press(estimator, "Offset")
    wait(3s)
    tab.click("Accept for $335.00")
    expect tab.is_visible("Awaiting confirmation")
    expect picked(tab) == "24 pages × 525 copies, Unbound, $335.00"
  })
}

test "if a button's version is no longer paid for or in range, none is picked in its place" {
  play(() => {
    (estimator, ann) = (open_shop(), joined("ann"))
    (tab, id) = ask_and_open(ann, roomy_program())
    pick_off_the_grid(tab)
    if each("batches", "bend") == "batches" {
      change_press(estimator, "Digital", (edit it) => { it.rates.batch_size = 10 })
    } else {
      change_request(ann, id, (edit it) => { it.more_copies = 4 })
    }

    expect becomes_true(5s, () => tab.has_text(css("aside"), "Please pick a version again."))
    expect buttons(tab).is_empty()
  })
}

test "whatever changes elsewhere, a press of Accept saves what was picked, or nothing" {
  set_time_limit(2m)
  play(() => {
    (estimator, ann) = (open_shop(), joined("ann"))
    (tab, id) = ask_and_open(ann, program)
    offer = copy choices(ann, id)[each(0, 4)].offer  // the cheapest, or what was asked for
    Booklet { pages, copies } = offer.booklet
    tab.click("{pages} pages × {copies} copies for ${offer.price}")

    var changed = copy program
    match each("rates", "note", "bend", "pages", "copies") {
      "rates" => set_offset_setup(estimator, 210)
      "note" => changed.note = "Gloss."
      "bend" => changed.request.fewer_pages = 2
      "pages" => changed.request.booklet.pages = 36
      else => changed.request.booklet.copies = 5_000
    }

    if changed != program {
      _ = ann.send(Server.quotes.update(id, Edit.of(program, changed)))
    }

    wait(3s)
    if tab.count(css("aside button")) > 0 { tab.click(accept_button) }
    expect (quote_of(ann, id).stage.acceptance()?.offer else offer) == offer
  })
}
