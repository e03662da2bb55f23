// What a save does to the version that's picked.
import test_tabs { css }
import server/scenarios
import ./account { joined }
import ./call_helpers { quote_of }
import ./main { play }
import ./sample_shop { open_bindery, open_shop, roomy_program }
import ./screen_helpers { ask_and_open, pick_suggestion, picked, save }

with scenarios, test_tabs

test "after a change in another tab, saving a note or nothing keeps the pick" {
  play(() => {
    (_, ann) = (open_shop(), joined("ann"))
    (tab, id) = ask_and_open(ann, roomy_program())
    pick_suggestion(tab, "Lowest price")
    save(ann.open_tab(tab.address()), [("Could add (copies)", "600")])
    if each(true, false) { save(tab, [("Note for the shop", "Gloss.")]) } else { save(tab, []) }
    expect picked(tab) == "24 pages × 225 copies, Unbound, $155.00"

    tab.click("Accept for $155.00")
    expect quote_of(ann, id).stage is :open  // The other tab's change stops one press.
    tab.click("Accept for $155.00")
    expect tab.is_visible("Awaiting confirmation")
    expect picked(tab) == "24 pages × 225 copies, Unbound, $155.00"
  })
}

// What can be typed in the request's form. The last puts back what the quote began with.
const edits: List<(Text, Text)> = [
  ("Title", "Menu"),
  ("Note for the shop", "Gloss."),
  ("Binding", "Saddle stitch"),
  ("Pages", "32"),
  ("Copies", "510"),
  ("Could drop (pages)", "11"),
  ("Could add (pages)", "31"),
  ("Could drop (copies)", "301"),
  ("Could add (copies)", "600"),
  ("Could add (copies)", "500"),
]

test "whatever another tab saved, a save picks what's asked for if it changes the request, and otherwise keeps the pick" {
  set_time_limit(10m)
  play(() => {
    (_, ann) = (open_bindery(), joined("ann"))
    (other_label, other_typed) = edits[each(1, 2, 3, 8)]
    for (label, typed) in edits {
      (tab, id) = ask_and_open(ann, roomy_program())
      pick_suggestion(tab, "Lowest price")
      other_tab = ann.open_tab(tab.address())
      pick_suggestion(other_tab, "Trim the pages")
      save(other_tab, [(other_label, other_typed)])

      (was, other_was) = (picked(tab), picked(other_tab))
      before = quote_of(ann, id).details.request
      save(tab, [(label, typed)])
      after = quote_of(ann, id).details.request
      if after == before {
        expect picked(tab) == was and picked(other_tab) == other_was
      } else {
        asked = "{after.booklet.pages} pages × {after.booklet.copies} copies"
        expect tab.texts(css(".offer h2")) == [asked] and tab.count(css(".chooser .alert")) == 0
      }

      tab.close()
      other_tab.close()
    }
  })
}
