// What a save does to the version that's picked.
import test_tabs { BrowserTab, css }
import server/scenarios { wait }
import ./account { joined }
import ./main { play }
import ./quotes { quote_of }
import ./sample_shop { open_shop }
import ./taking_extras { open_quote, picked }

with scenarios, test_tabs

// Saves the request, with what's typed in each of these fields.
pub fn save(tab: BrowserTab, entries: [(Str, Str)]) {
  tab.click("Change request")
  for (label, typed) in entries { tab.type(label, typed) }
  tab.click("Save")
  wait(3s)
}

pub fn pick_suggestion(tab: BrowserTab, heading: Str) {
  tab.click(css(".choice strong", text: heading))
  wait(2s)
}

test "after a change in another tab, saving a note or nothing keeps the pick" {
  play(() => {
    (_, ann) = (open_shop(), joined("ann"))
    (tab, id) = open_quote(ann)
    pick_suggestion(tab, "Lowest price")
    save(ann.open_tab(tab.address()), [("Could add (copies)", "600")])
    if each(true, false) { save(tab, [("Note for the shop", "Gloss.")]) } else { save(tab, []) }
    expect picked(tab) == "24 pages × 225 copies, Unbound, $155.00"

    tab.click("Accept for $155.00")
    expect quote_of(ann, id).stage is :open  // The other tab's change stops one press.
    tab.click("Accept for $155.00")
    expect tab.is_visible("Awaiting confirmation")
    expect picked(tab) == "24 pages × 225 copies, Unbound, $155.00"
  })
}
