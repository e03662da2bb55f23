// The example in README.md, step by step.
import test_tabs { css, open_tab }
import server/scenarios { checkpoint, wait }
import ./account { join_by_form, sign_in_by_form }
import ./main { play }
import ./screen_helpers { buttons, fill, paid_for, pick_suggestion, picked, spares }

const press_fields = [
  "Name", "Setup cost ($)", "Cost per sheet ($)", "Pages per sheet", "Batch size",
]

test "a new shop gets from no presses to a confirmed order" with scenarios, test_tabs {
  set_time_limit(2m)
  play(() => {
    tab = open_tab("/")
    sign_in_by_form(tab, "admin", "a-password")
    tab.click("Presses")
    for row in [["Digital", "20", "0.10", "4", "25"], ["Offset", "200", "0.12", "16", "250"]] {
      tab.click("Add a press")
      for index, label in press_fields { tab.type(label, row[index]) }
      tab.click("Save")
    }

    tab.click("Sign out")
    join_by_form(tab, "ann")
    tab.click("New quote")
    for (label, typed) in [
      ("Title", "Program"),
      ("Pages", "34"),
      ("Could drop (pages)", "10"),
      ("Could add (pages)", "30"),
      ("Copies", "520"),
      ("Could drop (copies)", "300"),
      ("Could add (copies)", "500"),
    ] {
      tab.type(label, typed)
    }

    expect picked(tab) == "34 pages × 520 copies, Unbound, $470.00"
    expect paid_for(tab) == ["14 blank pages", "230 spare copies"]
    tab.click("Save and compare")
    wait(2s)
    expect buttons(tab) == [fill, spares, "Accept for $470.00"]
    pick_suggestion(tab, "Trim the quantity")
    tab.click("Accept for $380.00")

    tab.click("Sign out")
    sign_in_by_form(tab, "admin", "a-password")
    since = checkpoint()
    tab.click("Program")
    tab.click("Confirm")
    tab.click("Confirm it")
    expect tab.texts(css("hgroup .badge")) == ["Confirmed"]
    expect picked(tab) == "48 pages × 500 copies, Unbound, $380.00"
    wait(1m)
    expect since.outgoing_calls("MAIL ann@example.com").size == 1
  })
}
