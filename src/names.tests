// No two presses, and no two bindings, have names that look the same.
import calls { Edit }
import test_tabs { css }
import server/scenarios
import ./account { signed_in }
import ./bindings { Binding }
import ./main { play }
import ./presses { Press }
import ./sample_shop { offset, open_bindery, perfect }

with scenarios

const taken = "Another binding has that name."
const kept_for_unbound = "That name is kept for booklets with no binding."
const kept_for_removed = "That name is kept for bindings that have been removed."
const too_long = "Enter a name of up to 60 characters."

test "a binding's name that's taken, kept or too long is refused, with the reason by it"
    with test_tabs {
  set_time_limit(2m)
  play(() => {
    (estimator, _) = open_bindery()
    tab = estimator.open_tab("/bindings")
    tab.click("Edit Perfect bound")
    for (name, reason) in [
      ("Saddle stitch\u{200b}", taken),
      ("Unbound\u{200b}", kept_for_unbound),
      ("Saddle  stitch", taken),
      ("removed binding", kept_for_removed),
      ("a".repeat(61), too_long),
    ] {
      expect estimator.send(Server.bindings.add(Binding { ..perfect, name })) fails e
        and e.message == reason
      tab.type("Name", name)
      tab.click("Save")
      expect tab.texts(css("div:has(> label > input[aria-invalid]) > .field-error")) == [reason]
      expect tab.attribute("Name", "aria-invalid") == "true"
    }

    for name in ["Saddle stitch, gloss", "a".repeat(60), "é".repeat(60)] {
      _ = estimator.send(Server.bindings.add(Binding { ..perfect, name }))
    }

    expect estimator.send(Server.bindings.list()).size == 5
  })
}

test "a press can't have another's name with an invisible character after it" {
  play(() => {
    (estimator, _) = open_bindery()
    expect estimator.send(Server.presses.add(Press { ..offset, name: "Digital\u{200b}" })) fails e
      and e.message == "Another press has that name."
      and e.field == "name"
  })
}
