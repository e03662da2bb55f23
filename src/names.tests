// No two presses, and no two bindings, have names that look the same.
import calls { Edit }
import tasks
import test_tabs { css }
import unicode
import server/members
import server/private_rows { Private }
import server/saved_state
import server/scenarios { becomes_true }
import ./account { joined, signed_in }
import ./bindings { Binding }
import ./main { play, play_with }
import ./people { invited }
import ./presses { Press }
import ./roles { Role }
import ./sample_shop {
  change_press, change_saddle, digital, offset, open_bindery, open_shop, perfect, roomy_program,
  saddle,
}
import ./screen_helpers { ask_and_open, expect_all_in_reach }
import ./state { database }

with scenarios

const taken = "Another binding has that name."
const kept_for_unbound = "That name is kept for booklets with no binding."
const kept_for_removed = "That name is kept for bindings that have been removed."
const too_long = "Enter a name of up to 60 characters."
const field_errors = css("div:has(> label > input[aria-invalid]) > .field-error")

test "two presses can't have the same name" {
  play(() => {
    estimator = signed_in("admin")
    _ = estimator.send(Server.presses.add(digital))
    expect estimator.send(Server.presses.add(Press { ..offset, name: " DIGITAL" })) fails e
      and e.message == "Another press has that name."

    id = estimator.send(Server.presses.add(offset))
    renaming = Server.presses.update(id, Edit.of(offset, Press { ..offset, name: "digital" }))
    expect estimator.send(renaming) fails e and e.message == "Another press has that name."
  })
}

test "a binding can't have another's name, or be called Unbound" {
  play(() => {
    (name, refusal) =
      each(("saddle STITCH", taken), ("unbound", kept_for_unbound), (" UNBOUND ", kept_for_unbound))
    estimator = signed_in("admin")
    _ = estimator.send(Server.bindings.add(saddle))
    renamed = Binding { ..perfect, name }
    expect estimator.send(Server.bindings.add(renamed)) fails e and e.message == refusal

    id = estimator.send(Server.bindings.add(perfect))
    expect estimator.send(Server.bindings.update(id, Edit.of(perfect, renamed))) fails e
      and e.message == refusal
  })
}

test "of two estimators who add the same name at once, just one succeeds" {
  play(() => {
    estimators = [signed_in("admin"), invited("eve", :estimator).0]
    replies = tasks.map_index(2, i => estimators[i].post_call(Server.bindings.add(saddle)))
    expect replies.map(reply => reply.status()).sorted() == [200, 400]
  })
}

test "a binding's name that's taken, kept or too long is refused, with the reason by it"
    with test_tabs {
  set_time_limit(2m)
  play(() => {
    (estimator, _) = open_bindery()
    tab = estimator.open_tab("/bindings")
    tab.click("Edit Perfect bound")
    for (name, reason) in [
      ("Saddle stitch\u{200b}", taken),
      ("Unbound\u{200b}", kept_for_unbound),
      ("Saddle  stitch", taken),
      ("removed binding", kept_for_removed),
      ("a".repeat(61), too_long),
    ] {
      expect estimator.send(Server.bindings.add(Binding { ..perfect, name })) fails e
        and e.message == reason
      tab.type("Name", name)
      tab.click("Save")
      expect tab.texts(field_errors) == [reason]
      expect tab.attribute("Name", "aria-invalid") == "true"
    }

    for name in ["Saddle stitch, gloss", "a".repeat(60), "é".repeat(60)] {
      _ = estimator.send(Server.bindings.add(Binding { ..perfect, name }))
    }

    expect estimator.send(Server.bindings.list()).size == 5
  })
}

test "a press can't have another's name with an invisible character after it" {
  play(() => {
    (estimator, _) = open_bindery()
    expect estimator.send(Server.presses.add(Press { ..offset, name: "Digital\u{200b}" })) fails e
      and e.message == "Another press has that name."
      and e.field == "name"
  })
}

test "a name only has to differ from the others of its kind, and only bindings have kept ones" {
  play(() => {
    (estimator, _) = open_bindery()
    change_saddle(estimator, (edit it) => { it.name = "SADDLE STITCH" })
    change_press(estimator, "Offset", (edit it) => { it.name = "OFFSET" })
    _ = estimator.send(Server.bindings.add(Binding { ..perfect, name: "Digital" }))
    _ = estimator.send(Server.presses.add(Press { ..offset, name: "Unbound" }))
    expect estimator.send(Server.bindings.list()).map(row => row.binding.name)
      == ["SADDLE STITCH", "Perfect bound", "Digital"]
    expect estimator.send(Server.presses.list()).map(row => row.press.name)
      == ["Digital", "OFFSET", "Unbound"]
  })
}

test "a press's name that's taken, too long or blank is refused, with the reason by it"
    with test_tabs {
  play(() => {
    (name, reason) =
      each(("digital", "Another press has that name."), ("a".repeat(61), too_long), ("", too_long))
    estimator = open_shop()
    tab = estimator.open_tab("/presses")
    tab.click("Edit Offset")
    tab.type("Name", name)
    tab.click("Save")
    expect tab.texts(field_errors) == [reason] and tab.attribute("Name", "aria-invalid") == "true"
    expect estimator.send(Server.presses.list()).map(row => row.press) == [digital, offset]
  })
}

// ## Any disguise

const invisible = [
  '\u{7}', '\u{ad}', '\u{34f}', '\u{61c}', '\u{180e}', '\u{200b}', '\u{200d}', '\u{200e}',
  '\u{202c}', '\u{2060}', '\u{2063}', '\u{3164}', '\u{fe0f}', '\u{feff}', '\u{fff9}', '\u{e0041}',
]

const spaces = [' ', '\t', '\n', '\u{a0}', '\u{2003}', '\u{202f}', '\u{2800}', '\u{3000}']

type Disguise = capital | hidden(u8) | wider(u8)

// Each disguise goes at a character of its own choosing, or at the end.
fn disguised(name: Str, disguises: [(u8, Disguise)]) -> Text {
  var parts: List<Text> = [" "]
  for letter in name.chars { parts.push("{letter}") }
  parts.push(" ")
  gaps = List.filled_by(parts.size, index => index).filter(index => parts[index] == " ")
  for (place, disguise) in disguises {
    index = Int(place) % parts.size
    match disguise {
      :capital => parts[index] = unicode.upper(parts[index])
      :hidden(which) => parts[index].push_char(invisible[Int(which) % invisible.size])
      :wider(which) =>
        parts[gaps[Int(place) % gaps.size]].push_char(spaces[Int(which) % spaces.size])
    }
  }

  parts.join("")
}

test "however a name is disguised, it's still taken, and one more letter frees it" (
  disguises: List<(u8, Disguise)>,
) {
  few = disguises[..min(disguises.size, 30)]  // More would take a name over 60 characters.
  play(() => {
    estimator = signed_in("admin")
    (composed, decomposed) = ("Dos carré collé", "Dos carre\u{301} colle\u{301}")
    _ = estimator.send(Server.bindings.add(Binding { ..perfect, name: disguised(composed, few) }))
    _ = estimator.send(Server.presses.add(Press { ..offset, name: disguised(composed, few) }))
    for (name, reason) in [
      (composed, taken),
      (disguised(decomposed, few), taken),
      (disguised("Unbound", few), kept_for_unbound),
      (disguised("Removed binding", few), kept_for_removed),
      (disguised("\u{ad}", few), "Enter a name."),
    ] {
      expect estimator.send(Server.bindings.add(Binding { ..perfect, name })) fails e
        and e.message == reason
    }

    for name in [composed, disguised(decomposed, few), disguised("\u{ad}", few)] {
      expect estimator.send(Server.presses.add(Press { ..offset, name })) fails e
        and e.field == "name"
    }

    other = disguised("{composed}s", few)
    _ = estimator.send(Server.bindings.add(Binding { ..perfect, name: other }))
    _ = estimator.send(Server.presses.add(Press { ..offset, name: other }))
  })
}

// ## Names that an earlier release saved, and that would now be refused

const long_name = "a".repeat(5_000)

const binding_names: List<Text> = [
  long_name,
  "Saddle stitch",
  "Saddle stitch\u{200b}",
  "Unbound\u{200b}",
  "Removed binding",
]

// Saves the old rows as the first admin is added, since no export would take them.
fn old_shop() {
  with saved_state.Store = database.open(state.store_options) {
    members.add_admin_from_env_with(
      "ADMIN_EMAIL",
      "ADMIN_PASSWORD",
      database,
      Role.admin.rank(),
      (draft, _) => {
        for index, name in binding_names {
          draft.state.bindings.insert("{index}", Private(state.shop, state.Binding {
            name,
            terms: saddle.terms,
          }))
        }

        for (name, rates) in [("Digital", digital.rates), ("Digital\u{200b}", offset.rates)] {
          draft.state.presses.insert(name, Private(state.shop, state.Press { name, rates }))
        }
      },
    )
  }
}

fn upgraded() -> u8 {
  old_shop() catch error { panic("the old shop wasn't saved: {error}") }
  main.main()
}

test "each keeps its name when its costs are changed, but can't be given another's" {
  play_with(upgraded, () => {
    estimator = signed_in("admin")
    listed = estimator.send(Server.bindings.list())
    expect listed.map(row => row.binding.name) == binding_names
    for row in listed {
      var changed = copy row.binding
      changed.terms.setup_cost = 25
      expect estimator.send(Server.bindings.update(row.id, Edit.of(row.binding, changed)))
        == changed
      renamed = Binding { ..changed, name: "SADDLE STITCH" }
      expect estimator.send(Server.bindings.update(row.id, Edit.of(changed, renamed))) fails e
        and e.message == taken
    }

    for row in estimator.send(Server.presses.list()) {
      var changed = copy row.press
      changed.rates.setup_cost = 25
      expect estimator.send(Server.presses.update(row.id, Edit.of(row.press, changed))) == changed
      renamed = Press { ..changed, name: "DIGITAL" }
      expect estimator.send(Server.presses.update(row.id, Edit.of(changed, renamed))) fails e
        and e.message == "Another press has that name."
    }
  })
}

test "a binding with 5,000 letters takes an order, which is confirmed once it's renamed or removed"
    with test_tabs {
  set_time_limit(5m)
  play_with(upgraded, () => {
    (tab, id) = ask_and_open(joined("ann"), roomy_program("0"))
    tab.resize(390, 844)
    expect_all_in_reach(tab, 844)
    tab.tap("Accept for $612.50")
    expect tab.is_visible("Awaiting confirmation")

    desk = signed_in("admin").open_tab("/bindings")
    if each("rename", "remove") == "rename" {
      desk.click("Edit {long_name}")
      desk.type("Name", "Stapled")
      desk.click("Save")
      expect desk.is_visible("Stapled")
    } else {
      desk.click("Remove {long_name}")
      desk.click("Remove")
    }

    expect desk.count(css("tbody tr"), showing: long_name) == 0
    desk.visit("/orders/{id}")
    expect desk.texts(css(".binding")) == [long_name]
    desk.click("Confirm")
    desk.click("Confirm it")
    expect becomes_true(5s, () => tab.is_visible("Confirmed"))
  })
}
