// No two presses, and no two bindings, have names that look the same.
import calls { Edit }
import test_tabs { css }
import unicode
import server/scenarios
import ./account { signed_in }
import ./bindings { Binding }
import ./main { play }
import ./presses { Press }
import ./sample_shop { offset, open_bindery, perfect }

with scenarios

const taken = "Another binding has that name."
const kept_for_unbound = "That name is kept for booklets with no binding."
const kept_for_removed = "That name is kept for bindings that have been removed."
const too_long = "Enter a name of up to 60 characters."

test "a binding's name that's taken, kept or too long is refused, with the reason by it"
    with test_tabs {
  set_time_limit(2m)
  play(() => {
    (estimator, _) = open_bindery()
    tab = estimator.open_tab("/bindings")
    tab.click("Edit Perfect bound")
    for (name, reason) in [
      ("Saddle stitch\u{200b}", taken),
      ("Unbound\u{200b}", kept_for_unbound),
      ("Saddle  stitch", taken),
      ("removed binding", kept_for_removed),
      ("a".repeat(61), too_long),
    ] {
      expect estimator.send(Server.bindings.add(Binding { ..perfect, name })) fails e
        and e.message == reason
      tab.type("Name", name)
      tab.click("Save")
      expect tab.texts(css("div:has(> label > input[aria-invalid]) > .field-error")) == [reason]
      expect tab.attribute("Name", "aria-invalid") == "true"
    }

    for name in ["Saddle stitch, gloss", "a".repeat(60), "é".repeat(60)] {
      _ = estimator.send(Server.bindings.add(Binding { ..perfect, name }))
    }

    expect estimator.send(Server.bindings.list()).size == 5
  })
}

test "a press can't have another's name with an invisible character after it" {
  play(() => {
    (estimator, _) = open_bindery()
    expect estimator.send(Server.presses.add(Press { ..offset, name: "Digital\u{200b}" })) fails e
      and e.message == "Another press has that name."
      and e.field == "name"
  })
}

// ## Any disguise

const invisible = [
  '\u{7}', '\u{ad}', '\u{34f}', '\u{61c}', '\u{180e}', '\u{200b}', '\u{200d}', '\u{200e}',
  '\u{202c}', '\u{2060}', '\u{2063}', '\u{3164}', '\u{fe0f}', '\u{feff}', '\u{fff9}', '\u{e0041}',
]

const spaces = [' ', '\t', '\n', '\u{a0}', '\u{2003}', '\u{202f}', '\u{2800}', '\u{3000}']

type Disguise = capital | hidden(u8) | wider(u8)

// Each disguise goes at a character of its own choosing, or at the end.
fn disguised(name: Str, disguises: [(u8, Disguise)]) -> Text {
  var parts: List<Text> = [" "]
  for letter in name.chars { parts.push("{letter}") }
  parts.push(" ")
  gaps = List.filled_by(parts.size, index => index).filter(index => parts[index] == " ")
  for (place, disguise) in disguises {
    index = Int(place) % parts.size
    match disguise {
      :capital => parts[index] = unicode.upper(parts[index])
      :hidden(which) => parts[index].push_char(invisible[Int(which) % invisible.size])
      :wider(which) =>
        parts[gaps[Int(place) % gaps.size]].push_char(spaces[Int(which) % spaces.size])
    }
  }

  parts.join("")
}

test "however a name is disguised, it's still taken, and one more letter frees it" (
  disguises: List<(u8, Disguise)>,
) {
  few = disguises[..min(disguises.size, 30)]  // More would take a name over 60 characters.
  play(() => {
    estimator = signed_in("admin")
    (composed, decomposed) = ("Dos carré collé", "Dos carre\u{301} colle\u{301}")
    _ = estimator.send(Server.bindings.add(Binding { ..perfect, name: disguised(composed, few) }))
    _ = estimator.send(Server.presses.add(Press { ..offset, name: disguised(composed, few) }))
    for (name, reason) in [
      (composed, taken),
      (disguised(decomposed, few), taken),
      (disguised("Unbound", few), kept_for_unbound),
      (disguised("Removed binding", few), kept_for_removed),
      (disguised("\u{ad}", few), "Enter a name."),
    ] {
      expect estimator.send(Server.bindings.add(Binding { ..perfect, name })) fails e
        and e.message == reason
    }

    for name in [composed, disguised(decomposed, few), disguised("\u{ad}", few)] {
      expect estimator.send(Server.presses.add(Press { ..offset, name })) fails e
        and e.field == "name"
    }

    other = disguised("{composed}s", few)
    _ = estimator.send(Server.bindings.add(Binding { ..perfect, name: other }))
    _ = estimator.send(Server.presses.add(Press { ..offset, name: other }))
  })
}
