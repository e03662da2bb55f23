// The rule for the name of a press or a binding.
import calls
import unicode
import ../share/binding { removed_binding, unbound }

pub type Kind = press | binding

// This can't be in BindingName's `where`, as it is in PressName's, since longer names were saved.
const max_length = 60

// Refuses a name that's too long, looks blank, or looks like one that's kept or taken. `was` is the
// name that it had, if it isn't new, and `others` gives those of the rest of its kind.
pub fn check<E>(kind: Kind, name: Str, was: Text?, others: fn() -> List<Text> fails E) {
  // It can keep a name that an earlier release let it have.
  if was == name { return }

  if name.char_count() > max_length { refuse("Enter a name of up to {max_length} characters.") }
  wanted = key(name)
  if wanted.is_empty() { refuse("Enter a name.") }
  if kind is :binding {
    if wanted == key(unbound) { refuse("That name is kept for booklets with no binding.") }
    if wanted == key(removed_binding) {
      refuse("That name is kept for bindings that have been removed.")
    }
  }

  if others().any(other => key(other) == wanted) { refuse("Another {kind.name} has that name.") }
}

fn refuse(reason: Str) { fail calls.invalid(reason, field: "name") }

const braille_blank = '\u{2800}'  // It's drawn as a space, though Unicode doesn't call it one.

// Names have the same key if they differ only in capitals, extra spaces or invisible characters.
fn key(name: Str) -> Text {
  var visible = ""
  for letter in name.chars {
    if letter.is_space() or letter == braille_blank {
      visible.push(' ')
    } else if not is_invisible(letter) {
      visible.push_char(letter)
    }
  }

  unicode.name_key(unicode.words(visible).join(" "))
}

fn is_invisible(letter: Char) -> Bool {
  unicode.is_default_ignorable(letter) or unicode.category(letter) is :control | :format
}
