// Tells whether the names of two presses, or of two bindings, would look the same.
import calls
import unicode

const braille_blank = '\u{2800}'  // It's drawn as a space, though Unicode doesn't call it one.

// Names have the same key if they differ only in capitals, extra spaces or invisible characters.
pub fn key(name: Str) -> Text {
  var visible = ""
  for letter in name.chars {
    if letter.is_space() or letter == braille_blank {
      visible.push(' ')
    } else if not is_invisible(letter) {
      visible.push_char(letter)
    }
  }

  unicode.name_key(unicode.words(visible).join(" "))
}

fn is_invisible(letter: Char) -> Bool {
  unicode.is_default_ignorable(letter) or unicode.category(letter) is :control | :format
}

// Refuses a name that looks blank, or looks like one of `taken`.
pub fn check(name: Str, taken: [Text], refusal: Str) {
  wanted = key(name)
  if wanted.is_empty() { fail calls.invalid("Enter a name.", field: "name") }
  if taken.any(other => key(other) == wanted) { fail calls.invalid(refusal, field: "name") }
}
