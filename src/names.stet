// The names that people type, for themselves, their fillings and their ingredients.
import unicode

pub type Name = Text where is_name(it), "must be 1 to 100 characters on one line, and not blank"

fn is_name(text: Str) -> Bool {
  text.char_count() <= 100
    and not unicode.trim(text).is_empty()
    and not text.char_list().any(char => char.is_unsafe_to_print())
}

expect is_name("Tía Inés") and is_name("ñ".repeat(100))
expect not is_name(each("", "  ", "two\nlines", "a".repeat(101)))

// Two names of ingredients match if this is the same for both. It's empty if there's nothing to
// see.
pub fn likeness(name: Str) -> Text {
  var plain = ""
  for char in name.chars {
    match char {
      '\u{ad}' | '\u{200b}' | '\u{2060}' | '\u{feff}' => {}
      '\u{2018}' | '\u{2019}' => plain.add("'")
      else => plain.push_char(char)
    }
  }

  unicode.name_key(unicode.words(plain).join(" "))
}
