// The names that people type, for themselves, their fillings and their ingredients.
import unicode

pub type Name = Text where is_name(it), "must be 1 to 100 characters on one line, and not blank"

fn is_name(text: Str) -> Bool {
  text.char_count() <= 100
    and not unicode.trim(text).is_empty()
    and not text.char_list().any(char => char.is_unsafe_to_print())
}

expect is_name("Tía Inés") and is_name("ñ".repeat(100))
expect not is_name(each("", "  ", "two\nlines", "a".repeat(101)))
