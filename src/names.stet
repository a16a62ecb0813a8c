// The names that people type: designs' names, screens' labels, accounts' names and customers.
import unicode

pub type Name = Text
  where it.char_count() <= 200 and not key(it).is_empty(),
    "must have 1 to 200 characters, and not be blank"

// Two names match if they have the same key. Invisible characters go first, since one can split a
// run of spaces, or come between a letter and its accent.
pub fn key(name: Str) -> Text {
  var visible = ""
  for char in name.chars {
    if not unicode.is_default_ignorable(char) { visible.push_char(char) }
  }

  unicode.name_key(unicode.words(visible).join(" "))
}
