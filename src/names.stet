// The names that people type: designs' names, screens' labels, accounts' names and customers.
import unicode

pub type Name = Text
  where it.char_count() <= 200 and not unicode.trim(it).is_empty(),
    "must have 1 to 200 characters, and not be blank"
