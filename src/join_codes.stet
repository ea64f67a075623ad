// The code that lets a student into an exam, such as 7F3A9-C04E1.
import unicode
import server/backend { Tx }

// An id ends in hex digits that can't be guessed. Hex has no O or I to mistake for a digit.
pub fn new(edit tx: Tx) -> Text {
  id = tx.new_id()
  tidy(id[id.size - 10..])
}

// Spells a code as it's saved, whatever its case and spacing as it was typed.
pub fn tidy(typed: Str) -> Text {
  parts =
    unicode.split_where(typed, c => c == '-' or c.is_space() or unicode.is_default_ignorable(c))
  digits = parts.join("").upper_ascii()
  first = digits.first_bytes(5)
  "{first}-{digits[first.size..]}"
}

expect tidy(each("7f3a9c04e1", " 7F3A9 - C04E1 ")) == "7F3A9-C04E1"
expect tidy("ééé") == "éé-é"

// A code that's copied from a mail or a table may come with any of these.
expect tidy(each("7F3A9-C04E1\u{a0}", "\t7F3A9-C04E1", "7F3A9-\u{200b}C04E1")) == "7F3A9-C04E1"
