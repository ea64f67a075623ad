// How a name, a topic or an area reads, whichever way it was typed.
import unicode

// U+2800 is a Braille cell with no dots.
pub fn is_gap(c: Char) -> Bool { c.is_space() or c == '\u{2800}' }

pub fn is_invisible(c: Char) -> Bool {
  unicode.is_default_ignorable(c) or (unicode.category(c) is :control and not c.is_space())
}

pub fn without_invisible(text: Str) -> Text { unicode.split_where(text, is_invisible).join("") }

// Two texts read the same if this gives the same for both, and it's empty for one that shows
// nothing. The invisible characters go first, so that none parts an accent from its letter.
pub fn as_read(text: Str) -> Text {
  key = with_one_i(unicode.name_key(without_invisible(text)))
  unicode.split_where(key, is_gap).filter(word => not word.is_empty()).join(" ")
}

// Turkish pairs I with ı and İ with i, and other languages pair I with i, so all four are one
// letter. In a key, İ has become an i and a combining dot, which may follow other accents.
fn with_one_i(key: Str) -> Text {
  var plain = "", letter = ' '
  for c in unicode.nfd(key.replace("ı", "i")).chars {
    if unicode.mark_category(c) is none { letter = c }
    if not (letter == 'i' and c == '\u{307}') { plain.push_char(c) }
  }

  plain
}
