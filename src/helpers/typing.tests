// Begins with what a reader sees, and types it in any way that looks the same.
import unicode

pub table Gap | text: Str {
  space       | " "
  spaces      | "   "
  tab         | "\t"
  no_break    | "\u{a0}"
  thin        | "\u{2009}"
  braille     | "\u{2800}"
  mixed       | " \u{200b} "
}

pub table Unseen | text: Str {
  nothing        | ""
  soft_hyphen    | "\u{ad}"
  zero_width     | "\u{200b}"
  direction      | "\u{200e}"
  joiner         | "\u{2060}"
  file_start     | "\u{feff}"
  filler         | "\u{3164}"
  null           | "\u{0}"
  control        | "\u{9f}"
}

pub type Capitals = as_written | english | turkish

pub data Style {
  gap: Gap,
  unseen: Unseen,
  is_padded: Bool,
  capitals: Capitals,
  splits_accents: Bool,
}

// No two of these read the same, though some come close.
pub table Phrase | text: Str {
  plain          | "Bose gas"
  run_on         | "Bosegas"
  longer         | "Bose gas 2"
  numbered       | "3 body problem"
  decimal        | "1.5 T magnets"
  accented       | "Amp\u{e8}re law"
  bare           | "Ampere law"
  turkish        | "Işık girişimi"
  stressed       | "F\u{ed}sica"
  unstressed     | "Fisica"
  dotted         | "\u{17c} decay"
  undotted       | "z decay"
}

pub fn Style.typed(self, text: Str) -> Text {
  var typed = if @is_padded { "{@unseen.text}{@gap.text}" } else { "" }
  cased: Text = match @capitals {
    :as_written => text
    :english => unicode.upper(text)
    :turkish => unicode.upper(text.replace("i", "İ"))
  }

  letters: Text = if @splits_accents { unicode.nfd(cased) } else { cased }
  for letter in letters.chars {
    typed.add(if letter == ' ' { Text(@gap.text) } else { "{letter}{@unseen.text}" })
  }

  if @is_padded { typed.add(@gap.text) }
  typed
}
