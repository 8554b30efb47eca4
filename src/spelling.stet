// The rules on spelling: what may be a name, and which spellings are one borrower or one loan.
import unicode

// Pasted text may have characters that can't be seen, such as a zero-width space.
fn visible_part(text: Str) -> Text {
  var visible = ""
  for char in text.chars {
    if not unicode.is_default_ignorable(char) { visible.push_char(char) }
  }

  unicode.words(visible).join(" ")
}

pub fn is_name(text: Str) -> Bool {
  not visible_part(text).is_empty() and not text.chars.any(char => char.is_unsafe_to_print())
}

// The visible part, whatever its case or encoding. Turkish pairs i with İ and ı with I, where other
// languages pair i with I, so all four are one letter here.
fn caseless(text: Str) -> Text {
  folded = unicode.name_key(visible_part(text))
  if folded.is_ascii() { return folded }
  dot_above = '\u{307}'
  var key = "", is_on_i = false
  for char in unicode.nfd(folded).replace("ı", "i").chars {
    // Another accent may come between a letter and its dot.
    if unicode.category(char) is not :nonspacing_mark { is_on_i = char == 'i' }
    if not (is_on_i and char == dot_above) { key.push_char(char) }
  }

  unicode.nfc(key)
}

// Names that differ only in case, spacing or invisible characters are the same borrower.
pub fn borrower_key(name: Str) -> Text { caseless(name) }

// Matches a notice to the loans that it may be for, if the book lacks its exact id. Ids look the
// same if they differ only in spacing, invisible characters, case, zeros at the start or how an
// accent is encoded. A spreadsheet may turn one into another, but a book may list both.
pub fn lookalike_key(id: Str) -> Text {
  unicode.split_prefix_where(caseless(id), char => char is '0' | ' ').1
}

// Only finds an id that's listed twice. One book can't have two that differ only in spacing or
// invisible characters.
pub fn duplicate_key(id: Str) -> Text { visible_part(id) }
