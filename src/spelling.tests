// These try the rules through a book and its exclusions, which is how a trader meets them.
import ./book { header, parse, refusal }
import ./exclusions { Exclusions }

// Whether a book takes the two names for one borrower, and excluding the first covers the second.
fn are_one_borrower(name: Str, other: Str) -> Bool {
  loans = parse("{header}L1,{name},1,1,1\nL2,{other},1,1,1\n").loans
  var excluded = Exclusions.new()
  excluded.add(name)
  expect excluded.has(other) == (loans[0].borrower == loans[1].borrower)
  excluded.has(other)
}

// The name in each case, by Unicode's usual rules and by those of Turkish, in each encoding.
fn in_every_case(name: Str) -> List<Text> {
  [unicode.nfc(name), unicode.nfd(name)]
    .flat_map(text => [
      unicode.upper(text),
      unicode.lower(text),
      unicode.upper(text.replace("i", "İ")),
      unicode.lower(text.replace("İ", "i").replace("I", "ı")),
    ])
    .flat_map(text => [unicode.nfc(text), unicode.nfd(text)])
}

test "no change of case makes a new borrower, whatever the letter and its accent" {
  accent = each("", "\u{301}", "\u{307}", "\u{323}")
  for code in Set.of(unicode.case_pairs()) {
    name = "B{Char.of(u32(code)) else panic("it's a letter")}{accent}k"

    // In capitals, a Greek iota subscript is a letter, and the accent would move onto it.
    if not accent.is_empty() and unicode.nfd(name).contains("\u{345}") { continue }
    for other in Set.of(in_every_case(name)) { expect are_one_borrower(name, other) }
  }
}

test "another accent, apostrophe or hyphen makes another borrower" {
  (name, other) = each(
    ("İş Bankası", "Is Bankasi"),
    ("Société", "SOCIETE"),
    ("Crédit Líder", "Crédit Lider"),
    ("Żiraat", "Ziraat"),
    ("Iż", "Iz"),
    ("O'Neil", "O’Neil"),
    ("Alder-Birch", "Alder\u{2011}Birch"),
  )
  expect not are_one_borrower(name, other)
}

test "a character that can't be seen makes no new borrower, loan or name" {
  ranges = unicode.property_ranges("Default_Ignorable_Code_Point") else panic("it's a property")
  for range in ranges.chunks(2) {
    for code in range[0]..=range[1] {
      hidden = Char.of(u32(code)) else panic("it's a character")
      if hidden.is_unsafe_to_print() {
        expect refusal("{header}L1,A{hidden},1,1,1\n")
          == "line 2: borrower must be a printable name"
        continue
      }

      for name in ["{hidden}A B", "A{hidden} B", "A {hidden} B", "A B {hidden}"] {
        expect parse("{header}L1,A B,1,1,1\nL2,{name},1,1,1\n").loans[1].borrower == "A B"
        expect refusal("{header}A B,Alder,1,1,1\n{name},Alder,1,1,1\n").ends_with("listed twice")
      }

      expect refusal("{header}L1,{hidden},1,1,1\n") == "line 2: borrower must be a printable name"
    }
  }
}
