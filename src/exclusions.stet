// The borrowers who mustn't be disturbed.
import ./loans { Loan }
import ./spelling { borrower_key }

// It outlasts a book, so it holds keys and not spellings, and may name borrowers with no loans.
pub type Exclusions { keys: Set<Text> }

pub fn Exclusions.new() -> Exclusions { Exclusions { keys: Set() } }

pub fn Exclusions.has(self, borrower: Str) -> Bool { @keys.has(borrower_key(borrower)) }

// The excluded borrowers that are in this book, as it spells them.
pub fn Exclusions.among(self, loans: [Loan]) -> List<Text> {
  claim every loan in loans { result.has(loan.borrower) == @has(loan.borrower) }

  borrowers(loans).filter(borrower => @has(borrower))
}

// However a borrower is spelled, it's excluded just if it was chosen, or if it already was and the
// menu didn't offer it.
pub spec fn Exclusions.follow_menu(
  self,
  before: Exclusions,
  offered: [Text],
  chosen: [Size],
) -> Bool {
  every at in chosen { at < offered.size } and every key: Text {
    @keys.has(key)
      == (any at in chosen { borrower_key(offered[at]) == key }
        or before.keys.has(key) and every other in offered { borrower_key(other) != key })
  }
}

// However a borrower is spelled, it's excluded just if it's the one that was named, or already was.
pub spec fn Exclusions.follow_name(self, before: Exclusions, name: Str) -> Bool {
  every key: Text {
    @keys.has(key) == (key == borrower_key(name) or before.keys.has(key))
  }
}

pub fn Exclusions.add(edit self, borrower: Str) {
  claim @follow_name(old self, borrower)

  @keys.add(borrower_key(borrower))
}

// Takes the trader's answer to a menu. A borrower that wasn't offered stays as it was.
pub fn Exclusions.set(edit self, offered: [Text], chosen: [Size]) {
  claim @follow_menu(old self, offered, chosen)
  claim every at in chosen { @has(offered[at]) }

  for borrower in offered { _ = @keys.swap_remove(borrower_key(borrower)) }

  for at in chosen { @keys.add(borrower_key(offered[at])) }
}

pub fn borrowers(loans: [Loan]) -> List<Text> {
  claim every loan in loans { result.has(loan.borrower) }

  Set.of(loans.map(loan => loan.borrower)).keys().sorted_by(name => borrower_key(name))
}

test "a menu only changes the borrowers that it offered" {
  var exclusions = Exclusions.new()
  exclusions.set(["Alder", "Birch", "Cedar"], [0, 1])
  exclusions.set(["BIRCH", "Cedar"], [1])
  expect exclusions.has("alder") and not exclusions.has("Birch") and exclusions.has("Cedar")
}
