// The borrowers who mustn't be disturbed.
import ./book { borrower_key }
import ./loans { Loan }

// It outlasts a book, so it holds keys and not spellings, and may name borrowers with no loans.
pub type Exclusions { keys: Set<Text> }

pub fn Exclusions.new() -> Exclusions { Exclusions { keys: Set() } }

pub fn Exclusions.has(self, borrower: Str) -> Bool { @keys.has(borrower_key(borrower)) }

// The excluded borrowers that are in this book, as it spells them.
pub fn Exclusions.among(self, loans: [Loan]) -> List<Text> {
  borrowers(loans).filter(borrower => @has(borrower))
}

// Takes the trader's answer to a menu. A borrower that wasn't offered stays as it was.
pub fn Exclusions.set(edit self, offered: [Text], chosen: [Size]) {
  for borrower in offered { _ = @keys.swap_remove(borrower_key(borrower)) }
  for at in chosen { @keys.add(borrower_key(offered[at])) }
}

pub fn borrowers(loans: [Loan]) -> List<Text> {
  Set.of(loans.map(loan => loan.borrower)).keys().sorted_by(name => borrower_key(name))
}

test "a menu only changes the borrowers that it offered" {
  var exclusions = Exclusions.new()
  exclusions.set(["Alder", "Birch", "Cedar"], [0, 1])
  exclusions.set(["BIRCH", "Cedar"], [1])
  expect exclusions.has("alder") and not exclusions.has("Birch") and exclusions.has("Cedar")
}
