const open_loans: List<Loan> = [
  Loan { id: "L1", borrower: "Alder", open: 250, rate: 10, lot: 100 },
  Loan { id: "L2", borrower: "Birch", open: 500, rate: 20, lot: 100 },
]

fn notice(loan: Str, borrower: Str, quantity: Shares) -> Notice {
  Notice { written_at: "2027-01-07T09:00:00Z", loan, borrower, quantity }
}

table Piece  | text: Str {
  letter     | "a"
  digits     | "007"
  equals     | "="
  minus      | "-"
  at_sign    | "@"
  apostrophe | "'"
  quote      | "\""
  comma      | ","
  semicolon  | ";"
  accent     | "é"
  spaced     | "a b"
}

test "notices read back as they were written" (names: List<List<Piece>>, quantity: Shares) {
  written = names.map(pieces => {
    name = pieces.map(piece => piece.text).join("")
    notice(name, name, quantity)
  })

  expect parse(encode(written)) == written
}

// A notice whose names changed on the way would stop its book from loading again.
test "a notice comes off its loan, whatever names the book gives it" (
  start: List<Piece>,
  middle: Text,
  end: List<Piece>,
) {
  name = "{start.map(piece => piece.text).join(" ")}{middle}{end.map(piece => piece.text).join("")}"
  cell = "\"{name.replace("\"", "\"\"")}\""
  text = "loan,borrower,open_quantity,rebate_rate,lot_size\n{cell},{cell},250,1,100\n"
  listed = book.parse(text).loans catch e {
    expect e.message.ends_with("loan must be a printable name")
    return
  }

  written = for_proposal(proposal.propose(listed, Set(), 150), "2027-01-07T09:00:00Z")
  expect deduct(listed, parse(encode(written))) == [Loan { ..listed[0], open: 50 }]
}

test "a name can't run as a formula" { expect encode([notice("L1", "=1+1", 5)]).contains("'=1+1") }

test "every notice for a loan comes off its open quantity" {
  left = deduct(open_loans, [notice("L1", "Alder", 100), notice("L1", "ALDER", 150)])
  expect left == [Loan { ..open_loans[0], open: 0 }, open_loans[1]]
}

test "notices that don't fit the book are refused" {
  second = each(notice("L9", "Alder", 1), notice("L2", "Alder", 1), notice("L1", "Alder", 51))
  expect deduct(open_loans, [notice("L1", "Alder", 200), second]) fails BadFile { .. }
}
