pub const header = "loan,borrower,open_quantity,rebate_rate,lot_size\n"

pub fn refusal(text: Str) -> Text {
  _ = parse(text) catch e { return e.message }
  "accepted"
}

test "reads loans as a spreadsheet saves them" {
  text = "\u{feff}Borrower, Loan,lot_size,rebate_rate,open_quantity\r\n"
    + "\"Alder, Inc\", L1 ,100,1.25%,\"2,550\"\r\n\r\nBirch,L2,1,0,0\r\n"
  expect parse(text).loans == [
    Loan { id: "L1", borrower: "Alder, Inc", open: 2550, rate: 12_500, lot: 100 },
    Loan { id: "L2", borrower: "Birch", open: 0, rate: 0, lot: 1 },
  ]
}

test "one borrower has one spelling" {
  book = parse("{header}L1,Alder Bank,1,1,1\nL2,ALDER  bank,1,1,1\nL3,Alder,1,1,1\n")
  expect book.loans.map(loan => loan.borrower) == ["Alder Bank", "Alder Bank", "Alder"]
}

test "refuses missing and unknown columns" {
  text = each("", "loan,borrower\n", "security,{header}")
  expect refusal(text) == "the first line must name these columns: {header.trim()}"
}

test "refuses a bad quantity" {
  open = each("", "-1", "1.5", "\"1,00\"", "1000000000001", "99999999999999999999")
  expect refusal("{header}L1,Alder,{open},1,1\n")
    == "line 2: open_quantity must be a whole number from 0 to a trillion"
}

test "refuses a bad rate" {
  rate = each("", "-0.25", "100.0001", "0.00001", "high")
  expect refusal("{header}L1,Alder,1,{rate},1\n")
    == "line 2: rebate_rate must be a percentage from 0 to 100, with at most 4 decimals"
}

test "refuses other bad rows" {
  expect refusal("{header}L1,Alder,1,1,0\n")
    == "line 2: lot_size must be a whole number from 1 to a trillion"
  expect refusal("{header},Alder,1,1,1\n") == "line 2: loan must be a printable name"
  expect refusal("{header}L1,\u{1b}[2J,1,1,1\n") == "line 2: borrower must be a printable name"
  expect refusal("{header}L1,Alder,1,1,1\nL1,Birch,1,1,1\n") == "line 3: loan L1 is listed twice"
  expect refusal("{header}L1,Alder,1000000000000,1,1\nL2,Birch,1,1,1\n")
    == "line 3: the book has more than 1,000,000,000,000 shares"
  expect refusal("{header}L1,Alder,1\n")
    == "a row has a different number of cells than the header, on line 2"
}

const dated_header = "loan,borrower,open_quantity,rebate_rate,lot_size,as_of\n"

test "a book is dated by its as_of column" {
  dated = parse("As_Of,{header}2028-02-29,L1,Alder,5,1,1\n 2028-02-29 ,L2,Birch,7,1,1\n")
  undated = parse("{header}L1,Alder,5,1,1\nL2,Birch,7,1,1\n")
  expect dated == Book { loans: undated.loans, is_dated: true, as_of: Date.of(2028, 2, 29) }
  expect not undated.is_dated and undated.as_of is none
  expect parse(dated_header) == Book { loans: [], is_dated: true }
}

test "refuses an as_of that isn't a real day" {
  day = each("", "2026-02-29", "2026-3-2", "02/03/2026", "2026-03-02T17:00:00Z")
  expect refusal("{dated_header}L1,Alder,1,1,1,{day}\n")
    == "line 2: as_of must be a real day, written as YYYY-MM-DD"
}

test "refuses a row with another day, or with none" {
  start = "{dated_header}L1,Alder,1,1,1,2026-03-02\nL2,Birch,1,1,1"
  expect refusal("{start},2026-03-03\n") == "line 3: as_of must be the same in every row"
  expect refusal("{start},\n") == "line 3: as_of must be a real day, written as YYYY-MM-DD"
  expect refusal("{start}\n").ends_with("on line 3. Each row needs every column, including as_of")
}

test "a damaged book is read or refused, without a panic" (position: u16, byte: u8) {
  var bytes = copy "{header}L1,\"Alder, Inc\",250,1.25%,100\nL2,Birch,30,0,1\n".bytes
  bytes[Int(position) % bytes.size] = byte
  _ = refusal(bytes.utf8_lossy())
}
