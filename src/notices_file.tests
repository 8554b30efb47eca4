import ./book
import ./deductions { deduct }
import ./loans { Loan, Shares }
import ./notices { cancelled, for_proposal, notice, returned, settled_by }
import ./proposal

table Piece  | text: Str {
  letter     | "a"
  digits     | "007"
  equals     | "="
  minus      | "-"
  at_sign    | "@"
  apostrophe | "'"
  quote      | "\""
  comma      | ","
  semicolon  | ";"
  accent     | "é"
  spaced     | "a b"
}

const settled_header = "written_at,loan,borrower,quantity,returned,cancelled\n"

test "notices read back as they were written" (names: List<List<Piece>>, quantity: Shares) {
  written = names.map(pieces => {
    name = pieces.map(piece => piece.text).join("")
    notice(name, name, quantity)
  })

  expect parse(encode(written)) == written
}

test "returns and cancellations read back as they were written" (
  histories: List<(Shares, List<Settlement>)>,
) {
  written = histories.map(((quantity, settlements)) => {
    settled_by(Notice.new("0000-01-01", "L1", "Alder", quantity), settlements)
  })

  expect parse(encode(written)) == written
}

test "a notice keeps its one row as its shares are returned and cancelled" {
  settled =
    settled_by(notice("L1", "Alder", 300), [returned(130, 9), returned(20, 7), cancelled(150)])
  text = settled_header + """
    2027-01-07T09:00:00Z,L1,Alder,300,130 on 2027-01-09 and 20 on 2027-01-07,150
    2027-01-07T09:00:00Z,L2,Birch,500,,0

    """
  expect encode([settled, notice("L2", "Birch", 500)]) == text
  expect parse(text).map(read_back => read_back.due) == [0, 500]
}

test "a record that the console couldn't have made is refused" {
  cells = each(
    "301 on 2027-01-08,0",
    "200 on 2027-01-08 and 101 on 2027-01-09,0",
    "200 on 2027-01-08,101",
    "0 on 2027-01-08,0",
    "1 on 2027-01-06,0",
    "1 on 2027-02-30,0",
    "1 on 2027-01-08 and,0",
    "130,0",
    ",-1",
    ",",
  )
  expect parse("{settled_header}2027-01-07T09:00:00Z,L1,Alder,300,{cells}\n") fails BadFile { .. }
}

// A notice whose names changed on the way would stop its book from loading again.
test "a notice comes off its loan, whatever names the book gives it" (
  start: List<Piece>,
  middle: Text,
  end: List<Piece>,
) {
  name = "{start.map(piece => piece.text).join(" ")}{middle}{end.map(piece => piece.text).join("")}"
  cell = "\"{name.replace("\"", "\"\"")}\""
  text = "loan,borrower,open_quantity,rebate_rate,lot_size\n{cell},{cell},250,1,100\n"
  listed = book.parse(text) catch e {
    expect e.message.ends_with("loan must be a printable name")
    return
  }

  written = for_proposal(proposal.propose(listed.loans, Set(), 150), "2027-01-07T09:00:00Z")
  expect deduct(listed, parse(encode(written))).loans == [Loan { ..listed.loans[0], open: 50 }]
}

test "a name can't run as a formula" { expect encode([notice("L1", "=1+1", 5)]).contains("'=1+1") }
