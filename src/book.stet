// Reads the book of open loans, which is a CSV file for one security.
import time { Date }
import ./loans { Loan, Lot, Shares, has_unique_ids, max_shares }
import ./numbers { parse_rate, parse_shares }
import ./rows { BadFile, each_row }
import ./spelling { borrower_key, duplicate_key, is_name }

// A dated book has an `as_of` column, which gives the day at whose close it was drawn. If it has no
// rows, it has no day.
pub data Book { loans: List<Loan>, is_dated: Bool = false, as_of: Date? = none }

const columns: List<Text> = ["loan", "borrower", "open_quantity", "rebate_rate", "lot_size"]

fn bad_cell(column: Str, expected: Str) -> BadFile {
  BadFile { message: "{column} must be {expected}" }
}

fn parse_loan(cells: [Text]) -> Loan {
  [id, borrower, open, rate, lot] = cells else panic("there's a cell for each column")
  if not is_name(id) { fail bad_cell("loan", "a printable name") }
  if not is_name(borrower) { fail bad_cell("borrower", "a printable name") }
  Loan {
    id,
    borrower,
    open: parse_shares(open)
      else fail bad_cell("open_quantity", "a whole number from 0 to a trillion"),
    rate: parse_rate(rate)
      else fail bad_cell("rebate_rate", "a percentage from 0 to 100, with at most 4 decimals"),
    lot: Lot.of(parse_shares(lot) else 0)
      else fail bad_cell("lot_size", "a whole number from 1 to a trillion"),
  }
}

fn parse_as_of(cell: Str, earlier: Date?) -> Date {
  day = Date.parse(cell) else fail bad_cell("as_of", "a real day, written as YYYY-MM-DD")
  if earlier is some(other) and other != day { fail bad_cell("as_of", "the same in every row") }
  day
}

// The loans are in the file's order. A borrower whose name is written in several ways gets its
// first spelling everywhere, so that excluding it covers all of its loans.
pub fn parse(text: Str) -> Book {
  claim if succeeds { has_unique_ids(result.loans) }

  var book = List<Loan>(), ids = Set<Text>(), spellings = Map<Text, Text>(), total: Shares = 0
  var as_of: Date? = none
  is_dated = each_row(text, columns, ["as_of"], cells => {
    invariant has_unique_ids(book) and every listed in book { ids.has(duplicate_key(listed.id)) }

    var loan = parse_loan(cells[..columns.size])
    if cells[columns.size..] is [day] { as_of = parse_as_of(day, as_of) }
    if not ids.add(duplicate_key(loan.id)) {
      fail BadFile { message: "loan {loan.id} is listed twice" }
    }

    total = Shares.of(total + loan.open)
      else fail BadFile { message: "the book has more than {max_shares.with_commas()} shares" }
    loan.borrower = spellings.get_or_insert(borrower_key(loan.borrower), loan.borrower)
    book.push(loan)
  })

  Book { loans: book, is_dated, as_of }
}
