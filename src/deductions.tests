import ./notices { cancelled, january, notice, returned, settled_by }

const open_loans: List<Loan> = [
  Loan { id: "L1", borrower: "Alder", open: 250, rate: 10, lot: 100 },
  Loan { id: "L2", borrower: "Birch", open: 500, rate: 20, lot: 100 },
]

pub const undated = Book { loans: open_loans }

pub fn dated(day: Int) -> Book {
  Book { loans: open_loans, is_dated: true, as_of: january(day) }
}

test "every notice for a loan comes off its open quantity" {
  left = deduct(undated, [notice("L1", "Alder", 100), notice("L1", "ALDER", 150)])
  expect left.loans == [Loan { ..open_loans[0], open: 0 }, open_loans[1]]
}

test "notices that don't fit an undated book are refused" {
  second = each(notice("L9", "Alder", 1), notice("L2", "Alder", 1), notice("L1", "Alder", 51))
  expect deduct(undated, [notice("L1", "Alder", 200), second]) fails BadFile { .. }
}

test "a book reflects the returns up to its day, and cancelled shares are never taken off" {
  notices = [
    settled_by(notice("L1", "Alder", 200), [returned(30, 10), returned(100, 8)]),
    settled_by(notice("L2", "Birch", 500), [returned(7, 9), cancelled(493)]),
  ]
  opens = [undated, dated(7), dated(8), dated(9), dated(10)].map(
    listed => deduct(listed, notices).loans.map(loan => Int(loan.open))
  )
  expect opens == [[50, 493], [50, 493], [150, 493], [150, 500], [180, 500]]
}

test "a notice with nothing to take off always fits" {
  stray = each(notice("L9", "Alder", 900), notice("L2", "Alder", 900), notice("L1", "Alder", 900))
  expect deduct(undated, [settled_by(stray, [cancelled(900)])]) == OpenBook { loans: open_loans }
  expect deduct(dated(8), [settled_by(stray, [returned(900, 8)])]) == OpenBook { loans: open_loans }
  expect deduct(undated, [settled_by(stray, [returned(900, 8)])]) fails BadFile { .. }
}

test "in a dated book, a loan whose notices don't fit has nothing open" {
  stray = each(notice("L1", "Birch", 1), notice("L1", "Alder", 51))
  notices = [
    notice("L1", "Alder", 100),
    stray,
    notice("L2", "Birch", 100),
    notice("L1", "Alder", 100),
  ]
  expect deduct(dated(7), notices) == OpenBook {
    loans: [Loan { ..open_loans[0], open: 0 }, Loan { ..open_loans[1], open: 400 }],
    misfits: ["L1"],
  }
}

test "each misfit is listed once, in the order of the loans' first notices" {
  notices = [
    settled_by(notice("L2", "Birch", 5), [cancelled(5)]),
    notice("L9", "Alder", 1),
    notice("L1", "Alder", 251),
    notice("L9", "Alder", 1),
    notice("L2", "Birch", 501),
  ]
  expect deduct(dated(7), notices).misfits == ["L2", "L9", "L1"]
}

test "a loan's new borrower can be recalled from once the old one has returned its shares" {
  notices = [settled_by(notice("L1", "Cedar", 900), [returned(900, 8)]), notice("L1", "Alder", 100)]
  expect deduct(dated(8), notices)
    == OpenBook { loans: [Loan { ..open_loans[0], open: 150 }, open_loans[1]] }
}

test "an invisible character in a loan's id doesn't free the shares that are due" {
  notices = [notice("L\u{200b}1", "Alder", 100)]
  expect deduct(dated(7), notices) == OpenBook {
    loans: [Loan { ..open_loans[0], open: 0 }, open_loans[1]],
    misfits: ["L\u{200b}1"],
  }

  expect deduct(undated, notices) fails BadFile { .. }
}
