import random

const open_loans: List<Loan> = [
  Loan { id: "L1", borrower: "Alder", open: 250, rate: 10, lot: 100 },
  Loan { id: "L2", borrower: "Birch", open: 500, rate: 20, lot: 100 },
]

const undated = Book { loans: open_loans }

fn dated(day: Int) -> Book {
  Book { loans: open_loans, is_dated: true, as_of: january(day) }
}

pub fn notice(loan: Str, borrower: Str, quantity: Shares) -> Notice {
  Notice.new("2027-01-07T09:00:00Z", loan, borrower, quantity)
}

pub fn january(day: Int) -> Date { Date.of(2027, 1, day) else panic("it's in the month") }

pub fn returned(shares: Shares, day: Int) -> Settlement {
  Settlement { shares, outcome: :returned(january(day)) }
}

pub fn cancelled(shares: Shares) -> Settlement { Settlement { shares, outcome: :cancelled } }

// Leaves out the settlements that would be refused.
pub fn settled_by(written: Notice, settlements: [Settlement]) -> Notice {
  var settled = written
  for settlement in settlements {
    if settled.objection(settlement) is none { settled.settle(settlement) }
  }

  settled
}

test "the day of a notice is the start of its time, whatever follows" {
  expect Notice.new("2027-01-07T23:30:00-05:00", "L1", "Alder", 1).written_on() == january(7)
  expect Notice.new(each("", "noon", "7/1/2027 9:00"), "L1", "Alder", 1).written_on() is none
}

test "every notice for a loan comes off its open quantity" {
  left = deduct(undated, [notice("L1", "Alder", 100), notice("L1", "ALDER", 150)])
  expect left.loans == [Loan { ..open_loans[0], open: 0 }, open_loans[1]]
}

test "notices that don't fit an undated book are refused" {
  second = each(notice("L9", "Alder", 1), notice("L2", "Alder", 1), notice("L1", "Alder", 51))
  expect deduct(undated, [notice("L1", "Alder", 200), second]) fails BadFile { .. }
}

test "a book reflects the returns up to its day, and cancelled shares are never taken off" {
  notices = [
    settled_by(notice("L1", "Alder", 200), [returned(30, 10), returned(100, 8)]),
    settled_by(notice("L2", "Birch", 500), [returned(7, 9), cancelled(493)]),
  ]
  opens = [undated, dated(7), dated(8), dated(9), dated(10)].map(
    listed => deduct(listed, notices).loans.map(loan => Int(loan.open))
  )
  expect opens == [[50, 493], [50, 493], [150, 493], [150, 500], [180, 500]]
}

test "a notice with nothing to take off always fits" {
  stray = each(notice("L9", "Alder", 900), notice("L2", "Alder", 900), notice("L1", "Alder", 900))
  expect deduct(undated, [settled_by(stray, [cancelled(900)])]) == OpenBook { loans: open_loans }
  expect deduct(dated(8), [settled_by(stray, [returned(900, 8)])]) == OpenBook { loans: open_loans }
  expect deduct(undated, [settled_by(stray, [returned(900, 8)])]) fails BadFile { .. }
}

test "in a dated book, a loan whose notices don't fit has nothing open" {
  stray = each(notice("L1", "Birch", 1), notice("L1", "Alder", 51))
  notices = [
    notice("L1", "Alder", 100),
    stray,
    notice("L2", "Birch", 100),
    notice("L1", "Alder", 100),
  ]
  expect deduct(dated(7), notices) == OpenBook {
    loans: [Loan { ..open_loans[0], open: 0 }, Loan { ..open_loans[1], open: 400 }],
    misfits: ["L1"],
  }
}

test "each misfit is listed once, in the order of the loans' first notices" {
  notices = [
    settled_by(notice("L2", "Birch", 5), [cancelled(5)]),
    notice("L9", "Alder", 1),
    notice("L1", "Alder", 251),
    notice("L9", "Alder", 1),
    notice("L2", "Birch", 501),
  ]
  expect deduct(dated(7), notices).misfits == ["L2", "L9", "L1"]
}

test "a loan's new borrower can be recalled from once the old one has returned its shares" {
  notices = [settled_by(notice("L1", "Cedar", 900), [returned(900, 8)]), notice("L1", "Alder", 100)]
  expect deduct(dated(8), notices)
    == OpenBook { loans: [Loan { ..open_loans[0], open: 150 }, open_loans[1]] }
}

test "an invisible character in a loan's id doesn't free the shares that are due" {
  notices = [notice("L\u{200b}1", "Alder", 100)]
  expect deduct(dated(7), notices) == OpenBook {
    loans: [Loan { ..open_loans[0], open: 0 }, open_loans[1]],
    misfits: ["L\u{200b}1"],
  }

  expect deduct(undated, notices) fails BadFile { .. }
}

// Those numbers of shares that can be cancelled of the first notice.
fn cancellable(notices: [Notice], listed: Book) -> List<Int> {
  List
    .filled_by(notices[0].due, below => below + 1)
    .filter(shares => lot_objection(notices, 0, cancelled(Shares(shares)), listed) is none)
}

test "a cut leaves whole lots, and all that's due can always be cancelled" {
  expect cancellable([notice("L2", "Birch", 300)], undated) == [100, 200, 300]
  expect cancellable([notice("L1", "Alder", 250)], undated) == [50, 150, 250]
  expect cancellable([settled_by(notice("L1", "Alder", 250), [cancelled(50)])], undated)
    == [100, 200]
}

test "returned shares count toward the lots that a cut leaves, and needn't be whole lots" {
  notices = [settled_by(notice("L2", "Birch", 400), [returned(130, 8)])]
  expect cancellable(notices, each(undated, dated(7), dated(8))) == [100, 200, 270]
  expect lot_objection(notices, 0, returned(1, 8), undated) is none
}

test "a cut may leave the entire remainder of a loan that has shrunk" {
  expect cancellable([notice("L1", "Alder", 300)], dated(7)) == [50, 100, 200, 300]
  notices = [notice("L1", "Alder", 200), settled_by(notice("L1", "Alder", 100), [returned(30, 8)])]
  expect cancellable(notices, dated(7)) == [50, 100, 200]
  expect cancellable(notices, dated(8)) == [20, 100, 200]
}

test "a cut goes by the lot of a loan whose id looks the same, and by none if there's no loan" {
  expect cancellable([notice("L\u{200b}2", "Birch", 200)], dated(7)) == [100, 200]
  expect cancellable([notice("L9", "Birch", 3)], dated(7)) == [1, 2, 3]
}

// Each row has some spellings of one id, and no two rows look the same.
const spellings: List<List<Text>> = [
  ["123"],
  ["1230"],
  ["l1", "L1"],
  ["l01", "L01"],
  ["é1", "e\u{301}1", "É1", "E\u{301}1"],
  ["e1", "E1"],
  ["maß 1", "MASS 1"],
  ["ıi", "II", "Iİ"],
]

// An id from one of two neighboring rows, and that row.
fn draw_id(edit rng: random.Rng, first_row: Int) -> (Text, Int) {
  row = first_row + rng.below(2)
  ("0".repeat(rng.below(3)) + spellings[row][rng.below(spellings[row].size)], row)
}

test "however ids are spelled, a notice holds back just the loans that it may be for" (seed: Int) {
  var rng = random.new(seed)
  first_row = rng.below(spellings.size - 1)
  ids = Set.of(List.filled_by(4, _ => draw_id(edit rng, first_row))).keys()
  lots = [20, 30, 50, 70]
  var text = "loan,borrower,open_quantity,rebate_rate,lot_size,as_of\n"
  for at, (id, _) in ids { text.add("{id},Alder,950,1,{lots[at]},2027-01-08\n") }
  listed = book.parse(text)

  // Each notice comes with the positions of the loans that it may be for.
  sent = List.filled_by(1 + rng.below(3), _ => {
    (id, row) = draw_id(edit rng, first_row)
    spelled = [id, id, id, id.replace(" ", "  ") + "\u{200b}"][rng.below(4)]
    fates: List<List<Settlement>> = [
      [],
      [cancelled(10)],
      [cancelled(490)],
      [returned(490, 8)],
      [returned(490, 9)],
    ]
    positions = List.filled_by(ids.size, at => at)
    exact = positions.filter(at => ids[at].0 == spelled)
    meant = if exact.is_empty() { positions.filter(at => ids[at].1 == row) } else { exact }
    (settled_by(notice(spelled, "Alder", 490), fates[rng.below(fates.size)]), meant)
  })

  notices = sent.map(pair => pair.0)
  for at, loan in deduct(listed, notices).loans {
    var open = 950
    for (one, meant) in sent {
      held = one.due + one.returns.sum(part => if part.day > january(8) { part.shares } else { 0 })
      if meant.has(at) and held > 0 {
        open = if one.loan == loan.id { open - held } else { 0 }
      }
    }

    expect loan.open == max(open, 0)
  }

  // A cut goes by the lots of those same loans.
  (first, meant) = sent[0]
  for shares in 10..first.due by 10 {
    total_taken_off = notices.sum(one => {
      if one.loan == first.loan { one.count_taken_off(listed.as_of) } else { 0 }
    })

    expect (lot_objection(notices, 0, cancelled(Shares(shares)), listed) is none)
      == (total_taken_off - shares == 950 or meant.all(at => (first.due - shares) % lots[at] == 0))
  }
}
