// The `pub` helpers here also serve the tests of the notices file, of deductions and of cuts.

pub fn notice(loan: Str, borrower: Str, quantity: Shares) -> Notice {
  Notice.new("2027-01-07T09:00:00Z", loan, borrower, quantity)
}

pub fn january(day: Int) -> Date { Date.of(2027, 1, day) else panic("it's in the month") }

pub fn returned(shares: Shares, day: Int) -> Settlement {
  Settlement { shares, outcome: :returned(january(day)) }
}

pub fn cancelled(shares: Shares) -> Settlement { Settlement { shares, outcome: :cancelled } }

// Leaves out the settlements that would be refused.
pub fn settled_by(written: Notice, settlements: [Settlement]) -> Notice {
  var settled = written
  for settlement in settlements {
    if settled.objection(settlement) is none { settled.settle(settlement) }
  }

  settled
}

test "the day of a notice is the start of its time, whatever follows" {
  expect Notice.new("2027-01-07T23:30:00-05:00", "L1", "Alder", 1).written_on() == january(7)
  expect Notice.new(each("", "noon", "7/1/2027 9:00"), "L1", "Alder", 1).written_on() is none
}
