type Open = Int where 0 <= it <= 40
type SmallLot = Int where 1 <= it <= 12

fn loan_of(open: Open, lot: SmallLot) -> Loan {
  Loan { id: "L", borrower: "B", open, rate: 1, lot }
}

test "the runs hold exactly the totals that can be reached" (
  terms: List<(Open, SmallLot)>,
  step: SmallLot,
) {
  var totals = Totals.new(step), plain = Set.of([0])
  for (open, lot) in terms.first_items(6) {
    loan = loan_of(open, lot)
    var next = Set<Int>()
    for total in plain {
      for quantity in 0..=open by lot { next.add(total + quantity) }
      next.add(total + open)
    }

    for total in next {
      share = totals.share_of(loan, total)
      expect loan.allows(share) and plain.has(total - share)
    }

    totals = totals.with_loan(loan)
    plain = next
  }

  expect totals.between(-5, 300).sorted() == plain.keys().sorted()
  for low in -2..250 {
    expect totals.least_from(low) == plain.keys().filter(total => total >= low).min()
    expect totals.greatest_to(low) == plain.keys().filter(total => total <= low).max()
    expect totals.between(low, low + 9).size == plain.count(total => low <= total <= low + 9)
  }
}

test "a billion shares take only a run for each residue" {
  loan = Loan { id: "L", borrower: "B", open: 1_000_000_037, rate: 1, lot: 100 }
  totals = Totals.new(100).with_loan(loan)
  expect totals.runs.size == 2
  expect totals.least_from(999_999_901) == 1_000_000_000
  expect totals.least_from(1_000_000_001) == 1_000_000_037
}
