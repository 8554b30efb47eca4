import ../loans { Lot, Shares }

fn loan_of(open: Shares, rate: Rate, lot: Lot) -> Loan {
  Loan { id: "L", borrower: "B", open, rate, lot }
}

// At a marginal rate of 10, one cover has 70 shares too many, and one lot fewer is 30 short.
fn started() -> Search {
  // Tests don't work out a proof's values, so any problem will do.
  spec problem = Problem { loans: [], margin: 10, totals: Totals.new(1), target: 0 }
  var search = Search.new(proof_only(problem), 10, Prices { cut: 1, raise: 1 }, 70)
  for surplus in [-30, 70] { search.seed(surplus) }
  search
}

test "gives back a cheaper loan's odd shares and lots to shed a surplus" {
  var search = started()
  search.try_cuts(4, loan_of(505, 9, 20))
  expect search.surplus() == 5 and search.regret() == 65 * 1 + 5 * 10
  expect search.changes().all(((at, _)) => at == 4)
  expect search.changes().sum(((_, shares)) => shares) == -65
}

test "takes all of a small dearer loan in place of a lot" {
  var search = started()
  search.try_raises(2, loan_of(31, 12, 100))
  expect search.surplus() == 1 and search.regret() == 31 * 2 + 1 * 10
  expect search.changes() == [(2, 31)]
}

test "leaves a loan alone if it's too dear, and drops the drafts that needed it" {
  var search = started()
  search.try_raises(0, loan_of(1000, 40, 1))
  expect search.regret() == 700 and search.changes().is_empty() and search.drafts.is_empty()
}
