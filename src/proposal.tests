const book: List<Loan> = [
  Loan { id: "L1", borrower: "Alder", open: 250, rate: 10, lot: 100 },
  Loan { id: "L2", borrower: "Birch", open: 500, rate: 20, lot: 100 },
  Loan { id: "L3", borrower: "Alder", open: 100, rate: 30, lot: 100 },
]

test "lists only the loans that are recalled" {
  proposal = propose(book, Set(), 300)
  expect proposal.recalls()
    == [Recall { loan: book[0], quantity: 200 }, Recall { loan: book[1], quantity: 100 }]
  expect proposal.total() == 300 and proposal.loss() == 4000 and proposal.uncovered == 0
}

test "an excluded borrower keeps all of its loans" {
  expect propose(book, Set.of(["Alder"]), 300).quantities == [0, 300, 0]
}

test "a sale that's too large takes all that it may, and states the rest" {
  proposal = propose(book, Set.of(["Birch"]), 351)
  expect proposal.quantities == [250, 0, 100] and proposal.uncovered == 1
  expect propose(book, Set.of(["Birch"]), 350).uncovered == 0
  expect propose(book, Set.of(["Alder", "Birch"]), 70).uncovered == 70
  expect propose([], Set(), 70).uncovered == 70
}

test "no shortfall, no recalls" { expect propose(book, Set(), 0).recalls().is_empty() }
