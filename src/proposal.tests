import tasks

const book: List<Loan> = [
  Loan { id: "L1", borrower: "Alder", open: 250, rate: 10, lot: 100 },
  Loan { id: "L2", borrower: "Birch", open: 500, rate: 20, lot: 100 },
  Loan { id: "L3", borrower: "Alder", open: 100, rate: 30, lot: 100 },
]

test "lists only the loans that are recalled" {
  proposal = propose(book, Set(), 300)
  expect proposal.recalls()
    == [Recall { loan: book[0], quantity: 200 }, Recall { loan: book[1], quantity: 100 }]
  expect proposal.total() == 300 and proposal.loss() == 4000 and proposal.uncovered == 0
}

test "an excluded borrower keeps all of its loans" {
  expect propose(book, Set.of(["Alder"]), 300).quantities == [0, 300, 0]
}

test "a sale that's too large takes all that it may, and states the rest" {
  proposal = propose(book, Set.of(["Birch"]), 351)
  expect proposal.quantities == [250, 0, 100] and proposal.uncovered == 1
  expect propose(book, Set.of(["Birch"]), 350).uncovered == 0
  expect propose(book, Set.of(["Alder", "Birch"]), 70).uncovered == 70
  expect propose([], Set(), 70).uncovered == 70
}

test "no shortfall, no recalls" { expect propose(book, Set(), 0).recalls().is_empty() }

test "two hundred loans that are excluded, or have nothing open, add no memory to a sale" {
  (open, excluded) = each((1000, "Birch"), (0, "Nobody"))
  alder = List.filled_by(20, at => {
    size = 1_000_000 + Int(at + 1).pow(5) * 7919 % 3_999_971
    Loan { id: "A{at + 1}", borrower: "Alder", open: Shares(size), rate: 2500, lot: 5_000_000 }
  })

  birch = List.filled_by(200, at => {
    Loan { id: "B{at + 1}", borrower: "Birch", open: Shares(open), rate: 2500, lot: 1 }
  })

  // Alder's loans alone take nearly this much.
  proposal = tasks.isolated(limits: tasks.Limits { memory: 160 << 20 }, () => {
    propose(alder + birch, Set.of([excluded]), 10_000_000)
  })

  expect proposal.recalls().map(recall => recall.loan.id) == ["A1", "A4", "A13", "A14", "A15"]
  expect proposal.total() == 10_000_939
}
