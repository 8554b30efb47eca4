const loan = Loan { id: "L1", borrower: "Alder", open: 250, rate: 10_000, lot: 100 }

test "a recall is whole lots or the entire loan" (quantity: Int) {
  expect loan.allows(quantity) == [0, 100, 200, 250].has(quantity)
}

test "rounding up never passes the open quantity" {
  expect [0, 1, 100, 101, 201, 900].map(wanted => loan.round_up(Shares(wanted)))
    == [0, 100, 100, 200, 250, 250]
}

test "rounding down only takes odd shares with the entire loan" {
  expect [0, 99, 100, 249, 250, 900].map(wanted => loan.round_down(Shares(wanted)))
    == [0, 0, 100, 200, 250, 250]
}
