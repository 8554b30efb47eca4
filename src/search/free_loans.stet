// Spares the loans at 0%. They're free to recall, so the search may take more of them than the need
// calls for, but their borrowers still shouldn't be disturbed for nothing.
import ../loans { Loan, Shares }
import ../plans {
  covers, is_all_needed, is_needed, is_valid_plan, is_valid_recall, pay_alike, rebate_lost,
}
import ./routes

part proofs/free_loans

// This takes two passes. `trim` only shrinks recalls, so it can't swap a large lot for another
// loan's small ones, as `search_again` can. That alone would find the fewest shares, but trimming
// first is cheap, and an exact cover then needs no second search. It also settles ties, since the
// trimmed recalls stand unless the search finds fewer shares.
pub fn spare(loans: [Loan], edit quantities: List<Int>, need: Shares) {
  proved require covers(quantities, loans, need)
  claim covers(quantities, loans, need) and is_all_needed(loans, quantities, need)
  claim rebate_lost(loans, quantities) <= rebate_lost(loans, old quantities)
  claim every plan: List<Int> {
    if covers(plan, loans, need) and pay_alike(loans, plan, quantities) {
      quantities.sum() <= plan.sum()
    }
  }

  trim(loans, edit quantities, need)
  spec trimmed = quantities
  search_again(loans, edit quantities, need)
  prove is_all_needed(loans, quantities, need) by { stays_needed(loans, trimmed, quantities, need) }
}

// Hands back what each recall in turn can do without.
fn trim(loans: [Loan], edit quantities: List<Int>, need: Shares) {
  proved require is_valid_plan(loans, quantities) and quantities.sum() >= need
  claim is_valid_plan(loans, quantities) and quantities.sum() >= need
  claim is_all_needed(loans, quantities, need)
  claim rebate_lost(loans, quantities) <= rebate_lost(loans, old quantities)

  var surplus = quantities.sum() - need
  for at, loan in loans {
    invariant is_valid_plan(loans, quantities)
      and surplus == quantities.sum() - need
      and surplus >= 0
    invariant every i in 0..loans.size { quantities[i] <= (old quantities)[i] }
    invariant every i in 0..at { is_needed(loans[i], quantities[i], surplus) }

    kept = loan.round_up(Shares(max(quantities[at] - surplus, 0)))
    surplus -= quantities[at] - kept
    quantities[at] = kept
  }
}

// The loans at 0% all lose the same, so they're searched again as a book of their own, in which
// each share loses 1. The recalls only change if that finds fewer shares.
fn search_again(loans: [Loan], edit quantities: List<Int>, need: Shares) {
  proved require is_valid_plan(loans, quantities) and quantities.sum() >= need
  claim is_valid_plan(loans, quantities) and need <= quantities.sum() <= (old quantities).sum()
  claim pay_alike(loans, quantities, old quantities)
  claim every plan: List<Int> {
    if is_valid_plan(loans, plan)
        and plan.sum() >= need
        and pay_alike(loans, plan, old quantities) {
      quantities.sum() <= plan.sum()
    }
  }

  if quantities.sum() == need { return }
  paid = List.filled_by(loans.size, at => if loans[at].rate > 0 { quantities[at] } else { 0 })
  free =
    loans.map(loan => Loan { ..loan, open: if loan.rate > 0 { 0 } else { loan.open }, rate: 1 })
  fewest = routes.solve(free, Shares(max(need - paid.sum(), 0)))
  prove every plan: List<Int> {
    if is_valid_plan(loans, plan) and plan.sum() >= need and pay_alike(loans, plan, quantities) {
      paid.sum() + fewest.least_loss <= plan.sum()
    }
  } by {
    spec unpaid = range_list(0, loans.size).map(at => plan[at] - paid[at])
    prove is_valid_plan(free, unpaid)
    free_shares_add_up(free, paid, unpaid, plan, loans.size)
  }

  spared = List.filled_by(loans.size, at => paid[at] + fewest.quantities[at])
  proof free_shares_add_up(free, paid, fewest.quantities, spared, loans.size)
  if spared.sum() < quantities.sum() { quantities = spared }
}
