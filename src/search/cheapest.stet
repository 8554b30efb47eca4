// Finds the recalls that cover a number of shares and lose the least rebate.
import ../loans { Loan, Shares }
import ../plans {
  Answer, is_all_needed, is_cover, is_needed, is_valid_plan, is_valid_recall, loss, pay_alike,
  rebate_lost, same_loss,
}
import ./routes

part proofs/cheapest

// Hands back the shares that the need can do without. A loan that earns no rebate is free to
// recall, but its borrower still shouldn't be disturbed for nothing.
fn trim(loans: [Loan], edit quantities: List<Int>, need: Shares) {
  proved require is_valid_plan(loans, quantities) and quantities.sum() >= need
  claim is_valid_plan(loans, quantities) and quantities.sum() >= need
  claim is_all_needed(loans, quantities, need)
  claim rebate_lost(loans, quantities) <= rebate_lost(loans, old quantities)

  var surplus = quantities.sum() - need
  for at, loan in loans {
    invariant is_valid_plan(loans, quantities)
      and surplus == quantities.sum() - need
      and surplus >= 0
    invariant every i in 0..loans.size { quantities[i] <= (old quantities)[i] }
    invariant every i in 0..at { is_needed(loans[i], quantities[i], surplus) }

    kept = loan.round_up(Shares(max(quantities[at] - surplus, 0)))
    surplus -= quantities[at] - kept
    quantities[at] = kept
  }
}

// Fewer shares may do if they come from other loans at 0%. Those all lose the same, so they're
// searched again as a book of their own, in which each share loses 1.
fn spare_free_loans(loans: [Loan], edit quantities: List<Int>, need: Shares) {
  proved require is_valid_plan(loans, quantities) and quantities.sum() >= need
  claim is_valid_plan(loans, quantities) and need <= quantities.sum() <= (old quantities).sum()
  claim pay_alike(loans, quantities, old quantities)
  claim every plan: List<Int> {
    if is_valid_plan(loans, plan)
        and plan.sum() >= need
        and pay_alike(loans, plan, old quantities) {
      quantities.sum() <= plan.sum()
    }
  }

  if quantities.sum() == need { return }
  paid = List.filled_by(loans.size, at => if loans[at].rate > 0 { quantities[at] } else { 0 })
  free =
    loans.map(loan => Loan { ..loan, open: if loan.rate > 0 { 0 } else { loan.open }, rate: 1 })
  fewest = routes.solve(free, Shares(max(need - paid.sum(), 0)))
  prove every plan: List<Int> {
    if is_valid_plan(loans, plan) and plan.sum() >= need and pay_alike(loans, plan, quantities) {
      paid.sum() + fewest.least_loss <= plan.sum()
    }
  } by {
    spec unpaid = range_list(0, loans.size).map(at => plan[at] - paid[at])
    prove is_valid_plan(free, unpaid)
    free_shares_add_up(free, paid, unpaid, plan, loans.size)
  }

  spared = List.filled_by(loans.size, at => paid[at] + fewest.quantities[at])
  proof free_shares_add_up(free, paid, fewest.quantities, spared, loans.size)
  if spared.sum() < quantities.sum() { quantities = spared }
}

// Returns the quantity to recall from each loan.
pub fn cover(loans: [Loan], need: Shares) -> List<Int> {
  require 0 < need <= loans.sum(loan => loan.open)
  claim is_valid_plan(loans, result) and result.sum() >= need
  claim is_all_needed(loans, result, need)
  claim every plan: List<Int> {
    if is_valid_plan(loans, plan) and plan.sum() >= need {
      rebate_lost(loans, result) <= rebate_lost(loans, plan)
    }
  }

  claim every plan: List<Int> {
    if is_valid_plan(loans, plan) and plan.sum() >= need and pay_alike(loans, plan, result) {
      result.sum() <= plan.sum()
    }
  }

  Answer { quantities: found, least_loss } = routes.solve(loans, need)
  if not is_cover(loans, found, need) or loss(loans, found) != least_loss {
    // This proves that the check always passes. It's cheap, so it's kept as well.
    prove false
    panic("the search's recalls are a cover with the least loss")
  }

  var quantities = found
  trim(loans, edit quantities, need)
  spec trimmed = quantities
  spare_free_loans(loans, edit quantities, need)
  proof same_loss(loans, quantities, trimmed)
  prove is_all_needed(loans, quantities, need) by { stays_needed(loans, trimmed, quantities, need) }
  quantities
}
