// Finds the recalls that cover a number of shares and lose the least rebate.
//
// This is the way in to the search. routes.stet finds a cover with the least loss, and says which
// book is searched in which way. free_loans.stet then spares the loans at 0%.
import ../loans { Loan, Shares }
import ../plans { Answer, is_all_needed, is_cover, is_valid_plan, loss, pay_alike, rebate_lost }
import ./free_loans
import ./routes

// Returns the quantity to recall from each loan.
pub fn cover(loans: [Loan], need: Shares) -> List<Int> {
  require 0 < need <= loans.sum(loan => loan.open)
  claim is_valid_plan(loans, result) and result.sum() >= need
  claim is_all_needed(loans, result, need)
  claim every plan: List<Int> {
    if is_valid_plan(loans, plan) and plan.sum() >= need {
      rebate_lost(loans, result) <= rebate_lost(loans, plan)
    }
  }

  claim every plan: List<Int> {
    if is_valid_plan(loans, plan) and plan.sum() >= need and pay_alike(loans, plan, result) {
      result.sum() <= plan.sum()
    }
  }

  Answer { quantities: found, least_loss } = routes.solve(loans, need)
  if not is_cover(loans, found, need) or loss(loans, found) != least_loss {
    // This proves that the check always passes. It's cheap, so it's kept as well.
    prove false
    panic("the search's recalls are a cover with the least loss")
  }

  var quantities = found
  free_loans.spare(loans, edit quantities, need)
  quantities
}
