// The rules that a plan of recalls has to meet, whichever way it was found.
import ./loans { Loan, Shares }

part proofs/plans

// The spec's rule for one recall: within the open quantity, and whole lots or all that's left.
pub spec fn is_valid_recall(loan: Loan, quantity: Int) -> Bool {
  0 <= quantity <= loan.open and (quantity % loan.lot == 0 or quantity == loan.open)
}

// A plan has a quantity for each loan.
pub spec fn is_valid_plan(loans: [Loan], plan: [Int]) -> Bool {
  plan.size == loans.size and every at in 0..loans.size { is_valid_recall(loans[at], plan[at]) }
}

pub spec fn covers(plan: [Int], loans: [Loan], need: Int) -> Bool {
  is_valid_plan(loans, plan) and plan.sum() >= need
}

pub spec fn rebate_lost(loans: [Loan], plan: [Int]) -> Int {
  range_list(0, loans.size).sum(at => loans[at].rate * (plan.get(at) else 0))
}

// No recall could be dropped, or cut to a smaller valid one, and still leave the need covered.
pub spec fn is_all_needed(loans: [Loan], plan: [Int], need: Int) -> Bool {
  plan.size == loans.size
    and every at in 0..loans.size { is_needed(loans[at], plan[at], plan.sum() - need) }
}

pub spec fn is_needed(loan: Loan, quantity: Int, surplus: Int) -> Bool {
  every less in 0..quantity {
    if is_valid_recall(loan, less) { quantity - less > surplus }
  }
}

// The plans differ only in their recalls of loans at 0%.
pub spec fn pay_alike(loans: [Loan], plan: [Int], other: [Int]) -> Bool {
  every at, loan in loans { loan.rate == 0 or plan.get(at) == other.get(at) }
}

// A plan that a search found, and a loss that no cover can beat.
pub data Answer { quantities: List<Int>, least_loss: Int }

// What every search claims of its answer.
pub spec fn Answer.is_best(self, loans: [Loan], need: Int) -> Bool {
  covers(@quantities, loans, need)
    and rebate_lost(loans, @quantities) == @least_loss
    and every plan: List<Int> {
      if covers(plan, loans, need) { @least_loss <= rebate_lost(loans, plan) }
    }
}

// The rebate that the recalls lose, in shares times millionths.
pub fn loss(loans: [Loan], quantities: [Int]) -> Int {
  claim result == rebate_lost(loans, quantities)

  var total = 0
  for at, loan in loans { total += loan.rate * quantities[at] }

  total
}

pub fn is_cover(loans: [Loan], quantities: [Int], need: Shares) -> Bool {
  claim result == (is_valid_plan(loans, quantities) and quantities.sum() >= need)

  quantities.size == loans.size
    and every at, loan in loans { loan.allows(quantities[at]) }
    and quantities.sum() >= need
}
