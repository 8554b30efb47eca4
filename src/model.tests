// A plain model of a sale, for the other tests. It's written from the spec's words, and calls none
// of the console's code.
import ./loans { Loan }

pub fn valid_recalls(loan: Loan) -> List<Int> {
  var valid: List<Int> = [loan.open]
  for quantity in 0..loan.open by loan.lot { valid.push(quantity) }
  valid
}

// For each need from 0 to all of the book, the least loss of any valid recalls that cover it.
pub fn least_losses(book: [Loan]) -> List<Int> {
  var least: List<Int> = [0]
  for loan in book {
    var next = List.filled(least.size + loan.open, Int.max_value())
    for quantity in valid_recalls(loan) {
      for need in 0..least.size + quantity {
        next[need] = min(next[need], least[max(need - quantity, 0)] + quantity * loan.rate)
      }
    }

    least = next
  }

  least
}

// The total and the loss of every valid set of recalls, for a book with few of them.
pub fn all_plans(book: [Loan]) -> List<(Int, Int)> {
  var plans: List<(Int, Int)> = [(0, 0)]
  for loan in book {
    plans = plans.flat_map(((total, lost)) => {
      valid_recalls(loan).map(quantity => (total + quantity, lost + quantity * loan.rate))
    })
  }

  plans
}

// The least loss for a book with too many single shares to try one by one. Whatever is recalled in
// lots, the cheapest single shares are the best way to make up the rest.
pub fn least_loss_with_singles(book: [Loan], need: Int) -> Int {
  singles = book.filter(loan => loan.lot == 1).sorted_by(loan => loan.rate)
  var least = Int.max_value()
  for (total, lost_in_lots) in all_plans(book.filter(loan => loan.lot > 1)) {
    var left = max(need - total, 0), lost = lost_in_lots
    for loan in singles {
      lost += min(left, loan.open) * loan.rate
      left -= min(left, loan.open)
    }

    if left == 0 { least = min(least, lost) }
  }

  least
}

// The least loss for a loan of large lots, one of too many lots to try, and one of single shares.
// Beside each recall of the first, the loss only changes its slope in the second's recall where the
// single shares run out or stop being needed. So the best is next to one of those, or is the most.
pub fn least_loss_of_three(large: Loan, small: Loan, singles: Loan, need: Int) -> Int {
  var least = Int.max_value()
  for first in valid_recalls(large) {
    for turn in [need - first - singles.open, need - first, small.open] {
      for lots in [0, 1] {
        second = min((turn.clamp(0, small.open) / small.lot + lots) * small.lot, small.open)
        third = max(need - first - second, 0)
        if third > singles.open { continue }
        least = min(least, first * large.rate + second * small.rate + third * singles.rate)
      }
    }
  }

  least
}

// Expects the loans at 0% to supply the fewest shares that complete the other recalls' cover.
pub fn check_free_shares(book: [Loan], need: Int, quantities: [Int]) {
  var wanted = need, supplied = 0, singles = 0, totals = Set.of([0])
  for at, loan in book {
    if loan.rate > 0 {
      wanted -= quantities[at]
      continue
    }

    supplied += quantities[at]
    if loan.lot == 1 {
      singles += loan.open
    } else {
      totals =
        Set.of(totals.keys().flat_map(total => valid_recalls(loan).map(more => total + more)))
    }
  }

  enough = totals.keys().filter(total => total + singles >= wanted)
  expect enough.map(total => max(total, wanted)).min() == supplied
}

// Expects valid recalls that cover the need, lose `least_loss` and have no shares to hand back.
pub fn check_cover(book: [Loan], need: Int, quantities: [Int], least_loss: Int) {
  total = quantities.sum()
  expect quantities.size == book.size and total >= need

  var lost = 0
  for at, loan in book {
    quantity = quantities[at]
    expect valid_recalls(loan).has(quantity)
    expect valid_recalls(loan).all(less => less >= quantity or total - quantity + less < need)
    lost += quantity * loan.rate
  }

  expect lost == least_loss
  check_free_shares(book, need, quantities)
}
