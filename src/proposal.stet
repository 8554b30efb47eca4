// Decides what to recall for a sale.
import ./loans { Loan, Shares }
import ./plans { is_all_needed, is_valid_plan, is_valid_recall, pay_alike, rebate_lost }
import ./search/cheapest

pub data Recall { loan: Loan, quantity: Shares }

// `quantities` has the recall of each loan in the book, or 0. Only `propose` can make one.
pub type Proposal {
  pub readonly book: List<Loan>,
  pub readonly quantities: List<Int>,
  pub readonly uncovered: Shares,
}
  // No loan is recalled for more than is open, or for part of a lot unless that's all that's left.
  claim is_valid_plan(@book, @quantities)

// The plan is valid, and leaves every excluded borrower alone.
pub spec fn is_permitted(book: [Loan], excluded: Set<Text>, plan: [Int]) -> Bool {
  is_valid_plan(book, plan) and every at in 0..book.size {
    if excluded.has(book[at].borrower) { plan[at] == 0 }
  }
}

pub spec fn available_shares(book: [Loan], excluded: Set<Text>) -> Int {
  book.sum(loan => if excluded.has(loan.borrower) { 0 } else { loan.open })
}

// `excluded` names the borrowers who mustn't be disturbed, as the book spells them.
pub fn propose(book: [Loan], excluded: Set<Text>, shortfall: Shares) -> Proposal {
  claim result.book == book and is_permitted(book, excluded, result.quantities)

  // The shortfall is covered whenever it can be, and otherwise the uncovered amount is exact.
  claim result.uncovered == max(shortfall - available_shares(book, excluded), 0)
  claim result.uncovered == max(shortfall - result.quantities.sum(), 0)

  // No other way to cover it loses less rebate.
  claim every plan: List<Int> {
    if is_permitted(book, excluded, plan) and plan.sum() >= shortfall {
      result.uncovered == 0 and rebate_lost(book, result.quantities) <= rebate_lost(book, plan)
    }
  }

  // Nobody is asked for shares that the sale could do without.
  claim is_all_needed(book, result.quantities, shortfall)

  // With the other recalls as they are, the loans at 0% couldn't complete the cover with fewer.
  claim every plan: List<Int> {
    if is_permitted(book, excluded, plan)
        and plan.sum() >= shortfall
        and pay_alike(book, plan, result.quantities) {
      result.quantities.sum() <= plan.sum()
    }
  }

  usable =
    book.map(loan => if excluded.has(loan.borrower) { Loan { ..loan, open: 0 } } else { loan })
  available = usable.sum(loan => loan.open)
  if available < shortfall {
    quantities: List<Int> = usable.map(loan => Int(loan.open))
    return Proposal { book, quantities, uncovered: shortfall - available }
  }

  quantities = if shortfall == 0 {
    List.filled(book.size, 0)
  } else {
    cheapest.cover(usable, shortfall)
  }

  Proposal { book, quantities, uncovered: 0 }
}

// The positions in the book of the loans that are recalled, each once and in order.
pub spec fn Proposal.positions(self) -> [Int] {
  claim every at in result { 0 <= at < @book.size and @quantities[at] > 0 }

  range_list(0, @book.size).filter(at => @quantities[at] > 0)
}

// The loans that are recalled, in the book's order.
pub fn Proposal.recalls(self) -> List<Recall> {
  // Each recalled loan is listed once, with its own quantity, and no other loan is.
  claim result.size == @positions().size and every row, at in @positions() {
    result[row].loan == @book[at] and result[row].quantity == @quantities[at]
  }

  claim every recall in result {
    recall.quantity > 0 and is_valid_recall(recall.loan, recall.quantity)
  }

  claim result.sum(recall => recall.quantity) == @quantities.sum()

  var recalls = List<Recall>()
  for at, loan in @book {
    if @quantities[at] > 0 { recalls.push(Recall { loan, quantity: @quantities[at] }) }
  }

  recalls
}

pub fn Proposal.total(self) -> Int { @quantities.sum() }

pub fn Proposal.loss(self) -> Int { plans.loss(@book, @quantities) }
