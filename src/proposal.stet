// Decides what to recall for a sale.
import ./cheapest
import ./loans { Loan, Shares }

pub data Recall { loan: Loan, quantity: Shares }

// `quantities` has the recall of each loan in the book, or 0. Only `propose` can make one.
pub type Proposal {
  pub readonly book: List<Loan>,
  pub readonly quantities: List<Int>,
  pub readonly uncovered: Shares,
}

// `excluded` names the borrowers who mustn't be disturbed, as the book spells them.
pub fn propose(book: [Loan], excluded: Set<Text>, shortfall: Shares) -> Proposal {
  usable =
    book.map(loan => if excluded.has(loan.borrower) { Loan { ..loan, open: 0 } } else { loan })
  available = usable.sum(loan => loan.open)
  if available < shortfall {
    quantities: List<Int> = usable.map(loan => Int(loan.open))
    return Proposal { book, quantities, uncovered: shortfall - available }
  }

  quantities = if shortfall == 0 {
    List.filled(book.size, 0)
  } else {
    cheapest.cover(usable, shortfall)
  }

  Proposal { book, quantities, uncovered: 0 }
}

// The loans that are recalled, in the book's order.
pub fn Proposal.recalls(self) -> List<Recall> {
  var recalls = List<Recall>()
  for at, loan in @book {
    if @quantities[at] > 0 { recalls.push(Recall { loan, quantity: @quantities[at] }) }
  }

  recalls
}

pub fn Proposal.total(self) -> Int { @quantities.sum() }

pub fn Proposal.loss(self) -> Int { cheapest.loss(@book, @quantities) }
