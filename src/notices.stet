// Recall notices. A book's notices are kept in one CSV file, which is also the record of what has
// already been recalled from it.
import csv
import ./book { BadFile, borrower_key, parse_shares }
import ./loans { Loan, Shares, has_unique_ids }
import ./proposal { Proposal }

pub data Notice { written_at: Text, loan: Text, borrower: Text, quantity: Shares }

const columns: List<Text> = ["written_at", "loan", "borrower", "quantity"]

// There's one notice for each recalled loan, with that loan's own borrower and quantity.
pub spec fn are_for(notices: [Notice], proposal: Proposal) -> Bool {
  notices.size == proposal.positions().size and every row, at in proposal.positions() {
    notices[row].loan == proposal.book[at].id
      and notices[row].borrower == proposal.book[at].borrower
      and notices[row].quantity == proposal.quantities[at]
  }
}

pub fn for_proposal(proposal: Proposal, written_at: Str) -> List<Notice> {
  claim are_for(result, proposal)
  claim if has_unique_ids(proposal.book) { fit(result, proposal.book) }

  proposal.recalls().map(recall => Notice {
    written_at,
    loan: recall.loan.id,
    borrower: recall.loan.borrower,
    quantity: recall.quantity,
  })
}

// People open this file in a spreadsheet, so a name that looks like a formula is escaped.
pub fn encode(notices: [Notice]) -> Text {
  var writer = csv.Writer.for_people(',', line_ending: :lf)
  writer.write_row(columns)
  for notice in notices {
    writer.write_row([notice.written_at, notice.loan, notice.borrower, "{notice.quantity}"])
  }

  writer.take_text()
}

pub fn parse(text: Str) -> List<Notice> {
  var notices = List<Notice>()
  _ = book.each_row(text, columns, [], cells => {
    [written_at, loan, borrower, quantity] = cells else panic("there's a cell for each column")
    notices.push(Notice {
      written_at: csv.unescape_formula(written_at),
      loan: csv.unescape_formula(loan),
      borrower: csv.unescape_formula(borrower),
      quantity: parse_shares(quantity)
        else fail BadFile { message: "quantity must be a number of shares" },
    })
  })

  notices
}

fn mismatch(problem: Str) -> BadFile {
  BadFile { message: "{problem}. If the book already reflects these notices, move them away" }
}

// The shares that the notices recall from one loan, all together.
pub spec fn recalled(notices: [Notice], id: Str) -> Int {
  notices.sum(notice => if notice.loan == id { notice.quantity } else { 0 })
}

spec fn Notice.is_about(self, loan: Loan) -> Bool {
  @loan == loan.id and borrower_key(@borrower) == borrower_key(loan.borrower)
}

// Each notice is about one of the loans, and together they recall no more of a loan than is open.
pub spec fn fit(notices: [Notice], loans: [Loan]) -> Bool {
  every notice in notices {
    any loan in loans { notice.is_about(loan) }
  } and every loan in loans { recalled(notices, loan.id) <= loan.open }
}

// `left` has the same loans, each less what the notices recall from it.
pub spec fn is_net(left: [Loan], loans: [Loan], notices: [Notice]) -> Bool {
  left.size == loans.size and every at in 0..loans.size {
    left[at] == Loan { ..loans[at], open: left[at].open }
      and left[at].open == loans[at].open - recalled(notices, loans[at].id)
  }
}

// Takes the shares that are already recalled off each loan's open quantity.
pub fn deduct(loans: [Loan], notices: [Notice]) -> List<Loan> {
  proved require has_unique_ids(loans)
  claim succeeds == fit(notices, loans)
  claim if succeeds { is_net(result, loans, notices) }

  var positions = Map<Text, Size>(), left = copy loans
  for at, loan in loans {
    invariant every i in 0..at { positions.get(loans[i].id) == i }
    invariant every id, i in positions { i < at and loans[i].id == id }

    positions[loan.id] = at
  }

  for done, notice in notices {
    invariant is_net(left, loans, notices[..done])
    invariant every earlier in notices[..done] {
      any loan in loans { earlier.is_about(loan) }
    }

    at = positions.get(notice.loan) else fail mismatch("loan {notice.loan} isn't in the book")
    if borrower_key(notice.borrower) != borrower_key(loans[at].borrower) {
      fail mismatch("loan {notice.loan} has another borrower in the book")
    }

    left[at].open = Shares.of(left[at].open - notice.quantity)
      else fail mismatch("loan {notice.loan} is recalled for more than its open quantity")
  }

  left
}
