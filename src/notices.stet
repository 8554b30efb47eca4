// A recall notice, and its settlements: the returns and cancellations of the shares that it
// recalls.
import time { Date }
import ./loans { Loan, Shares, has_unique_ids }
import ./proposal { Proposal }
import ./spelling { borrower_key }

pub data Return { shares: Shares, day: Date }

pub type Notice {
  pub readonly written_at: Text,
  pub readonly loan: Text,
  pub readonly borrower: Text,
  pub readonly quantity: Shares,
  pub readonly due: Shares,
  pub readonly returns: List<Return> = [],
  pub readonly cancelled: Shares = 0,
}
  // Every recalled share is exactly one of due, returned or cancelled.
  claim @quantity == @due + @returns.sum(part => part.shares) + @cancelled

pub fn Notice.new(written_at: Str, loan: Str, borrower: Str, quantity: Shares) -> Notice {
  Notice { written_at, loan, borrower, quantity, due: quantity }
}

pub fn Notice.returned(self) -> Shares { @returns.sum(part => part.shares) }

// None if `written_at` doesn't start with a day, as after an edit in a spreadsheet.
pub fn Notice.written_on(self) -> Date? { Date.parse(@written_at.first_bytes("YYYY-MM-DD".size)) }

// The shares to take off a book of that day: those that are due, or were returned after it.
pub spec fn Notice.taken_off(self, as_of: Date?) -> Int {
  @due + @returns.sum(part => {
    if (as_of is some(drawn) and part.day > drawn) or as_of is none { part.shares } else { 0 }
  })
}

// The code's way to work that out. It starts from the other end, and the claim compares the two.
pub fn Notice.count_taken_off(self, as_of: Date?) -> Shares {
  claim result == @taken_off(as_of)

  reflected =
    @returns.sum(part => if as_of is some(drawn) and part.day <= drawn { part.shares } else { 0 })
  @quantity - @cancelled - reflected
}

// The shares that the notices take off one loan, all together.
pub spec fn taken_off(notices: [Notice], id: Str, as_of: Date?) -> Int {
  notices.sum(notice => if notice.loan == id { notice.taken_off(as_of) } else { 0 })
}

pub type Outcome = returned(day: Date) | cancelled

// What became of some of a notice's due shares.
pub data Settlement { shares: Shares, outcome: Outcome }

pub spec fn Notice.allows(self, settlement: Settlement) -> Bool {
  0 < settlement.shares <= @due
    and if settlement.outcome is :returned(day) and @written_on() is some(written) {
      written <= day
    }
}

// Why the settlement can't be recorded, in words that follow the notice's name.
pub fn Notice.objection(self, settlement: Settlement) -> Text? {
  claim (result is none) == @allows(settlement)

  if @due == 0 { return "has no shares due" }
  if settlement.shares == 0 {
    fate = if settlement.outcome is :cancelled { "cancelled" } else { "returned" }
    return "can't have 0 shares {fate}"
  }

  if settlement.shares > @due { return "has only {@due.with_noun("share")} due" }
  if settlement.outcome is :returned(day) and @written_on() is some(written) and day < written {
    return "wasn't written until {written}"
  }

  none
}

spec fn Notice.is_same_recall(self, other: Notice) -> Bool {
  @written_at == other.written_at
    and @loan == other.loan
    and @borrower == other.borrower
    and @quantity == other.quantity
}

// It's the same notice, but the settlement's shares are returned or cancelled instead of due.
pub spec fn Notice.follows(self, before: Notice, settlement: Settlement) -> Bool {
  @is_same_recall(before) and @due == before.due - settlement.shares and match settlement.outcome {
    :returned(day) => @returns == before.returns + [Return { shares: settlement.shares, day }]
      and @cancelled == before.cancelled
    :cancelled => @returns == before.returns and @cancelled == before.cancelled + settlement.shares
  }
}

pub fn Notice.settle(edit self, settlement: Settlement) {
  proved require @allows(settlement)
  claim @follows(old self, settlement)

  // Whatever the book, this frees the shares just if they're cancelled or were back by its day.
  claim every as_of: Date? {
    (old self).taken_off(as_of) - @taken_off(as_of) == match settlement.outcome {
      :returned(day) if as_of is some(drawn) and day <= drawn => settlement.shares
      :returned(_) => 0
      :cancelled => settlement.shares
    }
  }

  @due -= settlement.shares
  match settlement.outcome {
    :returned(day) => @returns.push(Return { shares: settlement.shares, day })
    :cancelled => @cancelled += settlement.shares
  }
}

// No notice is erased or renumbered, and nor is anything that was recorded of it.
pub spec fn preserves(later: [Notice], earlier: [Notice]) -> Bool {
  earlier.size <= later.size and every at, notice in earlier {
    later[at].is_same_recall(notice)
      and notice.returns.is_prefix_of(later[at].returns)
      and notice.cancelled <= later[at].cancelled
  }
}

pub spec fn Notice.is_about(self, loan: Loan) -> Bool {
  @loan == loan.id and borrower_key(@borrower) == borrower_key(loan.borrower)
}

// Each notice is about one of the loans, and together they recall no more of a loan than is open.
pub spec fn are_open(notices: [Notice], loans: [Loan]) -> Bool {
  every notice in notices {
    any loan in loans { notice.is_about(loan) }
  } and every loan in loans { taken_off(notices, loan.id, none) <= loan.open }
}

// There's one notice for each recalled loan, with that loan's own borrower and quantity.
pub spec fn are_for(notices: [Notice], proposal: Proposal) -> Bool {
  notices.size == proposal.positions().size and every row, at in proposal.positions() {
    notices[row].loan == proposal.book[at].id
      and notices[row].borrower == proposal.book[at].borrower
      and notices[row].quantity == proposal.quantities[at]
      and notices[row].due == proposal.quantities[at]
  }
}

pub fn for_proposal(proposal: Proposal, written_at: Str) -> List<Notice> {
  claim are_for(result, proposal)
  claim if has_unique_ids(proposal.book) { are_open(result, proposal.book) }

  proposal.recalls().map(recall => {
    Notice.new(written_at, recall.loan.id, recall.loan.borrower, recall.quantity)
  })
}
