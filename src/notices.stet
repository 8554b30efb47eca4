// A recall notice, and its settlements: the returns and cancellations of the shares that it
// recalls.
import time { Date }
import ./book { Book }
import ./loans { Loan, Shares, has_unique_ids }
import ./matching { Named, may_name }
import ./proposal { Proposal }
import ./rows { BadFile }
import ./spelling { borrower_key, lookalike_key }

part proofs/notices

pub data Return { shares: Shares, day: Date }

pub type Notice {
  pub readonly written_at: Text,
  pub readonly loan: Text,
  pub readonly borrower: Text,
  pub readonly quantity: Shares,
  pub readonly due: Shares,
  pub readonly returns: List<Return> = [],
  pub readonly cancelled: Shares = 0,
}
  // Every recalled share is exactly one of due, returned or cancelled.
  claim @quantity == @due + @returns.sum(part => part.shares) + @cancelled

pub fn Notice.new(written_at: Str, loan: Str, borrower: Str, quantity: Shares) -> Notice {
  Notice { written_at, loan, borrower, quantity, due: quantity }
}

pub fn Notice.returned(self) -> Shares { @returns.sum(part => part.shares) }

// None if `written_at` doesn't start with a day, as after an edit in a spreadsheet.
pub fn Notice.written_on(self) -> Date? { Date.parse(@written_at.first_bytes("YYYY-MM-DD".size)) }

pub type Outcome = returned(day: Date) | cancelled

// What became of some of a notice's due shares.
pub data Settlement { shares: Shares, outcome: Outcome }

pub spec fn Notice.allows(self, settlement: Settlement) -> Bool {
  0 < settlement.shares <= @due
    and if settlement.outcome is :returned(day) and @written_on() is some(written) {
      written <= day
    }
}

// Why the settlement can't be recorded, in words that follow the notice's name.
pub fn Notice.objection(self, settlement: Settlement) -> Text? {
  claim (result is none) == @allows(settlement)

  if @due == 0 { return "has no shares due" }
  if settlement.shares == 0 {
    fate = if settlement.outcome is :cancelled { "cancelled" } else { "returned" }
    return "can't have 0 shares {fate}"
  }

  if settlement.shares > @due { return "has only {@due.with_noun("share")} due" }
  if settlement.outcome is :returned(day) and @written_on() is some(written) and day < written {
    return "wasn't written until {written}"
  }

  none
}

spec fn Notice.is_same_recall(self, other: Notice) -> Bool {
  @written_at == other.written_at
    and @loan == other.loan
    and @borrower == other.borrower
    and @quantity == other.quantity
}

// It's the same notice, but the settlement's shares are returned or cancelled instead of due.
pub spec fn Notice.follows(self, before: Notice, settlement: Settlement) -> Bool {
  @is_same_recall(before) and @due == before.due - settlement.shares and match settlement.outcome {
    :returned(day) => @returns == before.returns + [Return { shares: settlement.shares, day }]
      and @cancelled == before.cancelled
    :cancelled => @returns == before.returns and @cancelled == before.cancelled + settlement.shares
  }
}

pub fn Notice.settle(edit self, settlement: Settlement) {
  proved require @allows(settlement)
  claim @follows(old self, settlement)

  // Whatever the book, this frees the shares just if they're cancelled or were back by its day.
  claim every as_of: Date? {
    (old self).taken_off(as_of) - @taken_off(as_of) == match settlement.outcome {
      :returned(day) if as_of is some(drawn) and day <= drawn => settlement.shares
      :returned(_) => 0
      :cancelled => settlement.shares
    }
  }

  @due -= settlement.shares
  match settlement.outcome {
    :returned(day) => @returns.push(Return { shares: settlement.shares, day })
    :cancelled => @cancelled += settlement.shares
  }
}

// No notice is erased or renumbered, and nor is anything that was recorded of it.
pub spec fn preserves(later: [Notice], earlier: [Notice]) -> Bool {
  earlier.size <= later.size and every at, notice in earlier {
    later[at].is_same_recall(notice)
      and notice.returns.is_prefix_of(later[at].returns)
      and notice.cancelled <= later[at].cancelled
  }
}

// There's one notice for each recalled loan, with that loan's own borrower and quantity.
pub spec fn are_for(notices: [Notice], proposal: Proposal) -> Bool {
  notices.size == proposal.positions().size and every row, at in proposal.positions() {
    notices[row].loan == proposal.book[at].id
      and notices[row].borrower == proposal.book[at].borrower
      and notices[row].quantity == proposal.quantities[at]
      and notices[row].due == proposal.quantities[at]
  }
}

pub fn for_proposal(proposal: Proposal, written_at: Str) -> List<Notice> {
  claim are_for(result, proposal)
  claim if has_unique_ids(proposal.book) { are_open(result, proposal.book) }

  proposal.recalls().map(recall => {
    Notice.new(written_at, recall.loan.id, recall.loan.borrower, recall.quantity)
  })
}

fn mismatch(problem: Str) -> BadFile {
  BadFile {
    message: "{problem}. If the book already reflects returned shares, give it an as_of column",
  }
}

// The shares to take off a book of that day: those that are due, or were returned after it.
pub spec fn Notice.taken_off(self, as_of: Date?) -> Int {
  @due + @returns.sum(part => {
    if (as_of is some(drawn) and part.day > drawn) or as_of is none { part.shares } else { 0 }
  })
}

// The code's way to work that out. It starts from the other end, and the claim compares the two.
pub fn Notice.count_taken_off(self, as_of: Date?) -> Shares {
  claim result == @taken_off(as_of)

  reflected =
    @returns.sum(part => if as_of is some(drawn) and part.day <= drawn { part.shares } else { 0 })
  @quantity - @cancelled - reflected
}

// The shares that the notices take off one loan, all together.
pub spec fn taken_off(notices: [Notice], id: Str, as_of: Date?) -> Int {
  notices.sum(notice => if notice.loan == id { notice.taken_off(as_of) } else { 0 })
}

spec fn Notice.is_about(self, loan: Loan) -> Bool {
  @loan == loan.id and borrower_key(@borrower) == borrower_key(loan.borrower)
}

// Each notice is about one of the loans, and together they recall no more of a loan than is open.
pub spec fn are_open(notices: [Notice], loans: [Loan]) -> Bool {
  every notice in notices {
    any loan in loans { notice.is_about(loan) }
  } and every loan in loans { taken_off(notices, loan.id, none) <= loan.open }
}

// The notices for this id have shares to take off, and the book lacks the loan, has another
// borrower for it or has too few shares.
pub spec fn is_misfit(notices: [Notice], loans: [Loan], as_of: Date?, id: Str) -> Bool {
  any notice in notices {
    notice.loan == id
      and notice.taken_off(as_of) > 0
      and not any loan in loans { notice.is_about(loan) }
  } or any loan in loans { loan.id == id and taken_off(notices, id, as_of) > loan.open }
}

pub spec fn fit(notices: [Notice], loans: [Loan], as_of: Date?) -> Bool {
  every id: Text { not is_misfit(notices, loans, as_of, id) }
}

// Each loan's notices fit, or else they didn't before either, and take no more off it than they
// did.
pub spec fn fit_no_worse(later: [Notice], earlier: [Notice], listed: Book) -> Bool {
  every id: Text {
    if is_misfit(later, listed.loans, listed.as_of, id) {
      is_misfit(earlier, listed.loans, listed.as_of, id)
        and taken_off(later, id, listed.as_of) <= taken_off(earlier, id, listed.as_of)
    }
  }
}

// A book's loans after its notices, and the ids of those whose notices don't fit.
pub data OpenBook { loans: List<Loan>, misfits: List<Text> = [] }

// It has the book's loans, each less what the notices take off it. A loan has nothing open if its
// notices don't fit, or if they may be among those that don't, under an id that looks the same.
pub spec fn is_open_book(open_book: OpenBook, listed: Book, notices: [Notice]) -> Bool {
  every id: Text {
    open_book.misfits.has(id) == is_misfit(notices, listed.loans, listed.as_of, id)
  }
    and open_book.loans.size == listed.loans.size
    and every at, loan in listed.loans {
      open_book.loans[at] == Loan { ..loan, open: open_book.loans[at].open }
        and open_book.loans[at].open
          == if any id in open_book.misfits { may_name(id, loan, listed.loans) } {
            0
          } else {
            loan.open - taken_off(notices, loan.id, listed.as_of)
          }
    }
}

fn in_order_of_first_notices(ids: Set<Text>, notices: [Notice]) -> List<Text> {
  claim every id: Text {
    result.has(id) == (ids.has(id) and any notice in notices { notice.loan == id })
  }

  Set.of(notices.map(notice => notice.loan)).keys().filter(id => ids.has(id))
}

// Leaves nothing open of the loans that notices with these ids may be for.
fn close(loans: [Loan], ids: [Text]) -> List<Loan> {
  claim result.size == loans.size and every at, loan in loans {
    result[at]
      == if any id in ids { may_name(id, loan, loans) } { Loan { ..loan, open: 0 } } else { loan }
  }

  named = Named.new(ids, loans)
  loans.map(loan => if named.has(loan) { Loan { ..loan, open: 0 } } else { loan })
}

// Takes the recalled shares that the book doesn't reflect off each loan's open quantity. The
// misfits are in the order of their first notices, and only a dated book may have any.
pub fn deduct(listed: Book, notices: [Notice]) -> OpenBook {
  proved require has_unique_ids(listed.loans)
  claim succeeds == (listed.is_dated or fit(notices, listed.loans, listed.as_of))
  claim if succeeds { is_open_book(result, listed, notices) }

  // If the book lacks the id of a notice that's due, nothing is open under one that looks the same.
  claim if succeeds {
    every notice in notices {
      if notice.due > 0 and every loan in listed.loans { loan.id != notice.loan } {
        every loan in result.loans {
          lookalike_key(loan.id) != lookalike_key(notice.loan) or loan.open == 0
        }
      }
    }
  }

  loans = listed.loans
  var positions = Map<Text, Size>(), left = copy loans, misfits = Set<Text>()
  for at, loan in loans {
    invariant every i in 0..at { positions.get(loans[i].id) == i }
    invariant every id, i in positions { i < at and loans[i].id == id }

    positions[loan.id] = at
  }

  for done, notice in notices {
    invariant listed.is_dated or misfits.is_empty()
    invariant every id: Text {
      misfits.has(id) == is_misfit(notices[..done], loans, listed.as_of, id)
    }

    invariant left.size == loans.size and every at, loan in loans {
      left[at] == Loan { ..loan, open: left[at].open }
        and (misfits.has(loan.id)
          or left[at].open == loan.open - taken_off(notices[..done], loan.id, listed.as_of))
    }

    shares = notice.count_taken_off(listed.as_of)
    if shares == 0 { continue }
    problem = match positions.get(notice.loan) {
      none => "isn't in the book"
      some(at) if borrower_key(notice.borrower) != borrower_key(loans[at].borrower) =>
        "has another borrower in the book"
      some(at) if shares > left[at].open => "is recalled for more than its open quantity"
      some(at) => {
        left[at].open -= shares
        continue
      }
    }

    prove is_misfit(notices[..done + 1], loans, listed.as_of, notice.loan)
    prove is_misfit(notices, loans, listed.as_of, notice.loan)
    if not listed.is_dated { fail mismatch("loan {notice.loan} {problem}") }
    misfits.add(notice.loan)
  }

  if misfits.is_empty() { return OpenBook { loans: left } }
  prove every id in misfits {
    any notice in notices { notice.loan == id }
  }

  ordered = in_order_of_first_notices(misfits, notices)
  prove every id: Text { ordered.has(id) == misfits.has(id) }
  prove every at, loan in loans {
    every id in ordered { may_name(id, left[at], left) == may_name(id, loan, loans) }
  }

  OpenBook { loans: close(left, ordered), misfits: ordered }
}
