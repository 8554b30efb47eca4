// Takes a book's notices off its loans, which leaves the shares that are still open to recall.
import time { Date }
import ./book { Book }
import ./loans { Loan, has_unique_ids }
import ./matching { Named, may_name }
import ./notices { Notice, are_open, taken_off }
import ./rows { BadFile }
import ./spelling { borrower_key, lookalike_key }

part proofs/deductions

// A book's loans after its notices, and the ids of those whose notices don't fit.
pub data OpenBook { loans: List<Loan>, misfits: List<Text> = [] }

// The notices for this id have shares to take off, and the book lacks the loan, has another
// borrower for it or has too few shares.
pub spec fn is_misfit(notices: [Notice], loans: [Loan], as_of: Date?, id: Str) -> Bool {
  any notice in notices {
    notice.loan == id
      and notice.taken_off(as_of) > 0
      and not any loan in loans { notice.is_about(loan) }
  } or any loan in loans { loan.id == id and taken_off(notices, id, as_of) > loan.open }
}

pub spec fn fit(notices: [Notice], loans: [Loan], as_of: Date?) -> Bool {
  every id: Text { not is_misfit(notices, loans, as_of, id) }
}

// Each loan's notices fit, or else they didn't before either, and take no more off it than they
// did.
pub spec fn fit_no_worse(later: [Notice], earlier: [Notice], listed: Book) -> Bool {
  every id: Text {
    if is_misfit(later, listed.loans, listed.as_of, id) {
      is_misfit(earlier, listed.loans, listed.as_of, id)
        and taken_off(later, id, listed.as_of) <= taken_off(earlier, id, listed.as_of)
    }
  }
}

// It has the book's loans, each less what the notices take off it. A loan has nothing open if its
// notices don't fit, or if they may be among those that don't, under an id that looks the same.
pub spec fn is_open_book(open_book: OpenBook, listed: Book, notices: [Notice]) -> Bool {
  every id: Text {
    open_book.misfits.has(id) == is_misfit(notices, listed.loans, listed.as_of, id)
  }
    and open_book.loans.size == listed.loans.size
    and every at, loan in listed.loans {
      open_book.loans[at] == Loan { ..loan, open: open_book.loans[at].open }
        and open_book.loans[at].open
          == if any id in open_book.misfits { may_name(id, loan, listed.loans) } {
            0
          } else {
            loan.open - taken_off(notices, loan.id, listed.as_of)
          }
    }
}

fn mismatch(problem: Str) -> BadFile {
  BadFile {
    message: "{problem}. If the book already reflects returned shares, give it an as_of column",
  }
}

fn in_order_of_first_notices(ids: Set<Text>, notices: [Notice]) -> List<Text> {
  claim every id: Text {
    result.has(id) == (ids.has(id) and any notice in notices { notice.loan == id })
  }

  Set.of(notices.map(notice => notice.loan)).keys().filter(id => ids.has(id))
}

// Leaves nothing open of the loans that notices with these ids may be for.
fn close(loans: [Loan], ids: [Text]) -> List<Loan> {
  claim result.size == loans.size and every at, loan in loans {
    result[at]
      == if any id in ids { may_name(id, loan, loans) } { Loan { ..loan, open: 0 } } else { loan }
  }

  named = Named.new(ids, loans)
  loans.map(loan => if named.has(loan) { Loan { ..loan, open: 0 } } else { loan })
}

// Takes the recalled shares that the book doesn't reflect off each loan's open quantity. The
// misfits are in the order of their first notices, and only a dated book may have any.
pub fn deduct(listed: Book, notices: [Notice]) -> OpenBook {
  proved require has_unique_ids(listed.loans)
  claim succeeds == (listed.is_dated or fit(notices, listed.loans, listed.as_of))
  claim if succeeds { is_open_book(result, listed, notices) }

  // If the book lacks the id of a notice that's due, nothing is open under one that looks the same.
  claim if succeeds {
    every notice in notices {
      if notice.due > 0 and every loan in listed.loans { loan.id != notice.loan } {
        every loan in result.loans {
          lookalike_key(loan.id) != lookalike_key(notice.loan) or loan.open == 0
        }
      }
    }
  }

  loans = listed.loans
  var positions = Map<Text, Size>(), left = copy loans, misfits = Set<Text>()
  for at, loan in loans {
    invariant every i in 0..at { positions.get(loans[i].id) == i }
    invariant every id, i in positions { i < at and loans[i].id == id }

    positions[loan.id] = at
  }

  for done, notice in notices {
    invariant listed.is_dated or misfits.is_empty()
    invariant every id: Text {
      misfits.has(id) == is_misfit(notices[..done], loans, listed.as_of, id)
    }

    invariant left.size == loans.size and every at, loan in loans {
      left[at] == Loan { ..loan, open: left[at].open }
        and (misfits.has(loan.id)
          or left[at].open == loan.open - taken_off(notices[..done], loan.id, listed.as_of))
    }

    shares = notice.count_taken_off(listed.as_of)
    if shares == 0 { continue }
    problem = match positions.get(notice.loan) {
      none => "isn't in the book"
      some(at) if borrower_key(notice.borrower) != borrower_key(loans[at].borrower) =>
        "has another borrower in the book"
      some(at) if shares > left[at].open => "is recalled for more than its open quantity"
      some(at) => {
        left[at].open -= shares
        continue
      }
    }

    prove is_misfit(notices[..done + 1], loans, listed.as_of, notice.loan)
    prove is_misfit(notices, loans, listed.as_of, notice.loan)
    if not listed.is_dated { fail mismatch("loan {notice.loan} {problem}") }
    misfits.add(notice.loan)
  }

  if misfits.is_empty() { return OpenBook { loans: left } }
  prove every id in misfits {
    any notice in notices { notice.loan == id }
  }

  ordered = in_order_of_first_notices(misfits, notices)
  prove every id: Text { ordered.has(id) == misfits.has(id) }
  prove every at, loan in loans {
    every id in ordered { may_name(id, left[at], left) == may_name(id, loan, loans) }
  }

  OpenBook { loans: close(left, ordered), misfits: ordered }
}
