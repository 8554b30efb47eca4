// The rule for cuts. A cut cancels some of a notice's due shares but not all, and what it leaves is
// still a recall.
import ./book { Book }
import ./matching { Named, may_name }
import ./notices { Notice, Settlement, taken_off }

// A cut leaves whole lots, unless the loan's notices then take exactly what the book has of it.
pub spec fn leaves_whole_lots(
  notices: [Notice],
  at: Size,
  settlement: Settlement,
  listed: Book,
) -> Bool {
  notice = notices[at]
  if settlement.outcome is :cancelled and settlement.shares < notice.due {
    every loan in listed.loans {
      not may_name(notice.loan, loan, listed.loans)
        or (notice.quantity - notice.cancelled - settlement.shares) % loan.lot == 0
        or taken_off(notices, notice.loan, listed.as_of) - settlement.shares == loan.open
    }
  }
}

// Why the book's lots rule out a settlement of the notice at that position, in words that follow
// the notice's name. Notices that are read from their file aren't held to this, since lots can
// change.
pub fn lot_objection(notices: [Notice], at: Size, settlement: Settlement, listed: Book) -> Text? {
  require at < notices.size
  claim (result is none) == leaves_whole_lots(notices, at, settlement, listed)

  notice = notices[at]
  if settlement.outcome is not :cancelled or settlement.shares >= notice.due { return none }
  left = notice.quantity - notice.cancelled - settlement.shares
  total_taken_off = notices.sum(other => {
    if other.loan == notice.loan { other.count_taken_off(listed.as_of) } else { 0 }
  })

  named = Named.new([notice.loan], listed.loans)
  broken = try listed.loans.first_where(loan => {
    named.has(loan) and left % loan.lot != 0 and total_taken_off - settlement.shares != loan.open
  })

  "would be left recalling {left.with_noun("share")}, which isn't whole lots of {broken.lot.with_commas()}"
}
