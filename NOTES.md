# Notes

## Rules that must always hold
1. No loan is recalled for more than its open quantity, even over several sales.
2. Each recall is a whole number of lots, unless it takes the loan's entire remainder. A notice is
   held to that when it's written or cut, and not later.
3. A borrower whom I excluded, by name or in the menu, isn't disturbed, whatever the case of its
   name and whoever else is in the book.
4. If the other loans can cover my shortfall, the recalls cover it. If they can't, I'm told exactly
   how many shares are uncovered.
5. No other valid set of recalls that covers my shortfall loses less rebate.
6. No borrower is asked for shares that the sale could do without. With the other recalls as
   proposed, the loans at 0% supply the fewest shares that complete the cover.
7. No notice is written until I've said yes, and the notices are the recalls that I was shown.
8. A notices file that ends in the middle of a line is never believed.
9. Every recalled share is exactly one of due, returned or cancelled.
10. A share that's due, or returned after the book's day, is never offered for recall again, even
    if its loan's id is respelled to one that looks the same. A cancelled share, or a return that
    the book reflects, is never taken off.
11. No return or cancellation is recorded until I've said yes, and it's what I was asked.
12. No notice is ever erased or renumbered.
13. A cancellation frees just the shares that I was asked about, and changes no other notice.

## Other rules
- The rebate that's lost is the shares recalled times the loan's rate, so low rates are recalled
  first. A desk that pays the rebate has to put what it earns on each loan in the rate column.
- A sale that can't be covered recalls everything that isn't excluded.
- `book` shares the notices of a `book.csv` beside it, and a hard link to a book starts with none.
- What a script wrote before it was stopped stays written.
- A sale takes under a second and 100 MB on a book of up to 40 loans of up to 50 million shares, if
  up to ten are all-or-nothing and the rest are in single shares. So does one on three such loans,
  in large lots, small lots and single shares, whatever their rates.
- Loans that are excluded or have nothing open add nothing noticeable to a sale's time or memory.
- If several sets of recalls lose the same rebate, the same book always gets the same one. It isn't
  always the one with the fewest notices.
- Borrowers' names that differ only in case, spacing or invisible characters are one borrower.
  Spacing is the amount and kind of space around words, so "AlderBank" isn't "Alder Bank". Loan ids
  in one book must differ in more than spacing or invisible characters.
- In loan ids too, i, ı, I and İ differ only in case.
- One bad row, such as one with a negative rate, refuses the whole book. So does a notice with
  more returned and cancelled than it recalled, or with a return before its Written day.
- A loan's notices don't fit if some of their shares are to be taken off, and the book lacks the
  loan, has another borrower for it or has too few shares. That refuses an undated book. In a dated
  one the loan has nothing open, and all of its shares count in the "That's after" line.
- A loan whose notices don't fit has nothing open even after a cancellation, as rules 1 and 10
  need. Once one makes them fit, it has the book's figure less what they still take off.
- A book with an `as_of` column and no rows is dated, and reflects no returns.
- If a notice's `written_at` doesn't start with YYYY-MM-DD, `notices` shows that text as it is, and a
  return may be on any real day.
- The loans to check are in the order of their first notices, even ones with nothing to take off.
- `returned` and `cancel` work for excluded borrowers too. They're refused before asking for an
  unknown notice, one with nothing due, zero shares or more than are due, or a date that isn't real
  or is before the notice's Written day. A date in the future is accepted.
- A cut that would leave a recall of part of a lot is refused: of 2,000 in lots of 500, you can
  cancel 500 but not 300. Cancelling all that's due is never refused for this.
- It's Recalled less Cancelled that has to be whole lots, and not Due. Of 3,000 in lots of 100, with
  130 returned, you can cancel 100 but not 70.
- A cut goes by the loaded book's lot for the loan with the notice's id. If a dated book lacks that
  id, it goes by the lot of each loan that looks the same, and with none, any cut is accepted.
- A notice can be cut more than once, and keeps its number, its Written day and its Recalled figure.
  Only the total that's cancelled is kept.
- After a yes to `returned` or `cancel`, the pending sale is proposed again, with no "Excluded"
  line. A no or a refusal leaves the proposal as it was.
- A notices file that's empty, or that ends with a CR alone, counts as cut short.
- A `load` that's refused leaves no book, and a `sell` that's refused leaves no proposal.
- `exclude NAME` takes the rest of the line as one borrower's whole name, and never as a menu
  number. It's refused, and changes nothing, unless the loaded book has that borrower. Naming one
  again is no error.
- Exclusions last for the session, across loads. Changing them proposes the pending sale again.
- With plain lines, a question takes one line, and its command is refused if that isn't an answer.
- Only y or yes writes or records anything. A proposal can be written once, and a `load` discards
  it.
- Nothing is written or recorded if the book or its notices have changed since they were loaded, or
  if any of the session's output couldn't be printed.
- Shares on hand aren't remembered, and nor are spare shares from an earlier recall.
- Commands typed at a terminal are kept in `$XDG_STATE_HOME/recall/history`, or else under
  `~/.local/state`, and the last 10,000 can be recalled.
- The exit code is 1 if a script was stopped, and 2 if the arguments are wrong or the input or
  terminal fails.
