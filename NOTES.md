# Notes

## Rules that must always hold
1. No loan is recalled for more than its open quantity, even over several sales. So a share that's
   due, or was returned after the book's day, is never offered for recall again, even if its loan's
   id is respelled to one that looks the same.
2. Each recall is a whole number of lots, unless it takes the loan's entire remainder. A notice is
   held to that when it's written or cut, and not later.
3. A borrower whom I excluded, by name or in the menu, isn't disturbed, whatever the case of its
   name and whoever else is in the book.
4. If the other loans can cover my shortfall, the recalls cover it. If they can't, I'm told exactly
   how many shares are uncovered.
5. No other valid set of recalls that covers my shortfall loses less rebate.
6. No borrower is asked for shares that the sale could do without. With the other recalls as
   proposed, the loans at 0% supply the fewest shares that complete the cover.
7. No notice is written, and no return or cancellation is recorded, until I've said yes. What's
   saved is just what I was shown and asked about.
8. A notices file that ends in the middle of a line is never believed.
9. No notice is ever erased or renumbered, and each of its shares is exactly one of due, returned
   or cancelled.
10. A cancelled share, or a return that the book reflects, is never taken off. A cancellation frees
    just its own shares, and changes no other notice. But rule 1 comes first, so a loan has nothing
    open while its notices still don't fit.

## Other rules
### Sales
- A sale that can't be covered recalls everything that isn't excluded.
- If several sets of recalls lose the same rebate, the same book always gets the same one. It isn't
  always the one with the fewest notices.
- Shares on hand aren't remembered, and nor are spare shares from an earlier recall.
- A `sell` that's refused leaves no proposal. Any `load` discards the proposal, and one that's
  refused leaves no book.
- A sale takes under a second and 100 MB on a book of up to 40 loans of up to 50 million shares, if
  up to ten are all-or-nothing and the rest are in single shares. So does one on three such loans,
  in large lots, small lots and single shares, whatever their rates. Loans that are excluded or have
  nothing open add nothing noticeable to either figure, on any book.

### Names and exclusions
- Invisible characters don't make a name another borrower's. Spacing is the amount and kind of space
  around words, so "AlderBank" isn't "Alder Bank".
- Loan ids in one book must differ in more than spacing or invisible characters.
- In loan ids too, i, ı, I and İ differ only in case.
- `exclude NAME` takes the rest of the line as one borrower's whole name, and never as a menu
  number. Naming a borrower again is no error.
- Exclusions last for the session, across loads. Changing them proposes the pending sale again.

### Returns and cancellations
- `returned` and `cancel` are refused before asking for an unknown notice, or a date that isn't
  real. They aren't refused because the notice's borrower is excluded.
- If a dated book lacks a notice's id, a cut has to leave whole lots of each loan that looks the
  same. With no such loan, any cut is accepted.
- Of a notice's cuts, only the total is kept.
- After a yes to `returned` or `cancel`, the pending sale is proposed again, with no "Excluded"
  line. A no or a refusal leaves the proposal as it was.
- If a notice's `written_at` doesn't start with YYYY-MM-DD, `notices` shows that text as it is, and
  a return may be on any real day.

### Files
- A book is refused if one of its notices has more returned and cancelled than it recalled, or has a
  return before its Written day.
- A notices file that's empty, or that ends with a CR alone, counts as cut short.
- A book with an `as_of` column and no rows is dated, and reflects no returns.
- If a loan's notices don't fit a dated book, all of its shares count in the "That's after" line.
  The loans to check are in the order of their first notices, even ones with nothing to take off.
- A book named `book` shares the notices of a `book.csv` beside it, and a hard link to a book starts
  with none.

### The console
- Only y or yes counts as a yes. With plain lines, a question takes one line, and its command is
  refused if that isn't an answer.
- What a script wrote before it was stopped stays written.
- Commands typed at a terminal are kept in `$XDG_STATE_HOME/recall/history`, or else under
  `~/.local/state`, and the last 10,000 can be recalled.
