# Notes

## Open questions about the spec
None.

## Rules that must always hold
1. No loan is recalled for more than its open quantity, even over several sales.
2. Each recall is a whole number of lots, unless it takes the loan's entire remainder.
3. A borrower whom I excluded, by name or in the menu, isn't disturbed, whoever else is in the book.
4. If the other loans can cover my shortfall, the recalls cover it. If they can't, I'm told exactly
   how many shares are uncovered.
5. No other valid set of recalls that covers my shortfall loses less rebate.
6. No borrower is asked for shares that the sale could do without.
7. No notice is written until I've said yes, and the notices are the recalls that I was shown.
8. A notices file that ends in the middle of a line is never believed.

## Other rules
- The rebate that's lost is the shares recalled times the loan's rate, so low rates are recalled
  first. A desk that pays the rebate has to put what it earns on each loan in the rate column.
- A sale that can't be covered recalls everything that isn't excluded.
- `book` shares the notices of a `book.csv` beside it, and a hard link to a book starts with none.
- What a script wrote before it was stopped stays written.
- A sale takes under a second and 100 MB on a book of up to 40 loans of up to 50 million shares, if
  up to ten are all-or-nothing and the rest are in single shares.
- If several sets of recalls lose the same rebate, the same book always gets the same one. It isn't
  always the one with the fewest notices.
- Borrowers' names that differ only in case, spacing or invisible characters are one borrower.
  Spacing is the amount and kind of space around words, so "AlderBank" isn't "Alder Bank". Loan ids
  must differ in more than spacing or invisible characters.
- One bad row, such as one with a negative rate, refuses the whole book. So does a notice for an
  unknown loan, for another borrower or for more than is open.
- A notices file that's empty, or that ends with a CR alone, counts as cut short.
- A `load` that's refused leaves no book, and a `sell` that's refused leaves no proposal.
- `exclude NAME` takes the rest of the line as one borrower's whole name, and never as a menu
  number. It's refused, and changes nothing, unless the loaded book has that borrower. Naming one
  again is no error.
- Exclusions last for the session, across loads. Changing them proposes the pending sale again.
- With plain lines, a question takes one line, and its command is refused if that isn't an answer.
- Only y or yes writes notices. A proposal can be written once, and a `load` discards it.
- Nothing is written if the book or its notices have changed since they were loaded, or if any of
  the session's output couldn't be printed.
- Shares on hand aren't remembered, and nor are spare shares from an earlier recall.
- Commands typed at a terminal are kept in `$XDG_STATE_HOME/recall/history`, or else under
  `~/.local/state`, and the last 10,000 can be recalled.
- The exit code is 1 if a script was stopped, and 2 if the arguments are wrong or the input or
  terminal fails.
