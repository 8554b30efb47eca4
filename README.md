# Recall Queue Console

A trader's console that proposes which loans to recall to cover a sale. It loses the least rebate,
rounds to lots, and never exceeds a loan's open quantity. Build it with `stet build`, and run
`tmp/main`:

    recall> load sample/book.csv
    Loaded 5 loans, 74,380 shares open.
    recall> sell 14,000 have 1,970
    Selling 14,000 with 1,970 on hand: the shortfall is 12,030 shares.
    Loan   Borrower         Open    Lot   Rate  Recall  Rebate lost
    L-101  Alder Bank      9,550    100   0.1%   7,100          7.1
    L-102  Birch Capital  50,000  5,000  0.15%   5,000          7.5
    Recalling 12,100 shares loses 14.6 of rebate a year for each 1.00 of share price.
    Covered, with 70 shares to spare.

| Command | What it does |
|-|-|
| `load FILE` | Loads a book of open loans |
| `book` | Shows the loans |
| `sell SHARES [have SHARES]` | Proposes recalls for a sale, less any shares on hand |
| `exclude` | Opens a menu of borrowers not to disturb. Space marks one, and Enter accepts |
| `write` | Asks, and then writes the proposed recall notices |
| `help`, `quit` | Lists the commands, or leaves, as Ctrl-D does too |

Up and Down recall past commands for editing. Without a terminal, the console reads plain lines and
the menu takes numbers, so it can be scripted:

    printf 'load sample/book.csv\nexclude\n2\nsell 12030\nwrite\ny\n' | tmp/main

## Files
A **book** is a CSV file of the loans of one security, with exactly the columns `loan`, `borrower`,
`open_quantity`, `rebate_rate` and `lot_size`, in any order. A rate is a yearly percentage from 0 to
100, with up to four decimals. A book may have up to a trillion shares. The console never changes it.

The **notices** for `book.csv` are added to `book.notices.csv` beside it. Loading a book takes them
off its open quantities, so that shares aren't recalled twice. **Move that file away once a newer
book reflects those recalls,** and not before.

## What's proved, checked and tested
**Proved,** for every book, set of excluded names and shortfall:
- No valid set of recalls that covers the shortfall loses less rebate than the search's lower bound.
- Given the check below, a proposal loses no more than any such set. It recalls whole lots or an
  entire loan, within the open quantity, and nothing from an excluded name. It covers the shortfall
  whenever the other loans can, and otherwise has the exact uncovered amount. None of its recalls
  could be smaller and still cover.
- A command only adds notices after its confirmation has come back as a yes.

**Checked on every sale:** the recalls that the search finds are valid, cover the shortfall and lose
exactly that lower bound. If they didn't, the console would stop rather than show them.

**Only tested:** that this check passes, against a plain model; reading books, commands and answers;
carrying the menu's choices to the proposal; what's printed; that the notices are the recalls shown;
deducting earlier notices; and that notices are written whole or not at all, through crashes, power
cuts and two traders at once.

## Speed
Books of 100,000 loans with ordinary lots took about 0.2 s. But the search is exact and this is a
knapsack problem, so some books are slow. Forty large all-or-nothing loans at one rate took 2 s and
800 MB, and thousands of loans with rates 0.0001% apart took over 5 s. Lots of many millions of
shares can exhaust memory. Ctrl-C during a search ends the console, and writes nothing.
