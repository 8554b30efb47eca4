# Recall Queue Console

A securities lending desk has lent out shares that a portfolio manager now wants to sell, so some of
them have to come back. This console tells the desk's trader which loans to call back while losing
the least rebate. It then writes the notices, and keeps track of them until the shares return.

These are the words that it uses:
- The **book** is a CSV file of the desk's loans of one security.
- A **recall** asks a borrower to return some of a loan's shares, and a **notice** is its written
  record. The console saves notices in a file, and doesn't send them.
- A loan's **open** quantity is the shares that are out on loan and haven't been recalled yet.
- The **rebate** is what a loan earns the desk, as a yearly rate. A recall loses its shares times
  that rate, so low rates tend to be recalled first. **A desk that pays the rebate has to put what
  it earns on each loan in the rate column.**
- A **lot** is the number of shares that a loan is recalled in. A recall is a whole number of lots,
  unless it takes all that's left of the loan. So a loan with a single lot is all-or-nothing.
- A sale's **shortfall** is the shares being sold, less any that are on hand. The recalls **cover**
  it if they add up to at least that many, and any part that they can't supply is **uncovered**.

## From a book to its notices
Notices are saved beside their book, so try the console on a copy of the sample. From the project's
top folder, this builds it and starts it in a new folder:

    stet build
    desk=$(mktemp -d)
    cp tmp/main "$desk/recall"
    cp sample/book.csv "$desk"
    cd "$desk"
    ./recall

Load the book, type the sale, and say yes to its notices:

    recall> load book.csv
    Loaded 5 loans, 74,380 shares open.
    recall> sell 14,000 have 1,970
    Selling 14,000 with 1,970 on hand: the shortfall is 12,030 shares.
    Loan   Borrower         Open    Lot   Rate  Recall  Rebate lost
    L-101  Alder Bank      9,550    100   0.1%   7,100          7.1
    L-102  Birch Capital  50,000  5,000  0.15%   5,000          7.5
    Recalling 12,100 shares loses 14.6 of rebate a year for each 1.00 of share price.
    Covered, with 70 shares to spare.
    recall> write
    Write 2 recall notices for 12,100 shares? [y/N] y
    Wrote 2 recall notices to book.notices.csv.
    recall> quit

Alder Bank's loan is the cheapest, but it's too small to cover the sale. One lot of Birch Capital's
is needed anyway, so Alder Bank only makes up the rest. book.notices.csv now holds the two notices,
with the time at which you wrote them:

    written_at,loan,borrower,quantity
    2027-01-07T14:05:09.120433Z,L-101,Alder Bank,7100
    2027-01-07T14:05:09.120433Z,L-102,Birch Capital,5000

Each later load of that book takes those shares off, so they aren't recalled twice. The other
examples here carry on in the same folder.

## Commands
| Command | What it does |
|-|-|
| `load FILE` | Loads a book of open loans |
| `book` | Shows the loans |
| `sell SHARES [have SHARES]` | Proposes recalls for a sale, less any shares on hand |
| `exclude NAME` | Adds one of the book's borrowers to those not to disturb |
| `exclude` | Opens a menu of the borrowers, which can also lift an exclusion. Space marks one, and Enter accepts |
| `write` | Asks, and then writes the proposed recall notices |
| `notices` | Lists the book's notices, with the shares that are returned, cancelled and still due |
| `returned NOTICE [SHARES] on DATE` | Asks, and then records shares that came back, by default all that are due |
| `cancel NOTICE [SHARES]` | Asks, and then withdraws shares that are due, by default all of them. They're open again at once |
| `help`, `quit` | Lists the commands, or leaves, as Ctrl-D does too |

Up and Down bring back past commands for editing. `load` takes a name just as it's typed, so it
doesn't expand `~` or remove quotes, and a name with spaces needs none.

Names that differ only in case or spacing are one borrower, and i, ı, I and İ count as one letter,
so excluding Yapı Kredi excludes YAPI KREDİ. **Any other dropped accent, or another style of
apostrophe or hyphen, makes two borrowers,** as with Société and SOCIETE, or O'Neil and O’Neil.
Excluding one leaves the other to be recalled, so look for both in the menu.

## Scripts
Without a terminal, the console reads plain lines and the menu takes numbers, so it can be scripted.
Exclude by name there, since a number can mean someone else in the next book. This script works on a
copy of the book, which starts with no notices:

    cp book.csv other.csv
    printf 'load other.csv\nexclude Birch Capital\nsell 12030\nwrite\ny\n' | ./recall

A script stops at the first line that's refused, and exits with 1. The exit code is 2 if the
arguments are wrong, or if the input or the terminal fails. **A script exits with 0 even if its sale
is uncovered,** so look for `UNCOVERED` in what it prints.

## When a sale is cut
Suppose that the first example's sale is cut by 1,000 shares. Start the console again:

    ./recall

Then cancel that many of notice 1:

    recall> load book.csv
    Loaded 5 loans, 62,280 shares open.
    That's after 12,100 shares already recalled in book.notices.csv.
    recall> cancel 1 1,000
    Cancel 1,000 shares of notice 1 to Alder Bank? [y/N] y
    Notice 1 has 6,100 shares due.

The 1,000 shares are open again. The notice keeps its number, its date and its Recalled figure in
the list that `notices` prints. The rest of its shares are still **due**, and can be returned or cut
again.

**A cut has to leave whole lots,** since what's left is still a recall. That's Recalled less
Cancelled, so returned shares count toward it. The exception is a cut that leaves the loan's entire
remainder, as it can once the book has shrunk. All that's due can always be cancelled.

    recall> cancel 1 50
    error: notice 1 would be left recalling 6,050 shares, which isn't whole lots of 100
    recall> quit

## When shares come back
Suppose that you recalled 300 shares of a loan of 1,000 on 7 January, and they came back that
afternoon. The next morning's book is as of 7 January, so it says 700. This makes that book and its
notices:

    printf '%s\n' loan,borrower,open_quantity,rebate_rate,lot_size,as_of \
      'L1,Alder Bank,700,0.1,100,2027-01-07' > daily.csv
    printf '%s\n' written_at,loan,borrower,quantity \
      '2027-01-07T09:30:00Z,L1,Alder Bank,300' > daily.notices.csv
    ./recall

The 300 shares are taken off a second time until you record their return:

    recall> load daily.csv
    Loaded 1 loan, 400 shares open.
    That's after 300 shares already recalled in daily.notices.csv.
    recall> returned 1 on 2027-01-07
    Record 300 shares of notice 1 as returned by Alder Bank on 2027-01-07? [y/N] y
    Notice 1 has 0 shares due.
    recall> notices
    Notice  Written     Loan  Borrower    Recalled  Returned  Cancelled  Due
    1       2027-01-07  L1    Alder Bank       300       300          0    0
    0 shares due.
    recall> book
    Loan  Borrower    Open  Lot  Rate
    L1    Alder Bank   700  100  0.1%
    1 loan, 700 shares open.
    recall> quit

A loan's open quantity is the book's figure, less the shares that are due, and less those returned
on a day after the book's `as_of`. A book with no `as_of` reflects no returns. Cancelled shares are
never taken off.

**A return that you haven't recorded is still taken off,** even if the book reflects it. No command
undoes a return or a cancellation, so check the date before you say yes.

**A return or an `as_of` in the future is accepted.** A return that's dated too late stays taken
off until the book's day reaches it. A book that's dated too late is believed to reflect returns
that it doesn't, so those shares can be recalled again.

If a loan's notices have shares to take off, and the book lacks the loan, has another borrower for
it or has too few shares, an undated book is refused. A dated book loads, and says
`Check loan L1: its notices don't fit the book.` That loan has nothing open until returns or
cancellations make its notices fit.

Two ids **look the same** if they differ only in case, spacing, invisible characters, zeros at the
start or how an accent is encoded, as 00123 and 123 do. If a dated book lacks a notice's exact id,
each loan that looks the same has nothing open while that notice has shares to take off. A book may
list both 0123 and 123, and then a notice with either id affects that loan alone. **Other changes of
id aren't caught.** If L007 becomes L7, you're told to check L007, but all of L7's shares are open.

## Files
A **book** has a row for each loan, with the columns `loan`, `borrower`, `open_quantity`,
`rebate_rate` and `lot_size`, in any order. Its only other column may be `as_of`, the YYYY-MM-DD day
at whose close it was drawn, which is the same in every row. A rate is a yearly percentage from 0 to
100, with up to four decimals. A book may have up to a trillion shares, and the console never
changes it. **One negative rate refuses the whole book,** as any other bad row does.

The **notices** for `book.csv` are added to `book.notices.csv` beside it, one to a row. The console
writes `written_at` in UTC, and a notice's Written day is the start of that. Once anything is
recorded, the file has two more columns: `returned`, such as `130 on 2027-01-07 and 170 on
2027-01-08`, and `cancelled`. The notices are found by the book's name, after any symbolic links, so
**save each day's book under the same name.** One that's copied, renamed or sent under a new name
starts with none. **A book that's a symbolic link, pointed at a new file each day, starts each day
with no notices, so shares can be recalled twice.** Use an ordinary file, and copy each day's book
over it.

A notices file has to end with a line break, as each one that the console writes does. Otherwise it
may have been cut short, so the load is refused and the file is left as it is. A book needs no last
line break. **A book that was cut short, or a notices file that lost whole lines, can't be
detected.**

## What's proved and tested
A rule that's proved holds for every input, and one that's tested has only been tried on some.
`stet prove` checks the proofs, and `stet test --scripts` runs the tests.

The proofs cover every book and any sequence of commands. They're about commands that finish, and
about the loans and notices as the console holds them. Reading and writing the text of files,
commands and questions is only tested.

**Proved of a proposal:**
- It recalls whole lots or an entire loan, within the open quantity. It covers the shortfall
  whenever the loans that aren't excluded can, and otherwise has the exact uncovered amount.
- No valid set of recalls that covers the shortfall loses less rebate, and none of its recalls could
  be smaller and still cover.
- With the other recalls as proposed, the loans at 0% supply the fewest shares that complete the
  cover. Another cover that loses the same rebate may have fewer shares in all.
- The table's rows and the notices each list every recalled loan once, with that loan's own borrower
  and quantity.

**Proved of exclusions and writing:**
- An answer to the menu excludes the borrowers that are marked, and lifts the exclusions of the
  others in it. `exclude NAME` adds one of the book's borrowers, and refuses any other name. Nothing
  else changes who is excluded.
- No proposal or new notice recalls from an excluded borrower.
- The proposal that `write` asks about was printed, and is up to date with this session's loans and
  exclusions.
- Notices are only written after a yes. They're that proposal's recalls, and it can't be written
  twice.
- A script runs no command after one that was refused.

**Proved of returns and cancellations:**
- Every recalled share is exactly one of due, returned or cancelled.
- A return or a cancellation is only recorded after a yes. It's for the notice, shares and day that
  you typed, and changes no other notice. That the question shows those same figures is only tested.
- It's never for no shares, for more than are due, or for a day before the notice's Written day.
- If the book has the loan, or one that looks the same in its place, a cut leaves the notice's
  Recalled less Cancelled at whole lots, or at the loan's entire remainder. That's as of the cut: a
  notice for a remainder stays as it is when another notice is cancelled.
- You're always asked about one that meets these rules. A no, or a refusal before asking, changes
  nothing.
- If all of the notices fit the book, a cancellation adds just its shares to its loan's open
  quantity, and changes no other loan's.

**Proved of loading and saving:**
- A loan's open quantity is the book's figure, less its shares that are due or were returned after
  the book's day. But a loan whose notices don't fit has nothing open, and an undated book with such
  a loan is refused.
- A notice only fits a loan with exactly its id. If it has shares to take off and the book lacks
  that id, each loan that looks the same has nothing open. Which ids look the same is only tested.
- A save keeps every earlier notice in its place, with its returns and cancelled shares. New notices
  recall no more of a loan than is open.
- A book is never loaded with a notices file that doesn't end with a line break.
- Nothing is saved if the book or its notices have changed since the console last saw them, or if
  the system reports that output was lost. Nothing else changes a file, apart from the history of
  commands.

**Only tested,** which is where those proofs stop:
- Other valid commands are carried out. A console that refused every `load`, `sell` or `write`
  would keep the rules above.
- Books, their `as_of`, a notice's Written day, commands and the menu's keys or numbers are read
  correctly, and a line that isn't an answer is refused. A sale's shortfall is worked out correctly,
  and the right spellings count as one borrower or one loan.
- The table of recalls, the list of notices, the "Check loan" lines and the questions are laid out
  correctly. They show the right figures, and so do the other lines that are printed.
- The notices file holds the notices that were saved, reads back with their returns and
  cancellations, and is found again for its book. The rule against recalling shares twice relies on
  that from one load to the next.
- Notices, returns and cancellations are saved whole or not at all, through crashes, power cuts and
  two traders at once. A save that reports an error may still have been made, so load the book again
  to see.
- The search ends with an answer, and doesn't stop at an overflow or another failed assumption. It's
  compared with plain models on up to 100 loans, and on fewer with up to a trillion shares. On books
  of up to 100,000 loans, each notice is checked, and the loss is only compared with that of going
  by rate.
- The search takes little time and memory on drawn books of up to 40 loans that have single shares
  beside up to ten all-or-nothing loans, beside a few large lots, or beside any lots at one rate.
  It's also tested on three loans of large lots, small lots and single shares at any rates, and
  beside loans with nothing open. See Speed for the books that are slow.

Generated sessions of two traders, with sales, exclusions, writes, returns, cancellations, cuts,
reloads, restarts and newer books, are also compared with a model after every step.

## Speed
The search is the work of finding a sale's recalls. Loans that are excluded or have nothing open
take no part in it. "Single shares" are loans in lots of 1, and "odd shares" are those beyond a
loan's last whole lot. These books are quick:
- Single shares with up to twenty all-or-nothing loans, whatever their quantities and rates. Books
  of 40 loans took 5 ms with ten of those, and 60 ms with twenty. A few loans in lots can take their
  place, so long as there are at most 1,048,576 ways to recall all that isn't single shares. With
  all twenty at 0%, a sale took 0.2 s and 90 MB.
- Three loans, in large lots, small lots and single shares, whatever their rates. Drawn books with
  up to 50 million shares a loan took under 0.2 s and 30 MB.
- Up to 40 loans at one rate in a mix of lots, if single shares can make up the largest lot.
- 100,000 loans in lots of 100 took 0.3 to 0.5 s at many rates, and 1.3 s and 170 MB at one. Loading
  such a book with 100,000 notices and recording a cancellation took 0.5 s.

But the search is exact and this is a knapsack problem, so other books can be slow. **It has no
limit on time or memory, and can use all of the machine's.** These figures are what was seen, and
aren't the worst that can happen:
- Large all-or-nothing loans at one rate. Each one more doubles the time and memory, even for `sell
  100`. With up to 50 million shares each, 20 took 0.1 s and 90 MB, and 25 took 3 s and 2.5 GB.
  **Thirty and forty were stopped at 8 GB, with no answer.** Thirty at 0% did the same beside a
  dearer loan whose one lot could stand in for most of them.
- More than twenty large all-or-nothing loans beside single shares, at different rates. With 21 in
  40 loans, one book in eight was stopped at 5 s or 3 GB.
- Several large lots or all-or-nothing loans beside loans in small lots, at different rates. Of
  books of six or forty such loans, up to one in fifty took over a second, and some took over 5 s or
  1 GB.
- Rates that are 0.0001% apart, with mixed lots. Some books of three or four loans took seconds, and
  one was stopped at 1.6 GB. Thousands of such loans have taken over 5 s.
- Thousands of loans that have odd shares and one rate, which may be 0%. In lots of 1,000, 100,000
  loans took 6 s and 800 MB. In lots of 10,000, 5,000 loans have taken from 3 s to 10 s, and 2 GB.

Ctrl-C during a search ends the console, and writes nothing.

## The code
NOTES.md has the rules that must always hold. In src/, main.stet reads each command and desk.stet
carries it out. Each module begins by saying what it's for.

| To follow | Start at |
|-|-|
| How a book is read | book.stet, which uses rows.stet, numbers.stet and spelling.stet |
| What makes recalls valid, and what a sale is promised | plans.stet and proposal.stet |
| How the best recalls are found | search/cheapest.stet, and then search/routes.stet |
| Notices, and what they leave open | notices.stet, deductions.stet and cuts.stet |
| How notices are saved | files.stet and notices_file.stet |

A module's tests are beside it, and the lemmas for its proofs are in the proofs/ folder beside it.
src/scenes/ tests each command on a simulated machine, and test/ runs the built console.
