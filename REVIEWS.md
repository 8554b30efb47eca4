# Reviews

## 2027-01-07, of commit aadb43f
I found three bugs: two slow sales, and one loan that's recalled twice.

### What I tried
All of it was on the built console, and went well except as listed below.
- Odd numbers, rates, dates, quoting and line endings, and 3,400 odd names through a write, a cut
  and a reload.
- Cuts at the edges of the lot rule, after returns, twice over, and on loans that don't fit.
- Files that were cut short, linked, or replaced during a question. Then 600 writes, cuts and
  returns by eight traders at once, where every share added up, and 60 cuts killed at random.
- At a terminal: the menu, history, pastes, typing ahead, Ctrl-C and a narrow window.
- 3,000 small books of up to a trillion shares against brute force, and the times of 1,280 drawn
  books of 3 to 100,000 loans.

### Bugs
**1. A sale on a book of three loans takes minutes.** On this book, type `sell 70,000,050`:

    loan,borrower,open_quantity,rebate_rate,lot_size
    L1,Alder,40000000,0.25,10000000
    L2,Birch,25000000,0.25,100
    L3,Cedar,18000000,0.25,1

- **Right:** "Covered exactly" at once, as with all of L1 and L2 and 5,000,050 of L3. There's one
  rate, so any exact cover is the best. No loan is all-or-nothing, and the book is none of the slow
  kinds that README.md lists.
- **Seen:** no answer in 280 s, when I stopped it at 1.4 GB. With L1 in lots of 1,000,000 and L2 at
  17,000,000 shares, `sell 60,000,050` took 17 s, and even `sell 150` took 4 s. With L1 in lots of
  100 as well, the larger sale took 0.01 s.
- Smaller lots show it too. Drawn books of 16 to 25 loans, with up to 5 million shares each, lots of
  1 to 100,000 and three rates, took up to 5 s. One of 233 loans, in lots of up to 10,000, took 9 s.

**2. Excluding a borrower turns a quick sale into 37 s and 5 GB.**

    awk 'BEGIN { print "loan,borrower,open_quantity,rebate_rate,lot_size"
      for (n = 1; n <= 20; n++) print "A" n ",Alder," 1000000 + n^5 * 7919 % 3999971 ",0.25,5000000"
      for (n = 1; n <= 200; n++) print "B" n ",Birch,1000,0.25,1" }' > book.csv
    printf 'load book.csv\nexclude Birch\nsell 10,000,000\n' | tmp/main

- **Right:** 10,000,939 shares, in under a second. README.md says that "a book of single shares with
  up to twenty all-or-nothing loans is quick, whatever its quantities and rates". With Birch's rows
  deleted, that same answer takes 0.24 s and 88 MB. With nobody excluded, the sale takes 0.04 s.
- **Seen:** the right answer, after 37 s and 4,954 MB. With 20 loans to Birch it took 4 s and
  623 MB, so each excluded loan adds about 24 MB. It's the same with no exclusion, if Birch's loans
  have 0 shares open.

**3. A loan is recalled twice if its id looks the same, but its accent is encoded differently.**
The book has é as one character, and the notice has it as e and a combining accent:

    printf 'loan,borrower,open_quantity,rebate_rate,lot_size,as_of\n' > book.csv
    printf '\303\2511,Alder,950,1,100,2027-01-06\n' >> book.csv
    printf 'written_at,loan,borrower,quantity\n' > book.notices.csv
    printf '2027-01-07T00:00:00Z,e\314\2011,Alder,900\n' >> book.notices.csv
    printf 'load book.csv\nsell 900\nwrite\ny\n' | tmp/main

- **Right:** no second notice for 900, by rules 1 and 10. TICKET.md settles that "a loan whose id
  only looks the same has nothing open". Borrowers' names that differ so are already one borrower.
- **Seen:** `Check loan é1: its notices don't fit the book.`, but é1 has 950 open. The notice is
  written and the exit code is 0, so 1,800 shares are due on a loan of 950. Such ids will be rare.

### For the owner to decide
I saw each of these. Most are deliberate, but each could hurt. Unless it says otherwise, the loan
has 950 shares in lots of 100.

**Shares that are due can be recalled again.** With 900 due, a second notice for 900 is written if:
- The book is a symbolic link that's pointed at each day's file. The trader always types the same
  name, but each day starts with no notices. A hard link or a copy starts with none too.
- The notices file is a symbolic link whose target was moved. It's taken for no notices.
- The notices file has lost that whole line.
- The loan's id has changed in case, or lost its leading zeros, as a spreadsheet would do to
  `00123`, and the book is dated. Only this one warns, with "Check loan", and a script still goes on.

**The lot rule for cuts is stricter than the ticket in some places, and loose in others.**
- The ticket takes any number of due shares. But of a notice for all 950, `cancel 1 100` is refused.
  So is `cancel 1 70` of a notice for 900 with 130 returned, though it would leave 700 due.
- Recall 900, then the last 50, and then `cancel 1`. Notice 2 still asks for 50 while 900 are open,
  which is neither whole lots nor the remainder. Nothing says so.
- If a dated book lacks the loan, `cancel 1 7` is accepted and leaves 893 due.
- If the book has shrunk to 850 with 900 due, `cancel 1 100` opens 50 shares, and not 100.

**Mistakes that aren't caught.**
- A return dated 2072 for 2027 is accepted and can't be undone, so its shares stay taken off. An
  `as_of` of 2072 is accepted too, and then shares that came back today are offered again.
- A return that isn't recorded is taken off twice. With 300 back and 700 in the book, a sale of 700
  is called uncovered by 300.
- A book that loses its last digit has lots of 10 for 100, and a notice for 130 is written.
- A script that's run twice recalls for its sale twice.
- At a terminal with the output sent to a file, `write` asks and writes, though the proposal never
  appeared on the screen.

## 2027-01-07, second review, of commit f752c90
I found three more bugs: a needless recall at 0%, an exclusion that misses a loan, and a sale that
takes over 12 GB. No code has changed since the review above, so its three are still open.

### What I tried
All of it was on the built console, and went well except as listed below.
- Ties at 0%, one borrower spelled in 14 pairs of ways, and 41,030 ids made of quotes, formula signs
  and invisible characters, through a write, a cut and a reload.
- Paths that are long, not UTF-8, or have a backslash or `..` after a link. Books that are pipes,
  closed and full outputs, a save that can't be written, and notices edited by hand.
- At a terminal: the menu's search, a command typed at a question, Ctrl-Z, a hang-up, `TERM=dumb`,
  output through `tee`, and a history file that was cut short.
- The times of 4,000 drawn books with one lot size or all different rates, of 30 to 80
  all-or-nothing loans, and of 100,000 borrowers or loans to check.

### Bugs
**4. At a rate of 0%, a sale of 900 recalls 1,000,000 shares, though 900 would do.** On this book,
type `sell 900`, `write` and `y`:

    loan,borrower,open_quantity,rebate_rate,lot_size
    L1,Alder,5000000,0,1000000
    L2,Birch,1000,0,100
    L3,Cedar,10,1,1

- **Right:** 900 from Birch, which covers it exactly and loses nothing. Rule 6 says that "no borrower
  is asked for shares that the sale could do without". After `exclude Cedar`, who is in neither
  answer, the console proposes just that.
- **Seen:** a notice to Alder for 1,000,000, "with 999,100 shares to spare". With L1 at 50,000 in
  lots of 5,000, `sell 100` recalls 5,000. Both lose the least rebate, and they meet README.md's
  narrower promise that no one recall could be smaller.

**5. An excluded borrower gets a notice if its Turkish name is also in the book in capitals.**

    printf '%s\n' loan,borrower,open_quantity,rebate_rate,lot_size 'L1,Yapı Kredi,1000,0.1,100' \
      'L2,YAPI KREDİ,1000,0.2,100' L3,Alder,1000,0.3,100 > book.csv
    printf 'load book.csv\nexclude Yapı Kredi\nsell 500\nwrite\ny\n' | tmp/main

- **Right:** 500 from Alder, by rule 3. NOTES.md says that names that differ only in case are one
  borrower, as Société Générale and SOCIÉTÉ GÉNÉRALE are, and Großbank and GROSSBANK.
- **Seen:** `Excluded: Yapı Kredi`, and then a notice to YAPI KREDİ for 500, with exit code 0. It's
  the same for İş Bankası and İŞ BANKASI, and for Akbank Yatırım and AKBANK YATIRIM. Such books will
  be rare.

**6. Selling 100 shares on a book of thirty all-or-nothing loans takes over 12 GB.**

    awk 'BEGIN { print "loan,borrower,open_quantity,rebate_rate,lot_size"
      for (n = 1; n <= 30; n++) print "L" n ",Alder," 1000000 + n^7 * 7919 % 48999991 ",0.25,50000000"
    }' > book.csv
    printf 'load book.csv\nsell 100\n' | tmp/main    # Be ready to stop it.

- **Right:** L1's 1,007,919 shares, at once. Any one loan covers the sale, and that's the smallest.
  README.md does call this kind of book slow, but gives 2 s and 800 MB for forty loans.
- **Seen:** no answer when I stopped it at 12 GB, after 15 s. The first 25 loans took 2.5 GB. I had
  to stop two more at 12 GB: `sell 732,791,345`, whose only cover is the whole book, and `sell 100`
  with every rate at 0, where any cover loses nothing. A sale of one share more than the book took
  0.01 s.

### For the owner to decide
I saw each of these, and the review above has none of them.

**Rates.**
- One negative rebate rate refuses the whole book, and hard-to-borrow loans often have one.
- Low rates are recalled first. A desk that pays the rebate, and loads its rates as they are, gives
  up its best loans first. Only NOTES.md warns of that.

**An exclusion can miss.**
- These pairs are two borrowers, so excluding one by name leaves the other to be recalled: O'Neil
  and O’Neil, a plain and a non-breaking hyphen, SMBC and ＳＭＢＣ, and capitals that drop their
  accents, as in SOCIETE GENERALE or ΠΕΙΡΑΙΩΣ.
- README.md says that Space marks a borrower in the menu. But once you've typed part of a name, it's
  Tab, as the menu's hint says. `Bar`, Space, Enter and Enter end in "No borrower is excluded."

**Notices.**
- A notice's number is just its row. Sorting the file in a spreadsheet renumbers them, so `cancel 1`
  means another notice. A row that's pasted twice counts as two notices.
- If a spreadsheet has rewritten `written_at` as `1/7/2027 14:30`, a return dated 2026 for 2027 is
  accepted. Its shares are open again at once, though the book doesn't reflect them.
- The Written day is in UTC. A notice from 16:30 on 7 January in Los Angeles is dated the 8th, and
  a return on the 7th is refused.

**Scripts and terminals.**
- A script exits with 0 when its sale is uncovered, and when it ends at `write` with no answer, so
  that nothing is written.
- With `tmp/main | tee log` at a terminal, most proposals came out as a staircase, with figures
  under the wrong headings. The log itself is right.
- `write` hangs after the yes if the book is a named pipe.

**Speed.** README.md gives 0.3 to 0.5 s for 100,000 loans in ordinary lots. In lots of 1,000 they
took 6 s, both at one rate and at eleven. 5,000 loans at one rate in lots of 10,000 took 10 s and
2 GB. Forty loans at different rates, in lots of 1, 100 and 1,000,000, took over 15 s.
