# Reviews

## 2027-01-07, of commit aadb43f
I found three bugs: two slow sales, and one loan that's recalled twice.

### What I tried
All of it was on the built console, and went well except as listed below.
- Odd numbers, rates, dates, quoting and line endings, and 3,400 odd names through a write, a cut
  and a reload.
- Cuts at the edges of the lot rule, after returns, twice over, and on loans that don't fit.
- Files that were cut short, linked, or replaced during a question. Then 600 writes, cuts and
  returns by eight traders at once, where every share added up, and 60 cuts killed at random.
- At a terminal: the menu, history, pastes, typing ahead, Ctrl-C and a narrow window.
- 3,000 small books of up to a trillion shares against brute force, and the times of 1,280 drawn
  books of 3 to 100,000 loans.

### Bugs
**1. A sale on a book of three loans takes minutes.** On this book, type `sell 70,000,050`:

    loan,borrower,open_quantity,rebate_rate,lot_size
    L1,Alder,40000000,0.25,10000000
    L2,Birch,25000000,0.25,100
    L3,Cedar,18000000,0.25,1

- **Right:** "Covered exactly" at once, as with all of L1 and L2 and 5,000,050 of L3. There's one
  rate, so any exact cover is the best. No loan is all-or-nothing, and the book is none of the slow
  kinds that README.md lists.
- **Seen:** no answer in 280 s, when I stopped it at 1.4 GB. With L1 in lots of 1,000,000 and L2 at
  17,000,000 shares, `sell 60,000,050` took 17 s, and even `sell 150` took 4 s. With L1 in lots of
  100 as well, the larger sale took 0.01 s.
- Smaller lots show it too. Drawn books of 16 to 25 loans, with up to 5 million shares each, lots of
  1 to 100,000 and three rates, took up to 5 s. One of 233 loans, in lots of up to 10,000, took 9 s.

**2. Excluding a borrower turns a quick sale into 37 s and 5 GB.**

    awk 'BEGIN { print "loan,borrower,open_quantity,rebate_rate,lot_size"
      for (n = 1; n <= 20; n++) print "A" n ",Alder," 1000000 + n^5 * 7919 % 3999971 ",0.25,5000000"
      for (n = 1; n <= 200; n++) print "B" n ",Birch,1000,0.25,1" }' > book.csv
    printf 'load book.csv\nexclude Birch\nsell 10,000,000\n' | tmp/main

- **Right:** 10,000,939 shares, in under a second. README.md says that "a book of single shares with
  up to twenty all-or-nothing loans is quick, whatever its quantities and rates". With Birch's rows
  deleted, that same answer takes 0.24 s and 88 MB. With nobody excluded, the sale takes 0.04 s.
- **Seen:** the right answer, after 37 s and 4,954 MB. With 20 loans to Birch it took 4 s and
  623 MB, so each excluded loan adds about 24 MB. It's the same with no exclusion, if Birch's loans
  have 0 shares open.

**3. A loan is recalled twice if its id looks the same, but its accent is encoded differently.**
The book has é as one character, and the notice has it as e and a combining accent:

    printf 'loan,borrower,open_quantity,rebate_rate,lot_size,as_of\n' > book.csv
    printf '\303\2511,Alder,950,1,100,2027-01-06\n' >> book.csv
    printf 'written_at,loan,borrower,quantity\n' > book.notices.csv
    printf '2027-01-07T00:00:00Z,e\314\2011,Alder,900\n' >> book.notices.csv
    printf 'load book.csv\nsell 900\nwrite\ny\n' | tmp/main

- **Right:** no second notice for 900, by rules 1 and 10. TICKET.md settles that "a loan whose id
  only looks the same has nothing open". Borrowers' names that differ so are already one borrower.
- **Seen:** `Check loan é1: its notices don't fit the book.`, but é1 has 950 open. The notice is
  written and the exit code is 0, so 1,800 shares are due on a loan of 950. Such ids will be rare.

### For the owner to decide
I saw each of these. Most are deliberate, but each could hurt. Unless it says otherwise, the loan
has 950 shares in lots of 100.

**Shares that are due can be recalled again.** With 900 due, a second notice for 900 is written if:
- The book is a symbolic link that's pointed at each day's file. The trader always types the same
  name, but each day starts with no notices. A hard link or a copy starts with none too.
- The notices file is a symbolic link whose target was moved. It's taken for no notices.
- The notices file has lost that whole line.
- The loan's id has changed in case, or lost its leading zeros, as a spreadsheet would do to
  `00123`, and the book is dated. Only this one warns, with "Check loan", and a script still goes on.

**The lot rule for cuts is stricter than the ticket in some places, and loose in others.**
- The ticket takes any number of due shares. But of a notice for all 950, `cancel 1 100` is refused.
  So is `cancel 1 70` of a notice for 900 with 130 returned, though it would leave 700 due.
- Recall 900, then the last 50, and then `cancel 1`. Notice 2 still asks for 50 while 900 are open,
  which is neither whole lots nor the remainder. Nothing says so.
- If a dated book lacks the loan, `cancel 1 7` is accepted and leaves 893 due.
- If the book has shrunk to 850 with 900 due, `cancel 1 100` opens 50 shares, and not 100.

**Mistakes that aren't caught.**
- A return dated 2072 for 2027 is accepted and can't be undone, so its shares stay taken off. An
  `as_of` of 2072 is accepted too, and then shares that came back today are offered again.
- A return that isn't recorded is taken off twice. With 300 back and 700 in the book, a sale of 700
  is called uncovered by 300.
- A book that loses its last digit has lots of 10 for 100, and a notice for 130 is written.
- A script that's run twice recalls for its sale twice.
- At a terminal with the output sent to a file, `write` asks and writes, though the proposal never
  appeared on the screen.
