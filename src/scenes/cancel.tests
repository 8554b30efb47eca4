// `cancel`: withdrawing all of a notice, or cutting it. settle.tests has what it shares with
// `returned`.
import server/scenarios { CommandResult, read_file }
import ./console { race_to_save, session }
import ./fixtures {
  notices, recorded, redraw_two_loans, with_book, with_records, with_two_notices, write_book,
  write_dated_book, write_notices, write_records,
}

test "cancelled shares are open again at once" with scenarios {
  with_book(() => {
    write_book("""
      L1,Alder Bank,1000,0.10,100
      L2,Birch,2000,0.25,500
      L3,Cedar,600,0.90,100
      """)
    script = "notices\nsell 1500\nwrite\ny\nsell 800\ncancel 1\nn\ncancel 1\ny\n"
      + "write\ny\nexclude Birch\ncancel 2\ny\nbook\ncancel 1\ny\n"
    expect session(script) == CommandResult {
      exit_code: 1,
      stderr: "error: notice 1 has no shares due\n",
      stdout: """
        Loaded 3 loans, 3,600 shares open.
        No notices.
        Selling 1,500 with 0 on hand: the shortfall is 1,500 shares.
        Loan  Borrower     Open  Lot   Rate  Recall  Rebate lost
        L1    Alder Bank  1,000  100   0.1%   1,000            1
        L2    Birch       2,000  500  0.25%     500         1.25
        Recalling 1,500 shares loses 2.25 of rebate a year for each 1.00 of share price.
        Covered exactly.
        Write 2 recall notices for 1,500 shares? [y/N]
        Wrote 2 recall notices to book.notices.csv.
        Selling 800 with 0 on hand: the shortfall is 800 shares.
        Loan  Borrower   Open  Lot   Rate  Recall  Rebate lost
        L2    Birch     1,500  500  0.25%   1,000          2.5
        Recalling 1,000 shares loses 2.5 of rebate a year for each 1.00 of share price.
        Covered, with 200 shares to spare.
        Cancel 1,000 shares of notice 1 to Alder Bank? [y/N]
        Nothing was recorded.
        Cancel 1,000 shares of notice 1 to Alder Bank? [y/N]
        Notice 1 has 0 shares due.
        Selling 800 with 0 on hand: the shortfall is 800 shares.
        Loan  Borrower     Open  Lot  Rate  Recall  Rebate lost
        L1    Alder Bank  1,000  100  0.1%     800          0.8
        Recalling 800 shares loses 0.8 of rebate a year for each 1.00 of share price.
        Covered exactly.
        Write 1 recall notice for 800 shares? [y/N]
        Wrote 1 recall notice to book.notices.csv.
        Excluded: Birch
        Cancel 500 shares of notice 2 to Birch? [y/N]
        Notice 2 has 0 shares due.
        Loan  Borrower     Open  Lot   Rate
        L1    Alder Bank    200  100   0.1%
        L2    Birch       2,000  500  0.25%
        L3    Cedar         600  100   0.9%
        3 loans, 2,800 shares open.

        """,
    }
  })
}

test "a cut changes only its notice's cancelled shares" with scenarios {
  with_records(() => {
    expect session("cancel 1 100\ny\n").stdout.ends_with("""
      Cancel 100 shares of notice 1 to Alder? [y/N]
      Notice 1 has 200 shares due.

      """)
    expect read_file("book.notices.csv") == recorded.replace("2026-03-03,0", "2026-03-03,100")
  })
}

test "a notice is cut several times, and the rest is returned" with scenarios {
  with_two_notices(5000, () => {
    redraw_two_loans(5000, "2026-03-02")
    expect session("cancel 1 1,000\nn\ncancel 1 1,000\ny\nnotices\nbook\n") == CommandResult {
      stdout: """
        Loaded 2 loans, 4,000 shares open.
        That's after 5,000 shares already recalled in book.notices.csv.
        Cancel 1,000 shares of notice 1 to Alder Bank? [y/N]
        Nothing was recorded.
        Cancel 1,000 shares of notice 1 to Alder Bank? [y/N]
        Notice 1 has 2,000 shares due.
        Notice  Written     Loan  Borrower       Recalled  Returned  Cancelled    Due
        1       2026-03-02  L1    Alder Bank        3,000         0      1,000  2,000
        2       2026-03-02  L2    Birch Capital     2,000         0          0  2,000
        4,000 shares due.
        Loan  Borrower        Open  Lot   Rate
        L1    Alder Bank     3,000  100   0.1%
        L2    Birch Capital  2,000  500  0.25%
        2 loans, 5,000 shares open.

        """,
    }

    script = "cancel 1 300\ny\nreturned 1 1200 on 2026-03-03\ny\ncancel 1 200\ny\n"
      + "notices\ncancel 1 400\ny\n"
    expect session(script) == CommandResult {
      exit_code: 1,
      stderr: "error: notice 1 has only 300 shares due\n",
      stdout: """
        Loaded 2 loans, 5,000 shares open.
        That's after 4,000 shares already recalled in book.notices.csv.
        Cancel 300 shares of notice 1 to Alder Bank? [y/N]
        Notice 1 has 1,700 shares due.
        Record 1,200 shares of notice 1 as returned by Alder Bank on 2026-03-03? [y/N]
        Notice 1 has 500 shares due.
        Cancel 200 shares of notice 1 to Alder Bank? [y/N]
        Notice 1 has 300 shares due.
        Notice  Written     Loan  Borrower       Recalled  Returned  Cancelled    Due
        1       2026-03-02  L1    Alder Bank        3,000     1,200      1,500    300
        2       2026-03-02  L2    Birch Capital     2,000         0          0  2,000
        2,300 shares due.

        """,
    }

    redraw_two_loans(3800, "2026-03-03")
    next_day = "returned 1 on 2026-03-04\ny\ncancel 2 2000\ny\nnotices\nbook\n"
    expect session(next_day) == CommandResult {
      stdout: """
        Loaded 2 loans, 5,500 shares open.
        That's after 2,300 shares already recalled in book.notices.csv.
        Record 300 shares of notice 1 as returned by Alder Bank on 2026-03-04? [y/N]
        Notice 1 has 0 shares due.
        Cancel 2,000 shares of notice 2 to Birch Capital? [y/N]
        Notice 2 has 0 shares due.
        Notice  Written     Loan  Borrower       Recalled  Returned  Cancelled  Due
        1       2026-03-02  L1    Alder Bank        3,000     1,500      1,500    0
        2       2026-03-02  L2    Birch Capital     2,000         0      2,000    0
        0 shares due.
        Loan  Borrower        Open  Lot   Rate
        L1    Alder Bank     3,500  100   0.1%
        L2    Birch Capital  4,000  500  0.25%
        2 loans, 7,500 shares open.

        """,
    }
  })
}

test "each cut proposes the pending sale again" with scenarios {
  with_two_notices(3000, () => {
    expect session("sell 1000\ncancel 1 600\ny\ncancel 1 400\ny\nwrite\nn\n") == CommandResult {
      stdout: """
        Loaded 2 loans, 2,000 shares open.
        That's after 5,000 shares already recalled in book.notices.csv.
        Selling 1,000 with 0 on hand: the shortfall is 1,000 shares.
        Loan  Borrower        Open  Lot   Rate  Recall  Rebate lost
        L2    Birch Capital  2,000  500  0.25%   1,000          2.5
        Recalling 1,000 shares loses 2.5 of rebate a year for each 1.00 of share price.
        Covered exactly.
        Cancel 600 shares of notice 1 to Alder Bank? [y/N]
        Notice 1 has 2,400 shares due.
        Selling 1,000 with 0 on hand: the shortfall is 1,000 shares.
        Loan  Borrower        Open  Lot   Rate  Recall  Rebate lost
        L1    Alder Bank       600  100   0.1%     500          0.5
        L2    Birch Capital  2,000  500  0.25%     500         1.25
        Recalling 1,000 shares loses 1.75 of rebate a year for each 1.00 of share price.
        Covered exactly.
        Cancel 400 shares of notice 1 to Alder Bank? [y/N]
        Notice 1 has 2,000 shares due.
        Selling 1,000 with 0 on hand: the shortfall is 1,000 shares.
        Loan  Borrower     Open  Lot  Rate  Recall  Rebate lost
        L1    Alder Bank  1,000  100  0.1%   1,000            1
        Recalling 1,000 shares loses 1 of rebate a year for each 1.00 of share price.
        Covered exactly.
        Write 1 recall notice for 1,000 shares? [y/N]
        No notices were written.

        """,
    }
  })
}

test "an excluded borrower's notice can be cut, and the borrower stays excluded" with scenarios {
  with_two_notices(3400, () => {
    script = "exclude Birch Capital\nsell 700\ncancel 2 500\ny\ncancel 2\ny\nbook\n"
    expect session(script) == CommandResult {
      stdout: """
        Loaded 2 loans, 2,400 shares open.
        That's after 5,000 shares already recalled in book.notices.csv.
        Excluded: Birch Capital
        Excluded: Birch Capital
        Selling 700 with 0 on hand: the shortfall is 700 shares.
        Loan  Borrower    Open  Lot  Rate  Recall  Rebate lost
        L1    Alder Bank   400  100  0.1%     400          0.4
        Recalling 400 shares loses 0.4 of rebate a year for each 1.00 of share price.
        UNCOVERED: 300 shares.
        Cancel 500 shares of notice 2 to Birch Capital? [y/N]
        Notice 2 has 1,500 shares due.
        Selling 700 with 0 on hand: the shortfall is 700 shares.
        Loan  Borrower    Open  Lot  Rate  Recall  Rebate lost
        L1    Alder Bank   400  100  0.1%     400          0.4
        Recalling 400 shares loses 0.4 of rebate a year for each 1.00 of share price.
        UNCOVERED: 300 shares.
        Cancel 1,500 shares of notice 2 to Birch Capital? [y/N]
        Notice 2 has 0 shares due.
        Selling 700 with 0 on hand: the shortfall is 700 shares.
        Loan  Borrower    Open  Lot  Rate  Recall  Rebate lost
        L1    Alder Bank   400  100  0.1%     400          0.4
        Recalling 400 shares loses 0.4 of rebate a year for each 1.00 of share price.
        UNCOVERED: 300 shares.
        Loan  Borrower        Open  Lot   Rate
        L1    Alder Bank       400  100   0.1%
        L2    Birch Capital  4,000  500  0.25%
        2 loans, 4,400 shares open.

        """,
    }
  })
}

test "a cut of no shares or of two numbers changes nothing" with scenarios {
  with_two_notices(5000, () => {
    expect session("cancel 2 0\ny\n") == CommandResult {
      exit_code: 1,
      stderr: "error: notice 2 can't have 0 shares cancelled\n",
      stdout: """
        Loaded 2 loans, 4,000 shares open.
        That's after 5,000 shares already recalled in book.notices.csv.

        """,
    }

    expect session("notices\ncancel 2 500 600\ny\n") == CommandResult {
      exit_code: 1,
      stderr: "error: usage: cancel NOTICE [SHARES]\n",
      stdout: """
        Loaded 2 loans, 4,000 shares open.
        That's after 5,000 shares already recalled in book.notices.csv.
        Notice  Written     Loan  Borrower       Recalled  Returned  Cancelled    Due
        1       2026-03-02  L1    Alder Bank        3,000         0          0  3,000
        2       2026-03-02  L2    Birch Capital     2,000         0          0  2,000
        5,000 shares due.

        """,
    }
  })
}

test "a cut opens no shares that the book doesn't have" with scenarios {
  with_two_notices(5000, () => {
    redraw_two_loans(2500, "2026-03-02")
    first = session("cancel 1 400\ny\nbook\n").stdout
    expect first.contains("Check loan L1") and first.contains("\nL1    Alder Bank         0  100")
    expect session("cancel 1 400\ny\nbook\n").stdout.contains("\nL1    Alder Bank       300  100")
  })
}

test "a cut may leave a loan's entire remainder, and returned shares count toward its lots"
    with scenarios {
  with_book(() => {
    write_dated_book("""
      L1,Alder,250,0.1,100,2026-03-02
      L2,Birch,5000,0.2,100,2026-03-02
      """)
    write_records("""
      2026-03-02T14:05:09Z,L1,Alder,300,,0
      2026-03-02T14:05:09Z,L2,Birch,3000,30 on 2026-03-03 and 100 on 2026-03-04,0
      """)
    script = "cancel 1 50\ny\ncancel 2 100\ny\nnotices\nbook\ncancel 2 70\ny\n"
    expect session(script) == CommandResult {
      exit_code: 1,
      stderr: "error: notice 2 would be left recalling 2,830 shares, which isn't whole lots of 100\n",
      stdout: """
        Loaded 2 loans, 2,000 shares open.
        That's after 3,250 shares already recalled in book.notices.csv.
        Check loan L1: its notices don't fit the book.
        Cancel 50 shares of notice 1 to Alder? [y/N]
        Notice 1 has 250 shares due.
        Cancel 100 shares of notice 2 to Birch? [y/N]
        Notice 2 has 2,770 shares due.
        Notice  Written     Loan  Borrower  Recalled  Returned  Cancelled    Due
        1       2026-03-02  L1    Alder          300         0         50    250
        2       2026-03-02  L2    Birch        3,000       130        100  2,770
        3,020 shares due.
        Loan  Borrower   Open  Lot  Rate
        L1    Alder         0  100  0.1%
        L2    Birch     2,100  100  0.2%
        2 loans, 2,100 shares open.

        """,
    }
  })
}

test "a cut goes by the lot of every loan that looks the same, and by none if there's no such loan"
    with scenarios {
  with_book(() => {
    write_dated_book("""
      0123,Alder,1000,0.1,100,2026-12-08
      123,Alder,1000,0.2,250,2026-12-08
      L7,Birch,400,0.3,100,2026-12-08
      """)
    write_notices("""
      2026-12-07T10:00:00Z,00123,Alder,1000
      2026-12-07T10:00:00Z,L007,Birch,300
      """)
    script = "book\ncancel 2 37\ny\ncancel 1 500\ny\ncancel 1 100\ny\n"
    expect session(script) == CommandResult {
      exit_code: 1,
      stderr: "error: notice 1 would be left recalling 400 shares, which isn't whole lots of 250\n",
      stdout: """
        Loaded 3 loans, 400 shares open.
        That's after 2,000 shares already recalled in book.notices.csv.
        Check loan 00123: its notices don't fit the book.
        Check loan L007: its notices don't fit the book.
        Loan  Borrower  Open  Lot  Rate
        0123  Alder        0  100  0.1%
        123   Alder        0  250  0.2%
        L7    Birch      400  100  0.3%
        3 loans, 400 shares open.
        Cancel 37 shares of notice 2 to Birch? [y/N]
        Notice 2 has 263 shares due.
        Cancel 500 shares of notice 1 to Alder? [y/N]
        Notice 1 has 500 shares due.

        """,
    }
  })
}

test "of two cuts of one notice at once, only one is recorded" with scenarios {
  with_records(() => {
    cut = ("cancel 1 100\r", "Cancel 100 shares of notice 1")
    _ = race_to_save(cut, cut, "Notice 1 has 200 shares due.")
    expect notices()[1] == "L1,Alder,400,100 on 2026-03-03,100"
  })
}
