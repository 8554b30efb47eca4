// `sell`: the proposal that a trader sees. The tests of the search itself are beside its code.
import server/scenarios { CommandResult, run_command, write_file }
import ./console { session, typed_session }
import ./fixtures { header, loaded, with_book, write_book }

test "proposes recalls for a sale" with scenarios {
  with_book(() => {
    expect session("sell 1,500 have 330\n") == CommandResult {
      stdout: loaded + """
        Selling 1,500 with 330 on hand: the shortfall is 1,170 shares.
        Loan  Borrower   Open    Lot   Rate  Recall  Rebate lost
        L1    Alder       950    100   0.1%     200          0.2
        L2    Birch     5,000  1,000  0.11%   1,000          1.1
        Recalling 1,200 shares loses 1.3 of rebate a year for each 1.00 of share price.
        Covered, with 30 shares to spare.

        """,
    }
  })
}

test "states what's uncovered, or that nothing is needed" with scenarios {
  with_book(() => {
    expect session("sell 9000").stdout.ends_with("\nUNCOVERED: 1,050 shares.\n")
    expect session("sell 7950").stdout.ends_with("\nCovered exactly.\n")
    expect session("sell 5 have 9").stdout.ends_with("0 shares.\nNo recalls.\nCovered exactly.\n")
  })
}

test "an empty book leaves all of a sale uncovered" with scenarios {
  with_book(() => {
    write_file("book.csv", header)
    result = typed_session("exclude\nsell 5\nwrite\nload")
    expect result.stdout.ends_with("No recalls.\nUNCOVERED: 5 shares.\n")
    expect result.stderr == """
      error: the book has no borrowers
      error: the proposal has no recalls
      error: usage: load FILE

      """
  })
}

test "the largest amounts are printed exactly" with scenarios {
  with_book(() => {
    write_book("L1,Alder,1000000000000,99.9999,1\n")
    expect session("sell 999,999,999,999").stdout.ends_with("""
      Recalling 999,999,999,999 shares loses 999,998,999,999.000001 of rebate a year for each 1.00 of share price.
      Covered exactly.

      """)
  })
}

test "a sale on large lots, lots of 100 and single shares is covered exactly" with scenarios {
  with_book(() => {
    write_book("""
      L1,Alder,40000000,0.25,10000000
      L2,Birch,25000000,0.25,100
      L3,Cedar,18000000,0.25,1
      """)
    expect session("sell 50\nsell 82,999,950\n") == CommandResult {
      stdout: """
        Loaded 3 loans, 83,000,000 shares open.
        Selling 50 with 0 on hand: the shortfall is 50 shares.
        Loan  Borrower        Open  Lot   Rate  Recall  Rebate lost
        L3    Cedar     18,000,000    1  0.25%      50        0.125
        Recalling 50 shares loses 0.125 of rebate a year for each 1.00 of share price.
        Covered exactly.
        Selling 82,999,950 with 0 on hand: the shortfall is 82,999,950 shares.
        Loan  Borrower        Open         Lot   Rate      Recall  Rebate lost
        L1    Alder     40,000,000  10,000,000  0.25%  40,000,000      100,000
        L2    Birch     25,000,000         100  0.25%  25,000,000       62,500
        L3    Cedar     18,000,000           1  0.25%  17,999,950   44,999.875
        Recalling 82,999,950 shares loses 207,499.875 of rebate a year for each 1.00 of share price.
        Covered exactly.

        """,
    }
  })
}

test "loans at 0% supply the fewest shares that cover a sale" with scenarios {
  with_book(() => {
    write_book("""
      L1,Alder,5000000,0,1000000
      L2,Birch,1000,0,100
      L3,Cedar,10,1,1
      """)
    expect session("sell 900\nsell 1,000,050\nsell 1,005\n") == CommandResult {
      stdout: """
        Loaded 3 loans, 5,001,010 shares open.
        Selling 900 with 0 on hand: the shortfall is 900 shares.
        Loan  Borrower   Open  Lot  Rate  Recall  Rebate lost
        L2    Birch     1,000  100    0%     900            0
        Recalling 900 shares loses 0 of rebate a year for each 1.00 of share price.
        Covered exactly.
        Selling 1,000,050 with 0 on hand: the shortfall is 1,000,050 shares.
        Loan  Borrower       Open        Lot  Rate     Recall  Rebate lost
        L1    Alder     5,000,000  1,000,000    0%  1,000,000            0
        L2    Birch         1,000        100    0%        100            0
        Recalling 1,000,100 shares loses 0 of rebate a year for each 1.00 of share price.
        Covered, with 50 shares to spare.
        Selling 1,005 with 0 on hand: the shortfall is 1,005 shares.
        Loan  Borrower       Open        Lot  Rate     Recall  Rebate lost
        L1    Alder     5,000,000  1,000,000    0%  1,000,000            0
        Recalling 1,000,000 shares loses 0 of rebate a year for each 1.00 of share price.
        Covered, with 998,995 shares to spare.

        """,
    }
  })
}

test "loans at 0% supply the fewest shares that complete another loan's cover" with scenarios {
  with_book(() => {
    write_book("""
      L1,Alder,100,0,100
      L2,Birch,1000,0,1000
      L3,Cedar,5000,1,5000
      """)
    expect session("sell 5,050\n") == CommandResult {
      stdout: """
        Loaded 3 loans, 6,100 shares open.
        Selling 5,050 with 0 on hand: the shortfall is 5,050 shares.
        Loan  Borrower   Open    Lot  Rate  Recall  Rebate lost
        L1    Alder       100    100    0%     100            0
        L3    Cedar     5,000  5,000    1%   5,000           50
        Recalling 5,100 shares loses 50 of rebate a year for each 1.00 of share price.
        Covered, with 50 shares to spare.

        """,
    }
  })
}

// Each book has one rate, so other covers lose just as much.
test "where covers tie, each book gets the same one as before" with scenarios {
  with_book(() => {
    write_file(
      "lots.csv",
      """
        {header}
        L1,Alder,1000,0.25,100
        L2,Birch,3000,0.25,100
        L3,Cedar,2050,0.25,100
        """,
    )
    write_file(
      "singles.csv",
      """
        {header}
        L1,Alder,700,0.25,700
        L2,Birch,400,0.25,1
        L3,Cedar,900,0.25,1
        """,
    )
    write_file(
      "large.csv",
      """
        {header}
        L1,Alder,40000000,0.25,10000000
        L2,Birch,25000000,0.25,100
        L3,Cedar,18000000,0.25,1
        """,
    )
    write_file(
      "blocks.csv",
      """
        {header}
        L1,Alder,40000000,0.25,10000000
        L2,Birch,25000000,0.25,100
        """,
    )
    script = "load lots.csv\nsell 3,500\nload singles.csv\nsell 1,000\n"
      + "load large.csv\nsell 70,000,050\nload blocks.csv\nsell 30,000,050\n"
    expect run_command("", input: script) == CommandResult {
      stdout: """
        Loaded 3 loans, 6,050 shares open.
        Selling 3,500 with 0 on hand: the shortfall is 3,500 shares.
        Loan  Borrower   Open  Lot   Rate  Recall  Rebate lost
        L2    Birch     3,000  100  0.25%   3,000          7.5
        L3    Cedar     2,050  100  0.25%     500         1.25
        Recalling 3,500 shares loses 8.75 of rebate a year for each 1.00 of share price.
        Covered exactly.
        Loaded 3 loans, 2,000 shares open.
        Selling 1,000 with 0 on hand: the shortfall is 1,000 shares.
        Loan  Borrower  Open  Lot   Rate  Recall  Rebate lost
        L2    Birch      400    1  0.25%     100         0.25
        L3    Cedar      900    1  0.25%     900         2.25
        Recalling 1,000 shares loses 2.5 of rebate a year for each 1.00 of share price.
        Covered exactly.
        Loaded 3 loans, 83,000,000 shares open.
        Selling 70,000,050 with 0 on hand: the shortfall is 70,000,050 shares.
        Loan  Borrower        Open         Lot   Rate      Recall  Rebate lost
        L1    Alder     40,000,000  10,000,000  0.25%  40,000,000      100,000
        L2    Birch     25,000,000         100  0.25%  25,000,000       62,500
        L3    Cedar     18,000,000           1  0.25%   5,000,050   12,500.125
        Recalling 70,000,050 shares loses 175,000.125 of rebate a year for each 1.00 of share price.
        Covered exactly.
        Loaded 2 loans, 65,000,000 shares open.
        Selling 30,000,050 with 0 on hand: the shortfall is 30,000,050 shares.
        Loan  Borrower        Open         Lot   Rate      Recall  Rebate lost
        L1    Alder     40,000,000  10,000,000  0.25%  10,000,000       25,000
        L2    Birch     25,000,000         100  0.25%  20,000,100    50,000.25
        Recalling 30,000,100 shares loses 75,000.25 of rebate a year for each 1.00 of share price.
        Covered, with 50 shares to spare.

        """,
    }
  })
}
