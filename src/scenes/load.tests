// `load` and `book`: reading a book and its notices, and what the notices leave open.
import server/scenarios { CommandResult, read_file, read_file_bytes, run_command, write_file }
import ./console { session }
import ./fixtures {
  book, header, loaded, notices_header, recorded, with_book, write_book, write_dated_book,
  write_notices, write_records,
}

fn expect_cut_short(result: CommandResult) {
  expect result.exit_code == 1 and result.stdout == ""
  expect result.stderr.contains("book.notices.csv: ")
    and result.stderr.contains("may have been cut short")
}

test "shows the book" with scenarios {
  with_book(() => {
    expect session("book\n") == CommandResult {
      stdout: loaded + """
        Loan  Borrower   Open    Lot   Rate
        L1    Alder       950    100   0.1%
        L2    Birch     5,000  1,000  0.11%
        L3    Cedar     2,000    100   2.5%
        3 loans, 7,950 shares open.

        """,
    }
  })
}

test "a spreadsheet's book loads, and one negative rate refuses another" with scenarios {
  with_book(() => {
    write_file(
      "my book.csv",
      "\u{feff}Borrower, Loan,lot_size,Rebate_Rate,open_quantity\r\n"
        + "\"Alder, Inc\", L1 ,100,1.25%,\"2,550\"\r\n\r\nBirch,L2,1,0.0001,30",
    )
    write_file("bad.csv", "{header}\nL1,Alder,100,0.1,100\nL2,Birch,100,-0.25,100\n")
    script = "load my book.csv\nbook\nsell 2,531\nload bad.csv\nbook\n"
    expect run_command("", input: script) == CommandResult {
      exit_code: 1,
      stderr: "error: bad.csv: line 3: rebate_rate must be a percentage from 0 to 100, with at most 4 decimals\n",
      stdout: """
        Loaded 2 loans, 2,580 shares open.
        Loan  Borrower     Open  Lot     Rate
        L1    Alder, Inc  2,550  100    1.25%
        L2    Birch          30    1  0.0001%
        2 loans, 2,580 shares open.
        Selling 2,531 with 0 on hand: the shortfall is 2,531 shares.
        Loan  Borrower     Open  Lot   Rate  Recall  Rebate lost
        L1    Alder, Inc  2,550  100  1.25%   2,550       31.875
        Recalling 2,550 shares loses 31.875 of rebate a year for each 1.00 of share price.
        Covered, with 19 shares to spare.

        """,
    }
  })
}

test "a book of two days is refused" with scenarios {
  with_book(() => {
    write_dated_book("""
      L1,Alder Bank,1000,0.10,100,2026-03-02
      L2,Birch,2000,0.25,500,2026-03-03
      """)
    refused = session("book\n")
    expect refused.exit_code == 1 and refused.stdout == ""
    expect refused.stderr.contains("as_of")
  })
}

test "a return that the book reflects isn't taken off again" with scenarios {
  with_book(() => {
    write_records("""
      2026-03-02T14:05:09Z,L1,Alder,300,300 on 2026-03-04,0
      """)
    write_dated_book("L1,Alder,1000,0.10,100,2026-03-03\n")
    expect session("").stdout == """
      Loaded 1 loan, 700 shares open.
      That's after 300 shares already recalled in book.notices.csv.

      """
    write_dated_book("L1,Alder,700,0.10,100,2026-03-04\n")
    expect session("").stdout == "Loaded 1 loan, 700 shares open.\n"
  })
}

test "notices that don't fit refuse an undated book, and are pointed out in a dated one"
    with scenarios {
  with_book(() => {
    write_notices(",L\u{1b},Birch,5\n,L1,Alder,951")
    refused = session("")
    expect refused.exit_code == 1 and refused.stdout == ""
    expect refused.stderr.ends_with(
      "loan L\u{fffd} isn't in the book. If the book already reflects returned shares, give it an as_of column\n"
    )
    checks = """
      Check loan L\u{fffd}: its notices don't fit the book.
      Check loan L1: its notices don't fit the book.

      """
    write_dated_book("L1,Alder,950,0.10,100,2026-03-04\n")
    expect session("").stdout
      == "Loaded 1 loan, 0 shares open.\nThat's after 950 shares already recalled in book.notices.csv.\n{checks}"
    write_dated_book("")
    expect session("").stdout == "Loaded 0 loans, 0 shares open.\n{checks}"
  })
}

test "a loan whose id has lost its zeros has nothing open until its notice is cancelled"
    with scenarios {
  with_book(() => {
    write_dated_book("""
      123,Alder,950,1,100,2026-12-08
      124,Birch,1000,2,100,2026-12-08
      """)
    write_notices("""
      2026-12-07T10:00:00Z,00123,Alder,900
      """)
    expect session("book\nsell 900\ncancel 1\ny\n") == CommandResult {
      stdout: """
        Loaded 2 loans, 1,000 shares open.
        That's after 950 shares already recalled in book.notices.csv.
        Check loan 00123: its notices don't fit the book.
        Loan  Borrower   Open  Lot  Rate
        123   Alder         0  100    1%
        124   Birch     1,000  100    2%
        2 loans, 1,000 shares open.
        Selling 900 with 0 on hand: the shortfall is 900 shares.
        Loan  Borrower   Open  Lot  Rate  Recall  Rebate lost
        124   Birch     1,000  100    2%     900           18
        Recalling 900 shares loses 18 of rebate a year for each 1.00 of share price.
        Covered exactly.
        Cancel 900 shares of notice 1 to Alder? [y/N]
        Notice 1 has 0 shares due.
        Selling 900 with 0 on hand: the shortfall is 900 shares.
        Loan  Borrower  Open  Lot  Rate  Recall  Rebate lost
        123   Alder      950  100    1%     900            9
        Recalling 900 shares loses 9 of rebate a year for each 1.00 of share price.
        Covered exactly.

        """,
    }
  })
}

test "a loan whose id has changed in case, or in how an accent is encoded, has nothing open"
    with scenarios {
  with_book(() => {
    write_dated_book("""
      l1,Alder,950,1,100,2026-12-08
      é2,Birch,950,2,100,2026-12-08
      L3,Cedar,500,3,100,2026-12-08
      """)
    write_notices("""
      2026-12-07T10:00:00Z,L1,Alder,900
      2026-12-07T10:00:00Z,e\u{301}2,Birch,900
      """)
    expect session("book\nsell 900\n") == CommandResult {
      stdout: """
        Loaded 3 loans, 500 shares open.
        That's after 1,900 shares already recalled in book.notices.csv.
        Check loan L1: its notices don't fit the book.
        Check loan e\u{301}2: its notices don't fit the book.
        Loan  Borrower  Open  Lot  Rate
        l1    Alder        0  100    1%
        é2    Birch        0  100    2%
        L3    Cedar      500  100    3%
        3 loans, 500 shares open.
        Selling 900 with 0 on hand: the shortfall is 900 shares.
        Loan  Borrower  Open  Lot  Rate  Recall  Rebate lost
        L3    Cedar      500  100    3%     500           15
        Recalling 500 shares loses 15 of rebate a year for each 1.00 of share price.
        UNCOVERED: 400 shares.

        """,
    }
  })
}

test "a notice with a loan's exact id leaves alone the loans that look the same" with scenarios {
  with_book(() => {
    write_dated_book("""
      0123,Alder,300,1,100,2026-12-08
      123,Alder,300,2,100,2026-12-08
      L1,Birch,500,3,100,2026-12-08
      l1,Birch,500,4,100,2026-12-08
      """)
    write_notices("""
      2026-12-07T10:00:00Z,123,Alder,100
      2026-12-07T10:00:00Z,L1,Birch,900
      """)
    expect session("book\n") == CommandResult {
      stdout: """
        Loaded 4 loans, 1,000 shares open.
        That's after 600 shares already recalled in book.notices.csv.
        Check loan L1: its notices don't fit the book.
        Loan  Borrower  Open  Lot  Rate
        0123  Alder      300  100    1%
        123   Alder      200  100    2%
        L1    Birch        0  100    3%
        l1    Birch      500  100    4%
        4 loans, 1,000 shares open.

        """,
    }
  })
}

test "damaged notices stop the book from loading" with scenarios {
  with_book(() => {
    write_notices(",L1,Alder,lots")
    expect session("").stderr
      .ends_with("book.notices.csv: line 2: quantity must be a number of shares\n")
    write_file("book.notices.csv", [0xff, '\n'])
    expect session("").stderr.contains("book.notices.csv: ")
      and session("").stderr.contains("UTF-8")
  })
}

test "a notice that lost its last digits doesn't free the rest of its loan" with scenarios {
  cut = "{notices_header}\n2027-01-07T13:47:53.507598Z,L-101,Alder Bank,95"
  with_book(() => {
    write_book("L-101,Alder Bank,9550,0.10,100\nL-102,Birch Capital,50000,0.15,5000\n")
    write_file("book.notices.csv", cut)
    expect_cut_short(session("sell 9400\n"))
    expect read_file("book.notices.csv") == cut
  })
}

// The cut may leave nothing, or fall inside a quoted name, a character or a CR LF.
test "notices that are cut at any byte only load if whole lines are left" with scenarios {
  line_break = each("\n", "\r\n")
  with_book(() => {
    write_file("book.csv", book.replace("Birch", "\"Société, SA\""))
    expect session("sell 1170\nwrite\ny\n").exit_code == 0
    whole = (read_file("book.notices.csv") else panic("it was written")).replace("\n", line_break)
    for size in 0..=whole.size {
      left = whole.bytes[..size]
      write_file("book.notices.csv", left)
      result = session("")
      if left.last() == '\n' {
        open = ["7,950", "7,750", "6,750"][left.count(byte => byte == '\n') - 1]
        expect result.exit_code == 0 and result.stdout.starts_with("Loaded 3 loans, {open} shares")
      } else {
        expect_cut_short(result)
      }

      expect read_file_bytes("book.notices.csv") == left
    }
  })
}

test "records that are cut at any byte only load if whole lines are left" with scenarios {
  with_book(() => {
    for size in 0..=recorded.size {
      left = recorded[..size]
      write_file("book.notices.csv", left)
      if left.ends_with("\n") {
        open = ["7,950", "7,550", "7,550"][left.count("\n") - 1]
        expect session("").stdout.starts_with("Loaded 3 loans, {open} shares")
      } else {
        expect_cut_short(session(""))
      }
    }
  })
}
