// `notices` and `returned`, and the rules that `returned` and `cancel` share.
import server/scenarios {
  CommandResult, check_all_or_nothing, read_file, run_command, set_disk_fault, write_file,
}
import ./console { console_with_book, enter, press, race_to_save, session, start_plain_console }
import ./fixtures {
  book, loaded, notices, recorded, with_book, with_records, write_book, write_dated_book,
  write_notices, write_records,
}

test "lists the notices in the order written, whatever their cells hold" with scenarios {
  with_book(() => {
    expect run_command("", input: "notices").stderr == "error: no book is loaded. Type load FILE\n"
    expect session("notices").stdout == "{loaded}No notices.\n"
    write_records("""
      2026-03-02T23:30:00-05:00,L2,Birch,4000,30 on 2026-03-04 and 1000 on 2026-03-03,0
      noon\u{7},L\u{1b},"Do\nve",1500,,1500
      """)
    expect session("sell 100\nwrite\ny\nnotices").stdout.ends_with("""
      Notice  Written     Loan  Borrower  Recalled  Returned  Cancelled    Due
      1       2026-03-02  L2    Birch        4,000     1,030          0  2,970
      2       noon\u{fffd}       L\u{fffd}    Do\u{fffd}ve        1,500         0      1,500      0
      3       2027-03-01  L1    Alder          100         0          0    100
      3,070 shares due.

      """)
  })
}

test "a recall is followed over three days' books" with scenarios {
  with_book(() => {
    write_dated_book("""
      L1,Alder Bank,1000,0.10,100,2026-03-02
      L2,Birch,2000,0.25,500,2026-03-02
      L3,Cedar,600,0.90,100,2026-03-02
      """)
    write_notices("""
      2026-03-02T14:05:09.120433Z,L1,Alder Bank,300
      2026-03-02T14:05:09.120433Z,L2,Birch,1000
      """)
    script = "notices\nreturned 1 130 on 2026-03-03\ny\nreturned 1 on 2026-03-04\n"
      + "y\nreturned 2 500 on 2026-03-03\nn\nnotices\nbook\n"
    expect session(script) == CommandResult {
      stdout: """
        Loaded 3 loans, 2,300 shares open.
        That's after 1,300 shares already recalled in book.notices.csv.
        Notice  Written     Loan  Borrower    Recalled  Returned  Cancelled    Due
        1       2026-03-02  L1    Alder Bank       300         0          0    300
        2       2026-03-02  L2    Birch          1,000         0          0  1,000
        1,300 shares due.
        Record 130 shares of notice 1 as returned by Alder Bank on 2026-03-03? [y/N]
        Notice 1 has 170 shares due.
        Record 170 shares of notice 1 as returned by Alder Bank on 2026-03-04? [y/N]
        Notice 1 has 0 shares due.
        Record 500 shares of notice 2 as returned by Birch on 2026-03-03? [y/N]
        Nothing was recorded.
        Notice  Written     Loan  Borrower    Recalled  Returned  Cancelled    Due
        1       2026-03-02  L1    Alder Bank       300       300          0      0
        2       2026-03-02  L2    Birch          1,000         0          0  1,000
        1,000 shares due.
        Loan  Borrower     Open  Lot   Rate
        L1    Alder Bank    700  100   0.1%
        L2    Birch       1,000  500  0.25%
        L3    Cedar         600  100   0.9%
        3 loans, 2,300 shares open.

        """,
    }

    // The next book reflects only the first return.
    write_dated_book("""
      L1,Alder Bank,870,0.10,100,2026-03-03
      L2,Birch,2000,0.25,500,2026-03-03
      L3,Cedar,600,0.90,100,2026-03-03
      """)
    expect session("book\nsell 700\n") == CommandResult {
      stdout: """
        Loaded 3 loans, 2,300 shares open.
        That's after 1,170 shares already recalled in book.notices.csv.
        Loan  Borrower     Open  Lot   Rate
        L1    Alder Bank    700  100   0.1%
        L2    Birch       1,000  500  0.25%
        L3    Cedar         600  100   0.9%
        3 loans, 2,300 shares open.
        Selling 700 with 0 on hand: the shortfall is 700 shares.
        Loan  Borrower    Open  Lot  Rate  Recall  Rebate lost
        L1    Alder Bank   700  100  0.1%     700          0.7
        Recalling 700 shares loses 0.7 of rebate a year for each 1.00 of share price.
        Covered exactly.

        """,
    }

    // A return that the book already reflects covers the pending sale.
    write_dated_book("""
      L1,Alder Bank,700,0.10,100,2026-03-04
      L2,Birch,1200,0.25,500,2026-03-04
      L3,Cedar,600,0.90,100,2026-03-04
      """)
    expect session(
      "sell 1700\nreturned 2 800 on 2026-03-04\ny\nnotices\nreturned 2 201 on 2026-03-05\ny\n"
    )
      == CommandResult {
        exit_code: 1,
        stderr: "error: notice 2 has only 200 shares due\n",
        stdout: """
          Loaded 3 loans, 1,500 shares open.
          That's after 1,000 shares already recalled in book.notices.csv.
          Selling 1,700 with 0 on hand: the shortfall is 1,700 shares.
          Loan  Borrower    Open  Lot   Rate  Recall  Rebate lost
          L1    Alder Bank   700  100   0.1%     700          0.7
          L2    Birch        200  500  0.25%     200          0.5
          L3    Cedar        600  100   0.9%     600          5.4
          Recalling 1,500 shares loses 6.6 of rebate a year for each 1.00 of share price.
          UNCOVERED: 200 shares.
          Record 800 shares of notice 2 as returned by Birch on 2026-03-04? [y/N]
          Notice 2 has 200 shares due.
          Selling 1,700 with 0 on hand: the shortfall is 1,700 shares.
          Loan  Borrower     Open  Lot   Rate  Recall  Rebate lost
          L1    Alder Bank    700  100   0.1%     700          0.7
          L2    Birch       1,000  500  0.25%   1,000          2.5
          Recalling 1,700 shares loses 3.2 of rebate a year for each 1.00 of share price.
          Covered exactly.
          Notice  Written     Loan  Borrower    Recalled  Returned  Cancelled  Due
          1       2026-03-02  L1    Alder Bank       300       300          0    0
          2       2026-03-02  L2    Birch          1,000       800          0  200
          200 shares due.

          """,
      }
  })
}

test "returns and cancellations make a loan's notices fit" with scenarios {
  with_book(() => {
    write_dated_book("""
      L1,Alder Bank,200,0.10,100,2026-03-04
      L3,Dogwood,600,0.90,100,2026-03-04
      L4,Elm,400,1.50,100,2026-03-04
      """)
    write_notices("""
      2026-03-02T14:05:09.120433Z,L2,Birch,2000
      2026-03-02T14:05:09.120433Z,L1,Alder Bank,800
      2026-03-03T09:30:00.000125Z,L3,Cedar,100
      """)
    script = "book\nreturned 1 on 2026-03-04\ny\nreturned 2 700 on 2026-03-03\n"
      + "y\ncancel 3\ny\nload book.csv\nsell 300\nnotices\n"
    expect session(script) == CommandResult {
      stdout: """
        Loaded 3 loans, 400 shares open.
        That's after 800 shares already recalled in book.notices.csv.
        Check loan L2: its notices don't fit the book.
        Check loan L1: its notices don't fit the book.
        Check loan L3: its notices don't fit the book.
        Loan  Borrower    Open  Lot  Rate
        L1    Alder Bank     0  100  0.1%
        L3    Dogwood        0  100  0.9%
        L4    Elm          400  100  1.5%
        3 loans, 400 shares open.
        Record 2,000 shares of notice 1 as returned by Birch on 2026-03-04? [y/N]
        Notice 1 has 0 shares due.
        Record 700 shares of notice 2 as returned by Alder Bank on 2026-03-03? [y/N]
        Notice 2 has 100 shares due.
        Cancel 100 shares of notice 3 to Cedar? [y/N]
        Notice 3 has 0 shares due.
        Loaded 3 loans, 1,100 shares open.
        That's after 100 shares already recalled in book.notices.csv.
        Selling 300 with 0 on hand: the shortfall is 300 shares.
        Loan  Borrower    Open  Lot  Rate  Recall  Rebate lost
        L1    Alder Bank   100  100  0.1%     100          0.1
        L3    Dogwood      600  100  0.9%     200          1.8
        Recalling 300 shares loses 1.9 of rebate a year for each 1.00 of share price.
        Covered exactly.
        Notice  Written     Loan  Borrower    Recalled  Returned  Cancelled  Due
        1       2026-03-02  L2    Birch          2,000     2,000          0    0
        2       2026-03-02  L1    Alder Bank       800       700          0  100
        3       2026-03-03  L3    Cedar            100         0        100    0
        100 shares due.

        """,
    }

    // An undated book reflects no returns.
    write_book("""
      L1,Alder Bank,1000,0.10,100
      L2,Birch,2000,0.25,500
      """)
    expect session("book\nreturned 2 on 2026-03-01\ny\n") == CommandResult {
      exit_code: 1,
      stderr: "error: notice 2 wasn't written until 2026-03-02\n",
      stdout: """
        Loaded 2 loans, 200 shares open.
        That's after 2,800 shares already recalled in book.notices.csv.
        Loan  Borrower    Open  Lot   Rate
        L1    Alder Bank   200  100   0.1%
        L2    Birch          0  500  0.25%
        2 loans, 200 shares open.

        """,
    }

    write_book("""
      L1,Alder Bank,1000,0.10,100
      """)
    refused = session("notices\n")
    expect refused.exit_code == 1 and refused.stdout == ""
    expect refused.stderr.contains("L2") and refused.stderr.contains("as_of")
  })
}

test "a return and a cancellation survive a restart" with scenarios {
  with_records(() => {
    expect session("returned 1 1 on 2026-03-02\ny\n").stdout.ends_with("""
      Record 1 share of notice 1 as returned by Alder on 2026-03-02? [y/N]
      Notice 1 has 299 shares due.

      """)
    expect session("cancel 1\ny\n").stdout.ends_with("""
      Cancel 299 shares of notice 1 to Alder? [y/N]
      Notice 1 has 0 shares due.

      """)
    expect session("").stdout.starts_with("Loaded 3 loans, 7,849 shares open.\n")
    expect notices()[1..]
      == ["L1,Alder,400,100 on 2026-03-03 and 1 on 2026-03-02,299", "L2,Birch,1000,,1000"]
  })
}

test "a return or a cancellation that can't be right is refused before asking" with scenarios {
  (line, reason) = each(
    ("cancel 0", "there's no notice 0"),
    ("cancel 3", "there's no notice 3"),
    ("cancel L1", "\"L1\" isn't a notice's number"),
    ("cancel 2", "notice 2 has no shares due"),
    ("cancel 2 1000", "notice 2 has no shares due"),
    ("cancel 1 0", "notice 1 can't have 0 shares cancelled"),
    ("cancel 1 301", "notice 1 has only 300 shares due"),
    ("cancel 1 50", "notice 1 would be left recalling 350 shares, which isn't whole lots of 100"),
    ("cancel 1 -100", "\"-100\" isn't a whole number of shares from 0 to a trillion"),
    ("cancel 1 1,00", "\"1,00\" isn't a whole number of shares from 0 to a trillion"),
    ("returned 3 on 2026-03-03", "there's no notice 3"),
    ("returned 2 on 2026-03-03", "notice 2 has no shares due"),
    ("returned 1 0 on 2026-03-03", "notice 1 can't have 0 shares returned"),
    ("returned 1 301 on 2026-03-03", "notice 1 has only 300 shares due"),
    ("returned 1 on 2026-03-01", "notice 1 wasn't written until 2026-03-02"),
    ("returned 1 on 2027-02-29", "\"2027-02-29\" isn't a real day, written as YYYY-MM-DD"),
    ("returned 1 on 2026-3-3", "\"2026-3-3\" isn't a real day, written as YYYY-MM-DD"),
  )
  with_records(() => {
    expect session("{line}\ny\n")
      == CommandResult { exit_code: 1, stdout: session("").stdout, stderr: "error: {reason}\n" }
    expect read_file("book.notices.csv") == recorded
  })
}

test "nothing is recorded without a yes" with scenarios {
  line = each("cancel 1", "cancel 1 100", "returned 1 on 2026-03-03")
  with_records(() => {
    for answer in ["", "\n", "n\n"] {
      expect session("{line}\n{answer}").stdout.ends_with("? [y/N]\nNothing was recorded.\n")
    }

    expect session("{line}\nnotices\ny\n").exit_code == 1
    expect run_command("", input: "{line}\ny\n").stderr.contains("no book is loaded")
    expect read_file("book.notices.csv") == recorded
  })
}

test "whatever fails, a return or a cancellation is recorded whole or not at all" with scenarios {
  line = each("cancel 1", "cancel 1 100", "returned 1 on 2026-03-04")
  with_records(() => check_all_or_nothing("", input: "load book.csv\n{line}\ny\n"))
}

test "saying yes again after a failed save records the shares once" with scenarios {
  fault = each(scenarios.DiskFault.full, :error, :error_after(1))
  with_records(() => {
    console = start_plain_console()
    _ = enter(console, "load book.csv\nreturned 1 50 on 2026-03-04")
    set_disk_fault(fault)
    expect enter(console, "y").1.contains("to see whether the notices")
    set_disk_fault(:ok)
    _ = enter(console, "returned 1 50 on 2026-03-04\ny")
    expect notices()[1] == "L1,Alder,400,100 on 2026-03-03 and 50 on 2026-03-04,0"
  })
}

test "of a return and a cancellation of the same shares at once, only one is recorded"
    with scenarios {
  with_records(() => {
    winner = race_to_save(
      ("returned 1 on 2026-03-04\r", "Record 300 shares of notice 1"),
      ("cancel 1\r", "Cancel 300 shares of notice 1"),
      "Notice 1 has 0 shares due.",
    )
    expect notices()[1]
      == if winner == 0 {
        "L1,Alder,400,100 on 2026-03-03 and 300 on 2026-03-04,0"
      } else {
        "L1,Alder,400,100 on 2026-03-03,300"
      }
  })
}

test "nothing is recorded against a book that has changed since it was loaded" with scenarios {
  with_records(() => {
    console = console_with_book()
    press(console, "cancel 1\r", "Cancel 300 shares")
    write_file("book.csv", book.replace("950", "850"))
    press(console, "y\r", "nothing was written, because book.csv has changed")
    expect read_file("book.notices.csv") == recorded
  })
}
