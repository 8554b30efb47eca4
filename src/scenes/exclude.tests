// `exclude`: by name, by the plain menu, and by the menu at a terminal.
import server/scenarios { CommandResult, write_file }
import ./console { console_with_book, ctrl_c, down, press, session, typed_session }
import ./fixtures { book, header, notices, with_book, write_book }

const banks = """
  L1,Alder Bank,950,0.10,100
  L2,Birch Capital,2000,0.20,500
  L3,Cedar,600,0.50,100
  L4,ALDER BANK,400,0.15,100
  """

test "each name adds an exclusion and proposes the sale again, and the menu lifts one"
    with scenarios {
  with_book(() => {
    write_book(banks)
    anyone = session("sell 900").stdout.cut('\n').1 else panic("a proposal follows the load")
    from_birch = """
      Excluded: Alder Bank
      Selling 900 with 0 on hand: the shortfall is 900 shares.
      Loan  Borrower        Open  Lot  Rate  Recall  Rebate lost
      L2    Birch Capital  2,000  500  0.2%   1,000            2
      Recalling 1,000 shares loses 2 of rebate a year for each 1.00 of share price.
      Covered, with 100 shares to spare.

      """
    from_cedar = """
      Excluded: Alder Bank; Birch Capital
      Selling 900 with 0 on hand: the shortfall is 900 shares.
      Loan  Borrower  Open  Lot  Rate  Recall  Rebate lost
      L3    Cedar      600  100  0.5%     600            3
      Recalling 600 shares loses 3 of rebate a year for each 1.00 of share price.
      UNCOVERED: 300 shares.

      """
    menu = """
      Borrowers to exclude
      1. [x] Alder Bank
      2. [x] Birch Capital
      3. [ ] Cedar
      Type all of their numbers, or none. A blank line changes nothing.

      """
    names = "exclude  alder   BANK\nexclude Birch Capital\nexclude Alder Bank"
    expect session("sell 900\n{names}\nexclude\n2\n") == CommandResult {
      stdout: "Loaded 4 loans, 3,950 shares open.\n{anyone}{from_birch}{from_cedar}{from_cedar}"
        + "{menu}Excluded: Birch Capital\n{anyone}",
    }
  })
}

test "a part of a name is refused" with scenarios {
  with_book(() => {
    write_book(banks)
    expect session("exclude Alder\nsell 900\nwrite\ny\n") == CommandResult {
      exit_code: 1,
      stdout: "Loaded 4 loans, 3,950 shares open.\n",
      stderr: "error: the book has no borrower \"Alder\"\n",
    }
  })
}

test "a number is a borrower's name, and never its place in the menu" with scenarios {
  with_book(() => {
    write_book("L1,2,500,0.10,100\nL2,10,500,0.20,100\nL3,Cedar,500,0.30,100")
    result = session("exclude 2\nsell 200\nexclude 3\n")
    expect result.stdout.contains("\nExcluded: 2\n") and result.stdout.contains("\nL2    10  ")
    expect result.exit_code == 1 and result.stderr == "error: the book has no borrower \"3\"\n"
  })
}

test "a Turkish name in capitals is the same borrower, and is excluded with it" with scenarios {
  with_book(() => {
    write_book("""
      L1,Yapı Kredi,1000,0.1,100
      L2,YAPI KREDİ,1000,0.2,100
      L3,Akbank Yatırım,1000,0.3,100
      L4,AKBANK YATIRIM,1000,0.4,100
      L5,Cedar,1000,0.5,100
      """)
    expect session("exclude Yapı Kredi\nsell 500\nexclude AKBANK YATIRIM\nwrite\ny\nbook\n")
      == CommandResult {
        stdout: """
          Loaded 5 loans, 5,000 shares open.
          Excluded: Yapı Kredi
          Excluded: Yapı Kredi
          Selling 500 with 0 on hand: the shortfall is 500 shares.
          Loan  Borrower         Open  Lot  Rate  Recall  Rebate lost
          L3    Akbank Yatırım  1,000  100  0.3%     500          1.5
          Recalling 500 shares loses 1.5 of rebate a year for each 1.00 of share price.
          Covered exactly.
          Excluded: Akbank Yatırım; Yapı Kredi
          Selling 500 with 0 on hand: the shortfall is 500 shares.
          Loan  Borrower   Open  Lot  Rate  Recall  Rebate lost
          L5    Cedar     1,000  100  0.5%     500          2.5
          Recalling 500 shares loses 2.5 of rebate a year for each 1.00 of share price.
          Covered exactly.
          Write 1 recall notice for 500 shares? [y/N]
          Wrote 1 recall notice to book.notices.csv.
          Loan  Borrower         Open  Lot  Rate
          L1    Yapı Kredi      1,000  100  0.1%
          L2    Yapı Kredi      1,000  100  0.2%
          L3    Akbank Yatırım  1,000  100  0.3%
          L4    Akbank Yatırım  1,000  100  0.4%
          L5    Cedar             500  100  0.5%
          5 loans, 4,500 shares open.

          """,
      }
  })
}

test "a script protects the borrower that it names, whoever else is in the book" with scenarios {
  alder = each("", "L0,Alder,1000,0.90,100\n")
  with_book(() => {
    write_book("{alder}L1,Birch,1000,0.10,100\nL2,Cedar,1000,0.50,100")
    result = session("exclude Birch\nsell 300\nwrite\ny\n")
    expect result.stderr == "" and result.exit_code == 0
    expect result.stdout.lines()[1..4] == [
      "Excluded: Birch",
      "Excluded: Birch",
      "Selling 300 with 0 on hand: the shortfall is 300 shares.",
    ]
    expect notices()[1..] == ["L2,Cedar,300"]
  })
}

test "a script that fails to exclude a borrower doesn't recall from it" with scenarios {
  attempt = each("exclude Aldr", "exclude\nAlder", "exclude\nAlder\n")
  with_book(() => {
    expect session("{attempt}\nsell 100\nwrite\ny\n").exit_code == 1
    expect notices().is_empty()
  })
}

test "excluding a borrower proposes the sale again" with scenarios {
  with_book(() => {
    expect session("sell 1000\nexclude\n1, 2\n").stdout.ends_with("""
      Borrowers to exclude
      1. [ ] Alder
      2. [ ] Birch
      3. [ ] Cedar
      Type all of their numbers, or none. A blank line changes nothing.
      Excluded: Alder; Birch
      Selling 1,000 with 0 on hand: the shortfall is 1,000 shares.
      Loan  Borrower   Open  Lot  Rate  Recall  Rebate lost
      L3    Cedar     2,000  100  2.5%   1,000           25
      Recalling 1,000 shares loses 25 of rebate a year for each 1.00 of share price.
      Covered exactly.

      """)
  })
}

test "an answer that isn't all numbers from the menu lifts no exclusion" with scenarios {
  answer = each(",", "0", "4", "Birch", "1 4", "1 Birch", "-1")
  with_book(() => {
    result = typed_session("exclude\n2\nexclude\n{answer}\nsell 7950")
    expect result.stderr == "error: \"{answer}\" isn't numbers from the menu, or none\n"
    expect result.stdout.ends_with("UNCOVERED: 5,000 shares.\n")
  })
}

test "an exclusion lasts until it's lifted, even if a new book spells the name otherwise"
    with scenarios {
  with_book(() => {
    write_file("next.csv", book.replace("Birch", "BIRCH"))
    kept = session("exclude\n2\nexclude\n\nload next.csv\nsell 7950\n").stdout
    expect kept.contains("2. [x] Birch\n") and kept.contains("Excluded: BIRCH\n")
    expect kept.ends_with("UNCOVERED: 5,000 shares.\n")
    expect session("exclude\n2\nexclude\nnone\nsell 7950\n").stdout.ends_with("Covered exactly.\n")
  })
}

test "the menu lifts no exclusion of a borrower that isn't in the book" with scenarios {
  with_book(() => {
    write_book("L1,Alder,500,0.1,100\nL2,Birch,500,0.2,100\nL3,Cedar,500,0.3,100\n")
    write_file("next.csv", "{header}\nL2,BIRCH,500,0.2,100\nL4,Dove,500,0.4,100\n")
    script = "exclude\n1, 2\nload next.csv\nexclude\n\nexclude\nnone\nload book.csv\nsell 200\n"
    expect session(script) == CommandResult {
      stdout: """
        Loaded 3 loans, 1,500 shares open.
        Borrowers to exclude
        1. [ ] Alder
        2. [ ] Birch
        3. [ ] Cedar
        Type all of their numbers, or none. A blank line changes nothing.
        Excluded: Alder; Birch
        Loaded 2 loans, 1,000 shares open.
        Borrowers to exclude
        1. [x] BIRCH
        2. [ ] Dove
        Type all of their numbers, or none. A blank line changes nothing.
        The exclusions are unchanged.
        Borrowers to exclude
        1. [x] BIRCH
        2. [ ] Dove
        Type all of their numbers, or none. A blank line changes nothing.
        No borrower is excluded.
        Loaded 3 loans, 1,500 shares open.
        Excluded: Alder
        Selling 200 with 0 on hand: the shortfall is 200 shares.
        Loan  Borrower  Open  Lot  Rate  Recall  Rebate lost
        L2    Birch      500  100  0.2%     200          0.4
        Recalling 200 shares loses 0.4 of rebate a year for each 1.00 of share price.
        Covered exactly.

        """,
    }
  })
}

test "a zero-width space in a name doesn't get a borrower past its exclusion" with scenarios {
  with_book(() => {
    write_file("book.csv", "{book}\nL4,Alder\u{200b},100,0,1")
    expect session("exclude\n1\nsell 7100\n").stdout.ends_with("UNCOVERED: 100 shares.\n")
  })
}

test "the menu marks borrowers, and Ctrl-C leaves them as they were" with scenarios {
  with_book(() => {
    console = console_with_book()
    press(console, "exclude\r", "Cedar")
    press(console, "{down} \r", "Excluded: Birch")
    press(console, "exclude\r {ctrl_c}", "The exclusions are unchanged.")
    press(console, "exclude\rced\t\r", "Excluded: Birch; Cedar")
    press(console, "sell 1000\r", "UNCOVERED: 50 shares.")
  })
}

test "a name opens no menu at a terminal" with scenarios {
  with_book(() => {
    console = console_with_book()
    press(console, "exclude birch\r", "Excluded: Birch")
    press(console, "sell 3000\r", "UNCOVERED: 50 shares.")
  })
}
