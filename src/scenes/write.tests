// `write`: asking first, and saving each notice once, whatever fails or changes meanwhile.
import server/scenarios {
  CommandResult, check_all_or_nothing, read_file, remove_file, set_disk_fault, write_file,
}
import ./console {
  console_with_book, ctrl_c, enter, press, race_to_save, session, start_plain_console,
  typed_session,
}
import ./fixtures { book, notices, notices_header, with_book }

test "writes the proposed notices after a yes" with scenarios {
  with_book(() => {
    result = session("sell 1170\nwrite\nYes\nwrite\n")
    expect result.stdout.contains(
      "Write 2 recall notices for 1,200 shares? [y/N]\nWrote 2 recall notices to book.notices.csv.\n"
    )
    expect result.stderr == "error: nothing is proposed. Type sell SHARES\n"
    expect notices() == ["loan,borrower,quantity", "L1,Alder,200", "L2,Birch,1000"]
    expect read_file("book.csv") == book
  })
}

test "an uncovered sale can be written, and one with no recalls can't" with scenarios {
  with_book(() => {
    expect session(
      "sell 1,500 have 330\nsell 9,000 have 50\nwrite\ny\nsell 100\nsell 5 have 9\nwrite\ny\n"
    )
      == CommandResult {
        exit_code: 1,
        stderr: "error: the proposal has no recalls\n",
        stdout: """
          Loaded 3 loans, 7,950 shares open.
          Selling 1,500 with 330 on hand: the shortfall is 1,170 shares.
          Loan  Borrower   Open    Lot   Rate  Recall  Rebate lost
          L1    Alder       950    100   0.1%     200          0.2
          L2    Birch     5,000  1,000  0.11%   1,000          1.1
          Recalling 1,200 shares loses 1.3 of rebate a year for each 1.00 of share price.
          Covered, with 30 shares to spare.
          Selling 9,000 with 50 on hand: the shortfall is 8,950 shares.
          Loan  Borrower   Open    Lot   Rate  Recall  Rebate lost
          L1    Alder       950    100   0.1%     950         0.95
          L2    Birch     5,000  1,000  0.11%   5,000          5.5
          L3    Cedar     2,000    100   2.5%   2,000           50
          Recalling 7,950 shares loses 56.45 of rebate a year for each 1.00 of share price.
          UNCOVERED: 1,000 shares.
          Write 3 recall notices for 7,950 shares, leaving 1,000 uncovered? [y/N]
          Wrote 3 recall notices to book.notices.csv.
          Selling 100 with 0 on hand: the shortfall is 100 shares.
          No recalls.
          UNCOVERED: 100 shares.
          Selling 5 with 9 on hand: the shortfall is 0 shares.
          No recalls.
          Covered exactly.

          """,
      }
  })
}

test "shares aren't recalled twice, in this session or a later one" with scenarios {
  with_book(() => {
    expect session("sell 900\nwrite\ny\nsell 50\nwrite\ny\n").exit_code == 0
    later = session("sell 7950\nwrite\ny\n").stdout
    expect later.starts_with(
      "Loaded 3 loans, 7,000 shares open.\n"
        + "That's after 950 shares already recalled in book.notices.csv.\n"
    )
    expect later.contains("UNCOVERED: 950 shares.")
    expect notices()[1..] == ["L1,Alder,900", "L1,Alder,50", "L2,Birch,5000", "L3,Cedar,2000"]
  })
}

test "files that a spreadsheet saved can still be written to" with scenarios {
  with_book(() => {
    write_file("book.csv", "\u{feff}{book.replace("\n", "\r\n")}")
    write_file("book.notices.csv", "\u{feff}{notices_header}\r\nnoon,L1,Alder,900\r\n")
    expect session("sell 50\nwrite\ny\n").exit_code == 0
    expect notices() == ["loan,borrower,quantity", "L1,Alder,900", "L1,Alder,50"]
  })
}

test "writes nothing without a yes" with scenarios {
  answer = each("", "\n", "n\n", " No \n")
  with_book(() => {
    expect session("sell 9000\nwrite\n{answer}").stdout
      .ends_with("for 7,950 shares, leaving 1,050 uncovered? [y/N]\nNo notices were written.\n")
    expect notices().is_empty()
  })
}

test "an answer that isn't yes or no writes nothing" with scenarios {
  with_book(() => {
    expect session("sell 9000\nwrite\nyes please\n").stderr
      == "error: nothing was written, because \"yes please\" isn't yes or no\n"
    expect notices().is_empty()
  })
}

test "Enter or Ctrl-C at the question writes nothing, and a yes still can" with scenarios {
  key = each("\r", ctrl_c)
  with_book(() => {
    console = console_with_book()
    press(console, "sell 100\rwrite\r", "Write 1 recall notice for 100 shares?")
    press(console, key, "No notices were written.")
    expect notices().is_empty()
    press(console, "write\ry\r", "Wrote 1 recall notice")
    expect notices()[1..] == ["L1,Alder,100"]
  })
}

test "a script's next command isn't taken for a no" with scenarios {
  with_book(() => {
    expect session("sell 100\nwrite\nsell 200\nwrite\ny\n").exit_code == 1
    expect notices().is_empty()
  })
}

// The stray line may be a typo, or stand where a question's answer should be.
test "a script writes nothing once any line of it is wrong" with scenarios {
  script = ["sell 100", "write", "n", "exclude", "1", "", "sell 1170", "write", "y"]
  at = each(0..script.size)
  stray = each("sel 200", "exclude 2", "Alder", "7", "load")
  takes_its_place = each(true, false)
  with_book(() => {
    rest = script[at + if takes_its_place { 1 } else { 0 }..]
    result = session("{script[..at].join("\n")}\n{stray}\n{rest.join("\n")}\n")
    expect result.exit_code == 1 and result.stderr.starts_with("error: ")
    expect notices().is_empty()
  })
}

test "an earlier proposal can't be written by mistake" with scenarios {
  next = each("sell 2oo", "sell 0", "load book.csv", "load gone.csv")
  with_book(() => {
    expect typed_session("sell 100\n{next}\nwrite\ny").stderr.contains("no command \"y\"")
    expect notices().is_empty()
  })
}

test "whatever fails, all of a sale's notices are written or none" with scenarios {
  with_book(() => {
    check_all_or_nothing("", input: "load book.csv\nsell 1170\nwrite\ny\n")
  })
}

// The disk may fail before the new file takes its place, or after.
test "saying yes again after a failed write recalls the shares once" with scenarios {
  fault = each(scenarios.DiskFault.full, :error, :error_after(1))
  with_book(() => {
    console = start_plain_console()
    _ = enter(console, "load book.csv\nsell 400\nwrite")
    set_disk_fault(fault)
    expect enter(console, "y").1.contains("to see whether the notices")
    set_disk_fault(:ok)
    _ = enter(console, "write\ny")
    expect notices()[1..] == ["L1,Alder,400"]
  })
}

test "of two traders who say yes at once, only one recalls the shares" with scenarios {
  with_book(() => {
    sale = ("sell 900\rwrite\r", "for 900 shares?")
    _ = race_to_save(sale, sale, "Wrote 1 recall notice")
    expect notices()[1..] == ["L1,Alder,900"]
  })
}

test "nothing is written from a book that has changed since it was loaded" with scenarios {
  open = each("50", "150")
  with_book(() => {
    console = console_with_book()
    press(console, "sell 900\rwrite\r", "for 900 shares?")
    write_file("book.csv", book.replace("950", open))
    press(console, "y\r", "nothing was written, because book.csv has changed")
    expect notices().is_empty()
  })
}

test "nothing is written once the notices have been moved away" with scenarios {
  with_book(() => {
    console = console_with_book()
    press(console, "sell 100\rwrite\ry\r", "Wrote 1 recall notice")
    press(console, "sell 200\rwrite\r", "for 200 shares?")
    remove_file("book.notices.csv")
    press(console, "y\r", "nothing was written")
    expect read_file("book.notices.csv") is none
  })
}
