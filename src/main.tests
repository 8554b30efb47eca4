// A scene is a test that runs the real main on a simulated machine. Those here are about the
// console as a whole, and each command's are in scenes/.
import server/scenarios { CommandResult, run_command, write_file }
import ./scenes/console { session, typed_session }
import ./scenes/fixtures { book, loaded, with_book }

// Runs the scene on a machine that has the console installed, and these settings and files.
pub fn on_machine(settings: [Str] = [], files: [(Str, [u8])] = [], scene: fn()) {
  scenarios.run(main, autostart: false, settings: settings, files: files, scene)
}

test "a bad command is reported, and the console goes on" with scenarios {
  with_book(() => {
    write_file("bad.csv", "{book}\nL4,Dove,1,-1,1")
    expect typed_session("buy\u{1b}\n\nsell\nload bad.csv\nload gone.csv\nsell 5")
      == CommandResult {
        stdout: loaded,
        stderr: """
          error: there's no command "buy\u{fffd}". Type help for the list
          error: usage: sell SHARES [have SHARES]
          error: bad.csv: line 5: rebate_rate must be a percentage from 0 to 100, with at most 4 decimals
          error: gone.csv: no such file or folder
          error: no book is loaded. Type load FILE

          """,
      }
  })
}

test "a script stops at a bad command" with scenarios {
  with_book(() => {
    expect session("\nsell\nbook\n") == CommandResult {
      exit_code: 1,
      stdout: loaded,
      stderr: "error: usage: sell SHARES [have SHARES]\n",
    }
  })
}

test "wrong arguments exit with 2" with scenarios {
  with_book(() => expect run_command("book.csv").exit_code == 2)
}

test "help lists the commands" with scenarios {
  with_book(() => {
    expect session("help").stdout.contains("\nsell SHARES [have SHARES]         Propose recalls")
    expect session("help").stdout.contains("\nexclude [NAME]  ")
    expect session("help").stdout.contains("\nnotices  ")
    expect session("help").stdout.contains("\nreturned NOTICE [SHARES] on DATE  ")
    expect session("help").stdout.contains("\ncancel NOTICE [SHARES]  ")
    expect run_command("--help").stdout.contains("usage")
  })
}

test "a blank line is skipped, a command may be in capitals, and nothing follows quit"
    with scenarios {
  with_book(() => {
    expect run_command("", input: "\nHELP\nquit\nbook\n") == CommandResult {
      stdout: """
        load FILE                         Load a book of open loans from a CSV file
        book                              Show the loans
        sell SHARES [have SHARES]         Propose recalls for a sale, less any shares on hand
        exclude [NAME]                    Choose the borrowers who must not be disturbed
        write                             Write the proposed recall notices, after asking
        notices                           List the notices, and the shares that are due
        returned NOTICE [SHARES] on DATE  Record shares that came back, after asking
        cancel NOTICE [SHARES]            Withdraw shares that are due, after asking
        help                              Show these commands
        quit                              Leave

        """,
    }
  })
}
