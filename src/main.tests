// These tests run the real main on a simulated machine.
import server/scenarios { CommandResult, run_command, write_file }
import ./scenes/console { session, typed_session }
import ./scenes/fixtures { book, loaded, with_book }
import ./sessions

// Runs the scene on a machine that has the console installed, and these settings and files.
pub fn on_machine(settings: [Str] = [], files: [(Str, [u8])] = [], scene: fn()) {
  scenarios.run(main, autostart: false, settings: settings, files: files, scene)
}

test "a bad command is reported, and the console goes on" with scenarios {
  with_book(() => {
    write_file("bad.csv", "{book}\nL4,Dove,1,-1,1")
    expect typed_session("buy\u{1b}\n\nsell\nload bad.csv\nload gone.csv\nsell 5")
      == CommandResult {
        stdout: loaded,
        stderr: """
          error: there's no command "buy\u{fffd}". Type help for the list
          error: usage: sell SHARES [have SHARES]
          error: bad.csv: line 5: rebate_rate must be a percentage from 0 to 100, with at most 4 decimals
          error: gone.csv: no such file or folder
          error: no book is loaded. Type load FILE

          """,
      }
  })
}

test "a script stops at a bad command" with scenarios {
  with_book(() => {
    expect session("\nsell\nbook\n") == CommandResult {
      exit_code: 1,
      stdout: loaded,
      stderr: "error: usage: sell SHARES [have SHARES]\n",
    }
  })
}

test "wrong arguments exit with 2" with scenarios {
  with_book(() => expect run_command("book.csv").exit_code == 2)
}

test "help lists the commands" with scenarios {
  with_book(() => {
    expect session("help").stdout.contains("\nsell SHARES [have SHARES]         Propose recalls")
    expect session("help").stdout.contains("\nexclude [NAME]  ")
    expect session("help").stdout.contains("\nnotices  ")
    expect session("help").stdout.contains("\nreturned NOTICE [SHARES] on DATE  ")
    expect session("help").stdout.contains("\ncancel NOTICE [SHARES]  ")
    expect run_command("--help").stdout.contains("usage")
  })
}

test "any session of two traders keeps the rules" (steps: sessions.Steps) with scenarios {
  on_machine(() => _ = sessions.play(steps))
}

test "long sessions keep the rules" with scenarios {
  steps = sessions.long_session(each(0..12))
  on_machine(() => expect sessions.play(steps).written >= 3)
}

test "long sessions of returns and cancellations keep the rules" with scenarios {
  steps = sessions.session_of_returns(each(0..12))
  on_machine(() => expect sessions.play(steps).recorded >= 3)
}

test "long sessions of cuts keep the rules" with scenarios {
  steps = sessions.session_of_cuts(each(0..12))
  on_machine(() => expect sessions.play(steps).cuts >= 1)
}
