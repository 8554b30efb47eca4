// Recalling and editing past commands at a terminal.
import server/scenarios { read_file, start_command, write_file }
import ../main { on_machine }
import ./console { backspace, console_with_book, ctrl_c, ctrl_d, press, screen, up }
import ./fixtures { book, with_book }

test "a past command can be recalled and edited" with scenarios {
  with_book(() => {
    console = console_with_book()
    press(console, "sell 100\r", "the shortfall is 100 shares")
    press(console, "{up}{backspace}50\r", "the shortfall is 1,050 shares")
    press(console, "quit{ctrl_c}oops\r", "there's no command \"oops\"")
    console.type_text(ctrl_d)
    expect console.wait_for_exit(1s) == 0
  })
}

test "commands can be recalled in a later session" with scenarios {
  with_book(() => {
    first = console_with_book()
    press(first, "sell 100\r", "the shortfall is 100 shares")
    first.signal(:kill)
    second = start_command("", has_terminal: true)
    press(second, "{up}{up}\r", "Loaded 3 loans")
    expect read_file("state/recall/history") == "load book.csv\nsell 100\nload book.csv\n"
  })
}

test "history is kept under the home folder by default" with scenarios {
  on_machine(settings: ["HOME=home"], files: [("book.csv", book)], () => {
    _ = console_with_book()
    expect read_file("home/.local/state/recall/history") == "load book.csv\n"
  })
}

test "the console works when its history can't be kept" with scenarios {
  with_book(() => {
    write_file("state", "a file is in the way")
    expect screen(console_with_book()).count("warning: commands won't be remembered") == 1
  })
}
