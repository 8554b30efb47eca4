// The ways that a scene drives the console: by a script, by plain lines, or by keys at a terminal.
import extra/tui
import server/scenarios {
  CommandResult, HostProcess, becomes_true, run_command, start_command, wait,
}

// Runs a script that loads the book, and then has these lines.
pub fn session(lines: Str) -> CommandResult { run_command("", input: "load book.csv\n{lines}") }

// A trader at a terminal that only shows plain lines. Unlike a script, it goes on after a refusal.
pub fn start_plain_console() -> HostProcess {
  console = start_command("TERM=dumb", has_piped_output: true, has_terminal: true)
  wait(1s)
  console
}

// Types the lines, and returns what they print and what they report as errors.
pub fn enter(console: HostProcess, lines: Str) -> (Text, Text) {
  (printed, reported) = (console.stdout().size, console.terminal_output().size)
  console.type_text("{lines}\n")
  wait(1s)
  expect console.exit_code() is none
  (console.stdout()[printed..], console.terminal_output()[reported..].replace("\r\n", "\n"))
}

// Like `session`, but typed by a trader, who goes on after a refusal and then quits.
pub fn typed_session(lines: Str) -> CommandResult {
  console = start_plain_console()
  (stdout, stderr) = enter(console, "load book.csv\n{lines}")
  console.type_text("quit\nbook\n")
  printed = console.stdout()
  exit_code = console.wait_for_exit(1s) else panic("quit ends the console")
  expect console.stdout() == printed
  CommandResult { exit_code, stdout, stderr }
}

pub const up = "\u{1b}[A"
pub const down = "\u{1b}[B"
pub const backspace = "\u{7f}"
pub const ctrl_c = "\u{3}"
pub const ctrl_d = "\u{4}"

pub fn screen(console: HostProcess) -> Text {
  var pane = tui.Pane.new(80, 60, 0)
  _ = pane.push(console.terminal_output().bytes)
  pane.frame(0).text()
}

// Types the keys, and waits for the screen to show the text.
pub fn press(console: HostProcess, keys: Str, expected: Str) {
  console.type_text(keys)
  _ = becomes_true(1s, () => screen(console).contains(expected))
  expect screen(console).contains(expected)
}

pub fn console_with_book() -> HostProcess {
  console = start_command("", has_terminal: true)
  press(console, "load book.csv\r", "Loaded 3 loans")
  console
}

// Two traders each type some keys and are asked a question, and then both say yes at once. Expects
// one to be refused and just one to be told `saved`, and returns the position of that one.
pub fn race_to_save(first: (Str, Str), second: (Str, Str), saved: Str) -> Int {
  consoles = [console_with_book(), console_with_book()]
  for at, (keys, question) in [first, second] { press(consoles[at], keys, question) }
  for console in consoles { console.type_text("y\r") }
  expect becomes_true(
    5s,
    () => consoles.count(console => screen(console).contains("nothing was written")) == 1,
  )
  expect consoles.count(console => screen(console).contains(saved)) == 1
  if screen(consoles[0]).contains(saved) { 0 } else { 1 }
}
