// The recall queue console: reads a command, carries it out, and asks for the next.
import cli
import io
import printf
import ./commands { Refusal }
import ./desk { Desk }
import ./files
import ./history
import ./keyboard { Keyboard }

// Each time that the notices are saved, the trader has just said yes to a question in that command.
claim before files.Ledger.save_if_unchanged(_, _) inside obey {
  last Keyboard.confirm(_, _) returned true
}

// And all that was printed before that yes has gone out.
claim before files.Ledger.save_if_unchanged(_, _) inside obey {
  after Keyboard.confirm(_, _) returned true { Stdout.flush returned :done }
}

// Nobody is reading a script's errors as it runs, so nothing follows a command that was refused.
claim before obey(_, _, _) {
  Terminal.is_terminal(:input) returned true or obey never failed
}

// There's no other way to change a file, apart from the history of commands.
claim never uses files except [files.read, files.Ledger.save_if_unchanged, history.add]

claim never uses files.Ledger.save_if_unchanged except [
  files.Ledger.add_notices,
  files.Ledger.settle,
]

claim never uses files.Ledger.add_notices except [Desk.write]
claim never uses files.Ledger.settle except [Desk.settle]

// Proposes which loans to recall to cover a sale. Type help at the prompt for the commands.
data Options {}

Options is cli.Cli

// Returns false if the trader is done.
fn obey(edit desk: Desk, keyboard: Keyboard, line: Str) -> Bool {
  command = commands.parse(line) else return true
  desk.run(command, keyboard)
}

// Returns false if a script was stopped by a refused command. A trader can just try again.
fn converse(is_typed: Bool) -> Bool {
  var desk = Desk.new(), keyboard = Keyboard.new()
  while keyboard.read_command() is some(line) {
    goes_on = obey(edit desk, keyboard, line) catch Refusal(refusal) {
      io.print_error("error: {printf.replace_control_chars(refusal.message)}")
      if not is_typed { return false }
      true
    }

    if not goes_on { break }
  }

  true
}

fn main() -> u8 {
  _ = cli.read<Options>("recall") catch e { return cli.report(e) }
  is_typed = Terminal.is_terminal(:input)
  if is_typed {
    Console.print("Recall queue console. Type help for the commands.")
  }

  is_finished = converse(is_typed) catch e { return io.report(2, "recall: {e}") }
  if is_finished { 0 } else { 1 }
}
