// The recall queue console: reads a command, carries it out, and asks for the next.
import cli
import io
import printf
import system
import ./commands { Refusal }
import ./desk { Desk }

// Proposes which loans to recall to cover a sale. Type help at the prompt for the commands.
data Options {}

Options is cli.Cli

// Returns false if the trader is done.
fn obey(edit desk: Desk, line: Str) -> Bool {
  command = commands.parse(line) else return true
  desk.run(command)
}

// Returns whether every command was carried out.
fn converse() -> Bool {
  var desk = Desk.new(), is_clean = true
  while io.read_stdin_line(system.no_limit) is some(line) {
    goes_on = obey(edit desk, line.utf8_lossy()) catch Refusal(refusal) {
      io.print_error("error: {printf.replace_control_chars(refusal.message)}")
      is_clean = false
      true
    }

    if not goes_on { break }
  }

  is_clean
}

fn main() -> u8 {
  _ = cli.read<Options>("recall") catch e { return cli.report(e) }
  is_clean = converse() catch e { return io.report(2, "recall: {e}") }
  if is_clean { 0 } else { 1 }
}
