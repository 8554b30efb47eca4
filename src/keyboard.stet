// Asks the trader for things: with a line editor at a terminal, and by plain lines otherwise.
import io
import screen_io
import system
import terminal
import extra/prompt

// `editor` is none if there's no terminal that can show it.
pub type Keyboard { editor: prompt.Input? }

pub fn Keyboard.new() -> Keyboard {
  Keyboard {
    editor: if Terminal.is_terminal(:input) { prompt.Input.new("recall> ", []) } else { none },
  }
}

fn plain_line() -> Text? { (try io.read_stdin_line(system.no_limit)).utf8_lossy() }

// Returns none at the end of the input. Ctrl-C discards the line.
pub fn Keyboard.read_command(edit self) -> Text? {
  edit editor = @editor else return plain_line()
  typed = terminal.prompt(screen => with screen_io.ScreenIo = screen {
    editor.read()
  }) catch terminal.NoTerminal {} {
    @editor = none
    return plain_line()
  }

  match typed {
    :text(line) => line
    :interrupted => ""
    :eof => none
  }
}
