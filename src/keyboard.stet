// Asks the trader for things: with a line editor at a terminal, and by plain lines otherwise.
import io
import screen_io
import system
import terminal
import extra/prompt
import ./commands { Refusal }
import ./history

// `editor` is none if there's no terminal that can show it.
pub type Keyboard { editor: prompt.Input?, saves_history: Bool = false }

// The console is still worth having without its history, so this is only a warning.
fn warn_of_history(problem: Str) {
  io.print_error("warning: commands won't be remembered after this session: {problem}")
}

pub fn Keyboard.new() -> Keyboard {
  if not Terminal.is_terminal(:input) { return Keyboard { editor: none } }
  var saves_history = true
  past = history.load() catch e {
    warn_of_history("{e}")
    saves_history = false
    []
  }

  Keyboard { editor: prompt.Input.new("recall> ", past), saves_history }
}

fn Keyboard.remember(edit self, command: Str) {
  if not @saves_history { return }
  history.add(command) catch e {
    warn_of_history("{e}")
    @saves_history = false
  }
}

fn plain_line() -> Text? { (try io.read_stdin_line(system.no_limit)).utf8_lossy() }

// Returns none at the end of the input. Ctrl-C discards the line.
pub fn Keyboard.read_command(edit self) -> Text? {
  edit editor = @editor else return plain_line()
  typed = terminal.prompt(screen => with screen_io.ScreenIo = screen {
    editor.read()
  }) catch terminal.NoTerminal {} {
    @editor = none
    return plain_line()
  }

  match typed {
    :text(line) => {
      @remember(line)
      line
    }
    :interrupted => ""
    :eof => none
  }
}

// Reads the numbers of some of `count` choices, which are shown counting from 1.
fn parse_choices(answer: Str, count: Size) -> List<Size>? {
  var chosen = List<Size>()
  if answer.lower_ascii() == "none" { return chosen }
  for word in answer.replace(",", " ").words() {
    number = try word.to_int()
    if not (1 <= number <= count) { return none }
    chosen.push(number - 1)
  }

  if chosen.is_empty() { none } else { chosen }
}

fn plain_menu(question: Str, choices: [Text], marked: [Size]) -> List<Size>? {
  // It takes one line, so it can't use up a script's later commands.
  claim plain_line.calls.size <= 1

  Console.print(question)
  for at, choice in choices {
    Console.print("{at + 1}. [{if marked.has(at) { "x" } else { " " }}] {choice}")
  }

  Console.print("Type all of their numbers, or none. A blank line changes nothing.")
  answer = try plain_line()
  if answer.is_blank() { return none }
  chosen = parse_choices(answer.trim(), choices.size)
    else fail Refusal { message: "\"{answer}\" isn't numbers from the menu, or none" }
  chosen
}

// Returns the positions of the choices that end up marked, or none if the trader backs out.
pub fn Keyboard.choose(self, question: Str, choices: [Text], marked: [Size]) -> List<Size>? {
  if @editor is none { return plain_menu(question, choices, marked) }
  var menu = prompt.Menu.new(question, choices)
  for at in marked { menu.mark(at) }
  terminal.prompt(screen => with screen_io.ScreenIo = screen {
    menu.multi_select() catch screen_io.Interrupted {} { none }
  })
}

// Any other line is refused and not taken for a no, since it may be a script's next command.
fn plain_confirm(question: Str) -> Bool {
  Console.print("{question} [y/N]")
  answer = plain_line() else return false
  match answer.trim().lower_ascii() {
    "y" | "yes" => true
    "n" | "no" | "" => false
    else => fail Refusal { message: "nothing was written, because \"{answer}\" isn't yes or no" }
  }
}

// Only a typed yes counts. Enter by itself, Ctrl-C and the end of the input all mean no.
pub fn Keyboard.confirm(self, question: Str) -> Bool {
  claim if succeeds and result {
    prompt.confirm(_, false) returned true
      or (last plain_line returned some(typed) and typed.trim().lower_ascii() is "y" | "yes")
  }

  if @editor is none { return plain_confirm(question) }
  terminal.prompt(screen => with screen_io.ScreenIo = screen {
    prompt.confirm(question, false) catch screen_io.Interrupted {} { false }
  })
}
