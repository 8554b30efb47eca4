// The files that the console reads and writes.
import io
import system
import ./book
import ./commands { Refusal }
import ./loans { Loan }

// The trader may keep a book anywhere, and types its name at the prompt.
fn path_of(name: Str) -> Path { system.any_path(name) }

pub fn load(name: Str) -> List<Loan> {
  text = io.read_text(path_of(name)) catch e { fail Refusal { message: e.unquoted() } }
  book.parse(text) catch e { fail Refusal { message: "{name}: {e.message}" } }
}
