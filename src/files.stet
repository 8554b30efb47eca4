// The files that the console reads and writes.
import io
import system
import ./book
import ./commands { Refusal }
import ./loans { Loan }
import ./notices { Notice }

// A book and its notices. The files' bytes are kept to tell whether anyone has changed them since.
pub type Ledger {
  book_name: Text,
  book_text: Text,
  pub readonly notices_name: Text,
  notices_text: Text?,
  pub readonly notices: List<Notice>,
  pub readonly loans: List<Loan>,  // Their open quantities are net of the notices.
}

// The trader may keep a book anywhere, and types its name at the prompt.
fn path_of(name: Str) -> Path { system.any_path(name) }

// Links are followed, so that a book has the same notices by whatever name it's loaded.
fn notices_name_for(book_name: Str) -> Text {
  "{io.real_path(path_of(book_name)).trim_suffix(".csv")}.notices.csv"
}

fn read_ledger(book_name: Str) -> Ledger {
  book_text = io.read_text(path_of(book_name))
  listed = book.parse(book_text) catch e { fail Refusal { message: "{book_name}: {e.message}" } }
  notices_name = notices_name_for(book_name)
  notices_text = some(io.read_text(path_of(notices_name))) catch io.Error { reason: :missing, .. } {
    none
  }

  {
    written = if notices_text is some(text) { notices.parse(text) } else { [] }
    loans = notices.deduct(listed, written)
    Ledger { book_name, book_text, notices_name, notices_text, notices: written, loans }
  } catch e {
    fail Refusal { message: "{notices_name}: {e.message}" }
  }
}

pub fn load(book_name: Str) -> Ledger {
  read_ledger(book_name) catch io.Error(e) { fail Refusal { message: e.unquoted() } }
}

fn changed(name: Str) -> Refusal {
  Refusal { message: "nothing was written, because {name} has changed. Load the book again" }
}

// Replaces the notices file in one step, unless it or the book is no longer what was loaded.
fn Ledger.save_if_unchanged(self, text: Str) {
  if io.read(path_of(@book_name)) != @book_text.bytes { fail changed(@book_name) }
  io.update(path_of(@notices_name), had => {
    if had != @notices_text.map(seen => seen.bytes) { fail changed(@notices_name) }
    copy text.bytes
  })
}

// Saves all of these notices or none of them.
pub fn Ledger.add_notices(edit self, added: [Notice]) {
  loans = notices.deduct(@loans, added) catch _ { panic("a proposal fits the loans that it's for") }
  text = notices.encode(@notices + added)
  @save_if_unchanged(text) catch io.Error(e) {
    fail Refusal {
      message: "{e.unquoted()}. Load the book again to see whether the notices were written",
    }
  }

  @notices.extend(added)
  @notices_text = text
  @loans = loans
}
