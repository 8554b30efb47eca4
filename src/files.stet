// The files that the console reads and writes.
import io
import system
import ./book { Book }
import ./commands { Refusal }
import ./cuts { leaves_whole_lots }
import ./deductions { OpenBook, fit, fit_no_worse, is_open_book }
import ./loans { has_unique_ids }
import ./notices { Notice, Settlement, preserves }
import ./notices_file

// A book and its notices. The files' bytes are kept to tell whether anyone has changed them since.
pub type Ledger {
  book_name: Text,
  book_text: Text,
  listed: Book,  // The loans as the book's file has them.
  pub readonly notices_name: Text,
  notices_text: Text?,
  pub readonly notices: List<Notice>,
  pub readonly open_book: OpenBook,
}
  claim book.parse(@book_text) == @listed and has_unique_ids(@listed.loans)

  // The notices are those that were read from their file, or last saved to it.
  claim if @notices_text is some(text) {
    text == notices_file.encode(@notices)
      or notices_file.parse(text) returns written and written == @notices
  } else {
    @notices.is_empty()
  }

  // A file that ends in the middle of a line is never believed.
  claim if @notices_text is some(text) { text.ends_with("\n") }

  // However many sales there have been, no loan is recalled for more than its open quantity.
  claim @listed.is_dated or fit(@notices, @listed.loans, @listed.as_of)
  claim is_open_book(@open_book, @listed, @notices)

  // Whatever the dates, and whether or not the notices fit, a share that's due is never open.
  claim every at, loan in @listed.loans {
    @open_book.loans[at].open == 0
      or @open_book.loans[at].open
          + @notices.sum(notice => if notice.loan == loan.id { notice.due } else { 0 })
        <= loan.open
  }

// The trader may keep a book anywhere, and types its name at the prompt.
fn path_of(name: Str) -> Path { system.any_path(name) }

// Links are followed, so that a book has the same notices by whatever name it's loaded.
fn notices_name_for(book_name: Str) -> Text {
  "{io.real_path(path_of(book_name)).trim_suffix(".csv")}.notices.csv"
}

// Returns none if there's no such file. Its end is checked first, since a cut can split a
// character.
fn read_notices(name: Str) -> Text? {
  // A cut isn't papered over, by mending the text or by taking the file for missing.
  claim every io.read(_, _) returned contents {
    fails or (result is some(whole) and whole.bytes == contents)
  }

  claim if succeeds and result is some(whole) { whole.ends_with("\n") }

  bytes = io.read(path_of(name)) catch io.Error { reason: :missing, .. } { return none }
  if not bytes.ends_with("\n") {
    fail Refusal {
      message: "{name}: it doesn't end with a line break, so it may have been cut short",
    }
  }

  text = bytes.into_text() else fail io.error(path_of(name), :not_utf8)
  text
}

fn read_ledger(book_name: Str) -> Ledger {
  book_text = io.read_text(path_of(book_name))
  listed = book.parse(book_text) catch e { fail Refusal { message: "{book_name}: {e.message}" } }
  notices_name = notices_name_for(book_name)
  notices_text = read_notices(notices_name)

  {
    written = if notices_text is some(text) { notices_file.parse(text) } else { [] }
    open_book = deductions.deduct(listed, written)
    Ledger { book_name, book_text, listed, notices_name, notices_text, notices: written, open_book }
  } catch e {
    fail Refusal { message: "{notices_name}: {e.message}" }
  }
}

pub fn load(book_name: Str) -> Ledger {
  read_ledger(book_name) catch io.Error(e) { fail Refusal { message: e.unquoted() } }
}

fn changed(name: Str) -> Refusal {
  Refusal { message: "nothing was written, because {name} has changed. Load the book again" }
}

// Replaces the notices file in one step, unless it or the book is no longer what was loaded.
fn Ledger.save_if_unchanged(self, all: [Notice]) -> Text {
  // What's saved keeps each earlier notice, and never recalls more of a loan than is open.
  proved require preserves(all, @notices) and fit_no_worse(all, @notices, @listed)
  claim if succeeds { result == notices_file.encode(all) and io.update returned _ }
  claim if succeeds { result.ends_with("\n") }

  // It only writes to the notices' file, and only once it has found the book unchanged.
  claim before io.update(target, _, _, _) {
    target == path_of(@notices_name)
      and last io.read(source, _) returned contents
      and source == path_of(@book_name)
      and contents == @book_text.bytes
  }

  text = notices_file.encode(all)
  if io.read(path_of(@book_name)) != @book_text.bytes { fail changed(@book_name) }
  io.update(path_of(@notices_name), had => {
    claim if succeeds {
      result == text.bytes and had == @notices_text.map(seen => seen.bytes)
    }

    if had != @notices_text.map(seen => seen.bytes) { fail changed(@notices_name) }
    copy text.bytes
  })

  text
}

// The shares that the notices take off the book's figures.
pub fn Ledger.taken_off(self) -> Int {
  @listed.loans.sum(loan => loan.open) - @open_book.loans.sum(loan => loan.open)
}

// Saves all of these notices or none of them.
pub fn Ledger.add_notices(edit self, added: [Notice]) {
  proved require notices.are_open(added, @open_book.loans)
  claim deductions.deduct never failed
  claim if succeeds { @notices == old @notices + added } else { identical(self, old self) }
  claim if succeeds {
    any Ledger.save_if_unchanged(_, saved) returned _ { saved == @notices }
  }

  claim @book_text == old @book_text

  proof deductions.adding_fits(added, @notices, @listed, @open_book)
  @replace_notices(@notices + added)
}

pub spec fn Ledger.allows(self, at: Size, settlement: Settlement) -> Bool {
  at < @notices.size
    and @notices[at].allows(settlement)
    and leaves_whole_lots(@notices, at, settlement, @listed)
}

// Why the notice at that position can't be settled so, in words that follow the notice's name.
pub fn Ledger.objection(self, at: Size, settlement: Settlement) -> Text? {
  require at < @notices.size
  claim (result is none) == @allows(at, settlement)

  @notices[at].objection(settlement) else cuts.lot_objection(@notices, at, settlement, @listed)
}

// Records a return or a cancellation of the notice at that position, or changes nothing.
pub fn Ledger.settle(edit self, at: Size, settlement: Settlement) {
  proved require @allows(at, settlement)
  claim deductions.deduct never failed
  claim if succeeds {
    @notices == (old @notices).with_item_at(at, @notices[at])
      and @notices[at].follows(old @notices[at], settlement)
  } else {
    identical(self, old self)
  }

  // Where the notices fit, a cancellation opens just its own shares, and only of its own loan.
  claim if succeeds and settlement.outcome is :cancelled and (old @open_book).misfits.is_empty() {
    every position, loan in (old @open_book).loans {
      @open_book.loans[position].open
        == loan.open + if loan.id == @notices[at].loan { settlement.shares } else { 0 }
    }
  }

  // After a cut, the borrower is never left to return part of a lot of a loan that has shares open.
  claim if succeeds and settlement.outcome is :cancelled and @notices[at].due > 0 {
    every loan in @open_book.loans {
      if loan.id == @notices[at].loan and loan.open > 0 {
        (@notices[at].due + @notices[at].returns.sum(part => part.shares)) % loan.lot == 0
      }
    }
  }

  claim if succeeds {
    any Ledger.save_if_unchanged(_, saved) returned _ { saved == @notices }
  }

  claim @book_text == old @book_text

  var all = @notices
  all[at].settle(settlement)
  @replace_notices(all)
}

fn Ledger.replace_notices(edit self, take all: List<Notice>) {
  proved require preserves(all, @notices) and fit_no_worse(all, @notices, @listed)
  claim deductions.deduct never failed
  claim if succeeds { identical(@notices, all) } else { identical(self, old self) }
  claim if succeeds {
    any Ledger.save_if_unchanged(_, saved) returned _ { saved == @notices }
  }

  claim @book_text == old @book_text

  open_book = deductions.deduct(@listed, all) catch _ {
    panic("no change makes notices stop fitting")
  }

  text = @save_if_unchanged(all) catch io.Error(e) {
    fail Refusal {
      message: "{e.unquoted()}. Load the book again to see whether the notices were written",
    }
  }

  @notices = all
  @notices_text = text
  @open_book = open_book
}
