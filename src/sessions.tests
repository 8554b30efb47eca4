// Plays whole sessions at two consoles that share two books, for main.tests. After every step it
// compares what was printed, and the notices on the disk, with a model.
import random
import server/scenarios { HostProcess, read_file, remove_file, start_command, wait, write_file }
import ./loans { Loan, Lot, Rate, Shares }
import ./model

pub type Trader = ann | bo
pub type Book = east | west
pub type SaleSize = Int where 0 <= it <= 150

// What a trader may type after `exclude`, and the borrower that it means in a book that has one.
pub table Name | typed: Str             | meant: Str {
  alder        | "Alder Bank"           | "alder bank"
  spaced       | " ALDER \t\u{a0}bank " | "alder bank"
  hidden       | "Bir\u{200b}ch"        | "birch"
  cedar        | "cedar"                | "cedar"
  dove         | "Dove"                 | "dove"
  part         | "Alder"                | "alder"
  unspaced     | "AlderBank"            | "alderbank"
  two          | "Birch Cedar"          | "birch cedar"
  number       | "1"                    | "1"
  invisible    | "\u{200b}"             | ""
}

pub type Action =
  | load(Book)
  | load_missing
  | sell(shares: SaleSize, on_hand: SaleSize)
  | mistype_sale
  | exclude(marks: [Bool; 3])
  | leave_menu
  | exclude_named(Name)
  | write(says_yes: Bool)
  | restart
  | replace(Book)  // A newer book reflects the notices, which are moved away.

pub type Steps = List<(Trader, Action)> where it.size <= 24

// Each row is a loan's id, borrower, open quantity, rate in percent and lot size. The books share
// ids and some borrowers, which they spell in different ways.
table rows_of(book: Book) -> List<(Text, Text, Int, Int, Int)> {
  :east => [
    ("L1", "Cedar", 47, 2, 10),
    ("L2", "Alder Bank", 95, 1, 10),
    ("L3", "Birch", 60, 2, 25),
    ("L4", "ALDER  bank", 33, 0, 50),
    ("L5", "birch", 80, 5, 1),
  ]
  :west => [("L2", "BIRCH", 120, 3, 7), ("L1", "Dove", 64, 3, 20), ("L6", "alder bank", 90, 4, 15)]
}

fn same_name(name: Str) -> Text { name.lower_ascii().words().list().join(" ") }

// A book's files. `version` counts the changes to either of them.
data Files { listed: List<Loan>, notices: List<(Text, Int)> = [], version: Int = 0 }

fn Files.new(book: Book) -> Files {
  rows = rows_of(book)
  Files {
    listed: rows.map(((id, name, open, percent, lot)) => {
      first = rows.first_where(row => same_name(row.1) == same_name(name)) else panic("it's a row")
      Loan {
        id,
        borrower: first.1,
        open: Shares(open),
        rate: Rate(percent * 10_000),
        lot: Lot(lot),
      }
    }),
  }
}

// Rule 1, over all the sales so far.
fn Files.open_loans(self) -> List<Loan> {
  @listed.map(loan => {
    recalled = @notices.sum(((id, quantity)) => if id == loan.id { quantity } else { 0 })
    expect recalled <= loan.open
    Loan { ..loan, open: Shares(loan.open - recalled) }
  })
}

fn Files.save_book(self, book: Book) {
  var text = "loan,borrower,open_quantity,rebate_rate,lot_size\n"
  for at, (id, name, _, percent, lot) in rows_of(book) {
    text.add("{id},{name},{@listed[at].open},{percent},{lot}\n")
  }

  // The blank lines make each version's bytes differ, even if no quantity does.
  write_file("{book.name}.csv", text + "\n".repeat(@version))
}

fn Files.check_notices(self, book: Book) {
  lines = (read_file("{book.name}.notices.csv") else "heading").lines().map(line => Text(line))
  expect lines[1..].map(line => line.split(',').list()[1..].join(","))
    == @notices.map(((id, quantity)) => {
      loan = @listed.first_where(loan => loan.id == id) else panic("it was shown from this book")
      "{id},{loan.borrower},{quantity}"
    })
}

data View { book: Book, files: Files }
data Shown { shortfall: Int, recalls: List<(Text, Int)> }

data Seat {
  console: HostProcess,
  view: View? = none,
  excluded: Set<Text> = Set(),
  shown: Shown? = none,
}

// A trader at a terminal that only shows plain lines. Unlike a script, it goes on after a refusal.
pub fn start_plain_console() -> HostProcess {
  console = start_command("TERM=dumb", has_piped_output: true, has_terminal: true)
  wait(1s)
  console
}

// Types the lines, and returns what they print and what they report as errors.
pub fn enter(console: HostProcess, lines: Str) -> (Text, Text) {
  (printed, reported) = (console.stdout().size, console.terminal_output().size)
  console.type_text("{lines}\n")
  wait(1s)
  expect console.exit_code() is none
  (console.stdout()[printed..], console.terminal_output()[reported..].replace("\r\n", "\n"))
}

fn Seat.enter(self, lines: Str) -> (Text, Text) { enter(@console, lines) }

fn Seat.expect_refusal(self, lines: Str, reason: Str) { expect @enter(lines).1.contains(reason) }

// Checks a printed proposal against rules 2 to 6.
fn Seat.read_proposal(self, loans: [Loan], shortfall: Int, printed: Str) -> Shown {
  var recalls = List<(Text, Int)>(), quantities = List.filled(loans.size, 0)
  for line in printed.lines() {
    cells = line.words().list()
    at = loans.find_where(loan => loan.id == cells[0]) else continue
    quantity = cells[cells.size - 2].to_int() else panic("a recall is a number")
    expect quantity > 0 and quantities[at] == 0
    expect cells[1..cells.size - 4].join(" ") == "{loans[at].borrower} {loans[at].open}"
    expect not @excluded.has(same_name(loans[at].borrower))
    quantities[at] = quantity
    recalls.push((loans[at].id, quantity))
  }

  usable = loans.map(loan => {
    Loan { ..loan, open: if @excluded.has(same_name(loan.borrower)) { 0 } else { loan.open } }
  })

  need = min(shortfall, usable.sum(loan => loan.open))
  model.check_cover(usable, need, quantities, model.least_losses(usable)[need])
  spare = quantities.sum() - shortfall
  expect printed.lines().last() == match spare.sign() {
    -1 => "UNCOVERED: {(-spare).with_noun("share")}."
    0 => "Covered exactly."
    else => "Covered, with {spare.with_noun("share")} to spare."
  }

  Shown { shortfall, recalls }
}

fn Seat.sell(edit self, shares: Int, on_hand: Int) {
  view = @view else return @expect_refusal("sell {shares}", "no book is loaded")
  (printed, errors) = @enter("sell {shares} have {on_hand}")
  expect errors == ""
  @shown = @read_proposal(view.files.open_loans(), max(shares - on_hand, 0), printed)
}

// Reads the names from the menu, as a trader does, and marks some of them.
fn Seat.exclude(edit self, marks: [Bool; 3]?) {
  view = @view else return @expect_refusal("exclude", "no book is loaded")
  menu = @enter("exclude").0
  rows = menu.lines()[1..4].map(line => (line[4] == 'x', same_name(line[7..])))
  expect Set.of(rows.map(row => row.1))
    == Set.of(view.files.listed.map(loan => same_name(loan.borrower)))
  expect rows.all(((is_marked, name)) => is_marked == @excluded.has(name))
  chosen = marks else {
    expect @enter("").0 == "The exclusions are unchanged.\n"
    return
  }

  var answer = ""
  for at, (_, name) in rows {
    _ = @excluded.swap_remove(name)
    if chosen[at] {
      @excluded.add(name)
      answer.add("{at + 1} ")
    }
  }

  printed = @enter(if answer.is_empty() { "none" } else { answer }).0
  if @shown is some(earlier) {
    @shown = @read_proposal(view.files.open_loans(), earlier.shortfall, printed)
  }
}

fn Seat.exclude_named(edit self, name: Name) {
  line = "exclude {name.typed}"
  view = @view else return @expect_refusal(line, "no book is loaded")
  borrowers = Set.of(view.files.listed.map(loan => loan.borrower)).keys()
  (printed, errors) = @enter(line)
  if not borrowers.any(borrower => same_name(borrower) == name.meant) {
    expect printed == "" and errors == "error: the book has no borrower \"{name.typed.trim()}\"\n"
    return
  }

  @excluded.add(name.meant)
  listed = borrowers.filter(borrower => @excluded.has(same_name(borrower)))
  heading = "Excluded: {listed.sorted_by(borrower => same_name(borrower)).join("; ")}\n"
  expect errors == "" and printed.starts_with(heading)
  if @shown is some(earlier) {
    @shown = @read_proposal(view.files.open_loans(), earlier.shortfall, printed)
  } else {
    expect printed == heading
  }
}

// Returns whether notices were written.
fn Seat.write(edit self, edit books: [Files], says_yes: Bool) -> Bool {
  recalls = @shown?.recalls else []
  if recalls.is_empty() {
    @expect_refusal("write", "error: ")
    return false
  }

  view = @view else panic("a proposal is for a book")
  edit files = books[Int(view.book)]
  total = recalls.sum(recall => recall.1)
  expect @enter("write").0
    .starts_with("Write {recalls.size.with_noun("recall notice")} for {total.with_noun("share")}")
  files.check_notices(view.book)
  if not says_yes {
    expect @enter("n").0 == "No notices were written.\n"
    return false
  }

  if files.version != view.files.version {
    @expect_refusal("y", "nothing was written")
    return false
  }

  expect @enter("y").0.starts_with("Wrote {recalls.size.with_noun("recall notice")} to ")
  files.notices.extend(recalls)
  files.version += 1
  (@view, @shown) = (View { book: view.book, files }, none)
  true
}

fn Seat.load(edit self, book: Book, files: Files) {
  open = files.open_loans().sum(loan => loan.open)
  expect @enter("load {book.name}.csv").0
    .starts_with("Loaded {files.listed.size} loans, {open.with_noun("share")} open.\n")
  (@view, @shown) = (View { book, files }, none)
}

// Both traders start with the east book loaded. Returns the number of sales that were written.
pub fn play(steps: [(Trader, Action)]) -> Int {
  var books = Book.all.map(book => Files.new(book)), written = 0
  for book in Book.all { books[Int(book)].save_book(book) }
  var seats = Trader.all.map(_ => Seat { console: start_plain_console() })
  for edit seat in seats { seat.load(:east, books[0]) }

  for (trader, action) in steps {
    edit seat = seats[Int(trader)]
    match action {
      :load(book) => seat.load(book, books[Int(book)])
      :load_missing => {
        seat.expect_refusal("load gone.csv", "no such file")
        (seat.view, seat.shown) = (none, none)
      }
      :sell(shares, on_hand) => seat.sell(shares, on_hand)
      :mistype_sale => {
        seat.expect_refusal("sell 2oo", "isn't a whole number")
        seat.shown = none
      }
      :exclude(marks) => seat.exclude(marks)
      :leave_menu => seat.exclude(none)
      :exclude_named(name) => seat.exclude_named(name)
      :write(says_yes) => if seat.write(edit books, says_yes) { written += 1 }
      :restart => {
        seat.console.signal(:kill)
        seat = Seat { console: start_plain_console() }
      }
      :replace(book) => {
        edit files = books[Int(book)]
        files = Files { listed: files.open_loans(), version: files.version + 1 }
        files.save_book(book)
        if read_file("{book.name}.notices.csv") is not none {
          remove_file("{book.name}.notices.csv")
        }
      }
    }

    for book in Book.all {
      books[Int(book)].check_notices(book)
      _ = books[Int(book)].open_loans()
    }
  }

  written
}

// Generated steps seldom write twice, so these are mostly sales and writes. A trader often takes
// several steps in a row. Each name is tried once along the way.
pub fn long_session(seed: Int) -> List<(Trader, Action)> {
  var rng = random.new(seed), steps = List<(Trader, Action)>(), trader = Trader.ann
  for step in 0..120 {
    if rng.below(6) == 0 { trader = Trader.all[rng.below(2)] }
    book = Book.all[rng.below(2)]
    action: Action = match rng.below(32) {
      0 => :load_missing
      1 => :mistype_sale
      2 => :leave_menu
      3 => :restart
      4 => :replace(book)
      5 => :write(false)
      6..=10 => :load(book)
      11..=15 => :exclude([rng.below(3) == 0, rng.below(3) == 0, rng.below(3) == 0])
      16..=23 => :sell(SaleSize(rng.below(110)), SaleSize(rng.below(15)))
      else => :write(true)
    }

    steps.push((trader, action))
    if step % 12 == 11 {
      steps.push((trader, :exclude_named(Name.all[(seed + step / 12) % Name.all.size])))
    }
  }

  steps
}
