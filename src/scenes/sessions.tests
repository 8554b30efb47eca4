// Plays whole sessions at two consoles that share two books. After every step it compares what was
// printed, and the notices on the disk, with a model. The rules' numbers are those of NOTES.md.
import random
import server/scenarios { HostProcess, read_file, remove_file, write_file }
import ../loans { Loan, Lot, Rate, Shares }
import ../main { on_machine }
import ../model
import ./console { enter, start_plain_console }
import ./fixtures { header }

type Trader = ann | bo
type Book = east | west
type SaleSize = Int where 0 <= it <= 150

// Notices are all written on day 1, when the simulated clock starts.
type Day = Int where 0 <= it <= 4

fn date_of(day: Day) -> Text {
  if day == 0 { "2027-02-28" } else { "2027-03-0{day}" }
}

// What a trader may type after `exclude`, and the borrower that it means in a book that has one.
table Name  | typed: Str             | meant: Str {
  alder     | "Alder Bank"           | "alder bank"
  spaced    | " ALDER \t\u{a0}bank " | "alder bank"
  hidden    | "Bir\u{200b}ch"        | "birch"
  cedar     | "cedar"                | "cedar"
  dove      | "Dove"                 | "dove"
  part      | "Alder"                | "alder"
  unspaced  | "AlderBank"            | "alderbank"
  two       | "Birch Cedar"          | "birch cedar"
  number    | "1"                    | "1"
  invisible | "\u{200b}"             | ""
}

type Action =
  | load(Book)
  | load_missing
  | sell(shares: SaleSize, on_hand: SaleSize)
  | mistype_sale
  | exclude(marks: [Bool; 3])
  | leave_menu
  | exclude_named(Name)
  | write(says_yes: Bool)
  | restart
  | replace(Book)  // A newer book reflects the notices, which are moved away.
  | give_back(pick: u8, shares: SaleSize?, day: Day, says_yes: Bool)
  | cancel(pick: u8, shares: SaleSize?, says_yes: Bool)
  | list_notices
  | redraw(Book, as_of: Day, is_halved: Bool)  // A dated book arrives, and the notices stay.

type Steps = List<(Trader, Action)> where it.size <= 24

// Each row is a loan's id, borrower, open quantity, rate in percent and lot size. The books share
// ids and some borrowers, which they spell in different ways.
table rows_of(book: Book) -> List<(Text, Text, Int, Int, Int)> {
  :east => [
    ("L1", "Cedar", 47, 2, 10),
    ("L2", "Alder Bank", 95, 1, 10),
    ("L3", "Birch", 60, 2, 25),
    ("L4", "ALDER  bank", 33, 0, 50),
    ("L5", "birch", 80, 5, 1),
  ]
  :west => [("L2", "BIRCH", 120, 3, 7), ("L1", "Dove", 64, 3, 20), ("L6", "alder bank", 90, 4, 15)]
}

fn same_name(name: Str) -> Text { name.lower_ascii().words().list().join(" ") }

data Sent { id: Text, quantity: Int, returns: List<(Int, Day)> = [], cancelled: Int = 0 }

fn Sent.returned(self) -> Int { @returns.sum(part => part.0) }

fn Sent.due(self) -> Int { @quantity - @returned() - @cancelled }

fn Sent.returned_after(self, as_of: Day?) -> Int {
  drawn = as_of else return @returned()
  @returns.sum(((shares, day)) => if day > drawn { shares } else { 0 })
}

// A book's files. `version` counts the changes to either of them.
data Files { listed: List<Loan>, as_of: Day? = none, notices: List<Sent> = [], version: Int = 0 }

fn Files.new(book: Book) -> Files {
  rows = rows_of(book)
  Files {
    listed: rows.map(((id, name, open, percent, lot)) => {
      first = rows.first_where(row => same_name(row.1) == same_name(name)) else panic("it's a row")
      Loan {
        id,
        borrower: first.1,
        open: Shares(open),
        rate: Rate(percent * 10_000),
        lot: Lot(lot),
      }
    }),
  }
}

fn Files.taken_off(self, id: Str) -> Int {
  @notices.sum(sent => if sent.id == id { sent.due() + sent.returned_after(@as_of) } else { 0 })
}

// Rules 1 and 10, over all the sales so far. Only a dated book can have too few shares.
fn Files.open_loans(self) -> List<Loan> {
  @listed.map(loan => {
    expect @taken_off(loan.id) <= loan.open or @as_of is not none
    Loan { ..loan, open: Shares(max(loan.open - @taken_off(loan.id), 0)) }
  })
}

fn Files.loan(self, id: Str) -> Loan {
  @listed.first_where(loan => loan.id == id) else panic("it was shown from this book")
}

// Rule 2, of the smaller recall. The loan's remainder is what its other notices leave.
fn Files.can_cut(self, number: Int, shares: Int) -> Bool {
  var later = self
  edit sent = later.notices[number - 1]
  sent.cancelled += shares
  loan = @loan(sent.id)
  (sent.due() + sent.returned()) % loan.lot == 0 or later.taken_off(loan.id) == loan.open
}

fn Files.save_book(self, book: Book) {
  (heading, cell) = if @as_of is some(day) { (",as_of", ",{date_of(day)}") } else { ("", "") }
  var text = "{header}{heading}\n"
  for at, (id, name, _, percent, lot) in rows_of(book) {
    text.add("{id},{name},{@listed[at].open},{percent},{lot}{cell}\n")
  }

  // The blank lines make each version's bytes differ, even if no quantity does.
  write_file("{book.name}.csv", text + "\n".repeat(@version))
}

// The book reflects the returns up to its day. Halving it can leave too few shares for the notices.
fn Files.redraw(edit self, book: Book, as_of: Day, is_halved: Bool) {
  @listed = Files.new(book).listed.map(loan => {
    back = @notices.sum(sent => if sent.id == loan.id {
      sent.returned() - sent.returned_after(as_of)
    } else {
      0
    })

    Loan { ..loan, open: Shares(max(loan.open - back, 0) / if is_halved { 2 } else { 1 }) }
  })

  @as_of = as_of
  @version += 1
  @save_book(book)
}

fn Files.check_notices(self, book: Book) {
  lines = (read_file("{book.name}.notices.csv") else "heading").lines().map(line => Text(line))
  has_records = @notices.any(sent => sent.returned() + sent.cancelled > 0)
  expect lines[1..].map(line => line.split(',').list()[1..].join(",")) == @notices.map(sent => {
    returns = sent.returns.map(((shares, day)) => "{shares} on {date_of(day)}").join(" and ")
    records = if has_records { ",{returns},{sent.cancelled}" } else { "" }
    "{sent.id},{@loan(sent.id).borrower},{sent.quantity}{records}"
  })
}

data View { book: Book, files: Files }
data Shown { shortfall: Int, recalls: List<(Text, Int)> }

data Seat {
  console: HostProcess,
  view: View? = none,
  excluded: Set<Text> = Set(),
  shown: Shown? = none,
}

fn Seat.enter(self, lines: Str) -> (Text, Text) { enter(@console, lines) }

fn Seat.expect_refusal(self, lines: Str, reason: Str) { expect @enter(lines).1.contains(reason) }

// Checks a printed proposal against rules 2 to 6.
fn Seat.read_proposal(self, loans: [Loan], shortfall: Int, printed: Str) -> Shown {
  var recalls = List<(Text, Int)>(), quantities = List.filled(loans.size, 0)
  for line in printed.lines() {
    cells = line.words().list()
    at = loans.find_where(loan => loan.id == cells[0]) else continue
    quantity = cells[cells.size - 2].to_int() else panic("a recall is a number")
    expect quantity > 0 and quantities[at] == 0
    expect cells[1..cells.size - 4].join(" ") == "{loans[at].borrower} {loans[at].open}"
    expect not @excluded.has(same_name(loans[at].borrower))
    quantities[at] = quantity
    recalls.push((loans[at].id, quantity))
  }

  usable = loans.map(loan => {
    Loan { ..loan, open: if @excluded.has(same_name(loan.borrower)) { 0 } else { loan.open } }
  })

  need = min(shortfall, usable.sum(loan => loan.open))
  model.check_cover(usable, need, quantities, model.least_losses(usable)[need])
  spare = quantities.sum() - shortfall
  expect printed.lines().last() == match spare.sign() {
    -1 => "UNCOVERED: {(-spare).with_noun("share")}."
    0 => "Covered exactly."
    else => "Covered, with {spare.with_noun("share")} to spare."
  }

  Shown { shortfall, recalls }
}

fn Seat.sell(edit self, shares: Int, on_hand: Int) {
  view = @view else return @expect_refusal("sell {shares}", "no book is loaded")
  (printed, errors) = @enter("sell {shares} have {on_hand}")
  expect errors == ""
  @shown = @read_proposal(view.files.open_loans(), max(shares - on_hand, 0), printed)
}

// Reads the names from the menu, as a trader does, and marks some of them.
fn Seat.exclude(edit self, marks: [Bool; 3]?) {
  view = @view else return @expect_refusal("exclude", "no book is loaded")
  menu = @enter("exclude").0
  rows = menu.lines()[1..4].map(line => (line[4] == 'x', same_name(line[7..])))
  expect Set.of(rows.map(row => row.1))
    == Set.of(view.files.listed.map(loan => same_name(loan.borrower)))
  expect rows.all(((is_marked, name)) => is_marked == @excluded.has(name))
  chosen = marks else {
    expect @enter("").0 == "The exclusions are unchanged.\n"
    return
  }

  var answer = ""
  for at, (_, name) in rows {
    _ = @excluded.swap_remove(name)
    if chosen[at] {
      @excluded.add(name)
      answer.add("{at + 1} ")
    }
  }

  printed = @enter(if answer.is_empty() { "none" } else { answer }).0
  if @shown is some(earlier) {
    @shown = @read_proposal(view.files.open_loans(), earlier.shortfall, printed)
  }
}

fn Seat.exclude_named(edit self, name: Name) {
  line = "exclude {name.typed}"
  view = @view else return @expect_refusal(line, "no book is loaded")
  borrowers = Set.of(view.files.listed.map(loan => loan.borrower)).keys()
  (printed, errors) = @enter(line)
  if not borrowers.any(borrower => same_name(borrower) == name.meant) {
    expect printed == "" and errors == "error: the book has no borrower \"{name.typed.trim()}\"\n"
    return
  }

  @excluded.add(name.meant)
  listed = borrowers.filter(borrower => @excluded.has(same_name(borrower)))
  heading = "Excluded: {listed.sorted_by(borrower => same_name(borrower)).join("; ")}\n"
  expect errors == "" and printed.starts_with(heading)
  if @shown is some(earlier) {
    @shown = @read_proposal(view.files.open_loans(), earlier.shortfall, printed)
  } else {
    expect printed == heading
  }
}

// Answers the question that comes before a save, and returns what a yes prints. It's none if
// nothing is saved, as after a no, which prints `declined`, or if the files have changed since the
// load.
fn Seat.answer(self, files: Files, says_yes: Bool, declined: Str) -> Text? {
  view = @view else panic("a question is about a book")
  files.check_notices(view.book)
  if not says_yes {
    expect @enter("n").0 == declined
    return none
  }

  if files.version != view.files.version {
    @expect_refusal("y", "nothing was written")
    return none
  }

  @enter("y").0
}

// Returns whether notices were written.
fn Seat.write(edit self, edit books: [Files], says_yes: Bool) -> Bool {
  recalls = @shown?.recalls else []
  if recalls.is_empty() {
    @expect_refusal("write", "error: ")
    return false
  }

  view = @view else panic("a proposal is for a book")
  edit files = books[Int(view.book)]
  total = recalls.sum(recall => recall.1)
  expect @enter("write").0
    .starts_with("Write {recalls.size.with_noun("recall notice")} for {total.with_noun("share")}")
  printed = @answer(files, says_yes, "No notices were written.\n") else return false
  expect printed.starts_with("Wrote {recalls.size.with_noun("recall notice")} to ")
  files.notices.append(recalls.map(((id, quantity)) => Sent { id, quantity }))
  files.version += 1
  (@view, @shown) = (View { book: view.book, files }, none)
  true
}

// With no day, it's a cancellation. `pick` may name the notice after the last. Returns whether
// anything was recorded.
fn Seat.settle(
  edit self,
  edit books: [Files],
  pick: Int,
  part: SaleSize?,
  day: Day?,
  says_yes: Bool,
) -> Bool {
  number = 1 + pick % ((@view?.files.notices.size else 0) + 1)
  line = match (day, part) {
    (none, none) => "cancel {number}"
    (none, some(shares)) => "cancel {number} {shares}"
    (some(on), none) => "returned {number} on {date_of(on)}"
    (some(on), some(shares)) => "returned {number} {shares} on {date_of(on)}"
  }

  (question, errors) = @enter(line)
  due = @view?.files.notices.get(number - 1)?.due() else 0
  shares: Int = part else due
  if not (0 < shares <= due) or day == 0 {
    expect question == "" and errors.starts_with("error: ")
    return false
  }

  view = @view else panic("a notice is for a book")
  if day is none and shares < due and not view.files.can_cut(number, shares) {
    expect question == "" and errors.contains("isn't whole lots")
    return false
  }

  borrower = view.files.loan(view.files.notices[number - 1].id).borrower
  expect question
    == if day is some(on) {
      "Record {shares.with_noun("share")} of notice {number} as returned by {borrower} on {date_of(on)}? [y/N]\n"
    } else {
      "Cancel {shares.with_noun("share")} of notice {number} to {borrower}? [y/N]\n"
    }

  edit files = books[Int(view.book)]
  printed = @answer(files, says_yes, "Nothing was recorded.\n") else return false
  edit sent = files.notices[number - 1]
  if day is some(on) { sent.returns.push((shares, on)) } else { sent.cancelled += shares }
  files.version += 1
  @view = View { book: view.book, files }
  heading = "Notice {number} has {(due - shares).with_noun("share")} due.\n"
  if @shown is some(earlier) {
    expect printed.starts_with("{heading}Selling ")
    @shown = @read_proposal(files.open_loans(), earlier.shortfall, printed)
  } else {
    expect printed == heading
  }

  true
}

fn Seat.list_notices(self) {
  view = @view else return @expect_refusal("notices", "no book is loaded")
  var lines: List<Text> = ["Notice Written Loan Borrower Recalled Returned Cancelled Due"]
  for at, sent in view.files.notices {
    lines.push(
      "{at + 1} {date_of(1)} {sent.id} {view.files.loan(sent.id).borrower} "
        + "{sent.quantity} {sent.returned()} {sent.cancelled} {sent.due()}"
    )
  }

  lines.push("{view.files.notices.sum(sent => sent.due()).with_noun("share")} due.")
  if view.files.notices.is_empty() { lines = ["No notices."] }
  expect @enter("notices").0.lines().map(line => line.words().list().join(" ")) == lines
}

fn Seat.load(edit self, book: Book, files: Files) {
  open = files.open_loans().sum(loan => loan.open)
  var expected = "Loaded {files.listed.size} loans, {open.with_noun("share")} open.\n"
  taken_off = files.listed.sum(loan => loan.open) - open
  if taken_off > 0 {
    expected.add(
      "That's after {taken_off.with_noun("share")} already recalled in {book.name}.notices.csv.\n"
    )
  }

  for id in Set.of(files.notices.map(sent => sent.id)) {
    if files.taken_off(id) > files.loan(id).open {
      expected.add("Check loan {id}: its notices don't fit the book.\n")
    }
  }

  expect @enter("load {book.name}.csv").0 == expected
  (@view, @shown) = (View { book, files }, none)
}

// The numbers of sales that were written, and of returns and cancellations that were recorded.
// `cuts` counts the cancellations among them that named their shares.
data Saves { written: Int = 0, recorded: Int = 0, cuts: Int = 0 }

// Both traders start with the east book loaded.
fn play(steps: [(Trader, Action)]) -> Saves {
  var books = Book.all.map(book => Files.new(book)), saves = Saves {}
  for book in Book.all { books[Int(book)].save_book(book) }
  var seats = Trader.all.map(_ => Seat { console: start_plain_console() })
  for edit seat in seats { seat.load(:east, books[0]) }

  for (trader, action) in steps {
    edit seat = seats[Int(trader)]
    match action {
      :load(book) => seat.load(book, books[Int(book)])
      :load_missing => {
        seat.expect_refusal("load gone.csv", "no such file")
        (seat.view, seat.shown) = (none, none)
      }
      :sell(shares, on_hand) => seat.sell(shares, on_hand)
      :mistype_sale => {
        seat.expect_refusal("sell 2oo", "isn't a whole number")
        seat.shown = none
      }
      :exclude(marks) => seat.exclude(marks)
      :leave_menu => seat.exclude(none)
      :exclude_named(name) => seat.exclude_named(name)
      :write(says_yes) => if seat.write(edit books, says_yes) { saves.written += 1 }
      :give_back(pick, shares, day, says_yes) => if seat.settle(
        edit books,
        pick,
        shares,
        day,
        says_yes,
      ) {
        saves.recorded += 1
      }
      :cancel(pick, shares, says_yes) => if seat.settle(edit books, pick, shares, none, says_yes) {
        saves.recorded += 1
        if shares is not none { saves.cuts += 1 }
      }
      :list_notices => seat.list_notices()
      :redraw(book, as_of, is_halved) => books[Int(book)].redraw(book, as_of, is_halved)
      :restart => {
        seat.console.signal(:kill)
        seat = Seat { console: start_plain_console() }
      }
      :replace(book) => {
        edit files = books[Int(book)]
        files = Files { listed: files.open_loans(), version: files.version + 1 }
        files.save_book(book)
        if read_file("{book.name}.notices.csv") is not none {
          remove_file("{book.name}.notices.csv")
        }
      }
    }

    for book in Book.all {
      books[Int(book)].check_notices(book)
      _ = books[Int(book)].open_loans()
    }
  }

  saves
}

// Generated steps seldom write twice, so these are mostly sales and writes. A trader often takes
// several steps in a row. Each name is tried once along the way.
fn long_session(seed: Int) -> List<(Trader, Action)> {
  var rng = random.new(seed), steps = List<(Trader, Action)>(), trader = Trader.ann
  for step in 0..120 {
    if rng.below(6) == 0 { trader = Trader.all[rng.below(2)] }
    book = Book.all[rng.below(2)]
    action: Action = match rng.below(32) {
      0 => :load_missing
      1 => :mistype_sale
      2 => :leave_menu
      3 => :restart
      4 => :replace(book)
      5 => :write(false)
      6..=10 => :load(book)
      11..=15 => :exclude([rng.below(3) == 0, rng.below(3) == 0, rng.below(3) == 0])
      16..=23 => :sell(SaleSize(rng.below(110)), SaleSize(rng.below(15)))
      else => :write(true)
    }

    steps.push((trader, action))
    if step % 12 == 11 {
      steps.push((trader, :exclude_named(Name.all[(seed + step / 12) % Name.all.size])))
    }
  }

  steps
}

// What's drawn for each turn of a long session, for its actions to use.
data Turn { pick: u8, day: Day, says_yes: Bool, sale: Action }

// Eighty turns, mostly by the trader who took the last one. `draw` gives each turn's actions.
fn draw_turns(
  seed: Int,
  draw: fn(edit random.Rng, Turn) -> List<Action>,
) -> List<(Trader, Action)> {
  var rng = random.new(seed), steps = List<(Trader, Action)>(), trader = Trader.ann
  for _ in 0..80 {
    if rng.below(10) == 0 { trader = Trader.all[rng.below(2)] }
    turn = Turn {
      pick: u8(rng.below(256)),
      day: Day(rng.below(5)),
      says_yes: rng.below(6) > 0,
      sale: :sell(SaleSize(rng.below(150)), 0),
    }

    for action in draw(edit rng, turn) { steps.push((trader, action)) }
  }

  steps
}

// Mostly returns and cancellations, as dated books of the east arrive.
fn turn_of_returns(edit rng: random.Rng, turn: Turn) -> List<Action> {
  Turn { pick, day, says_yes, sale } = turn
  match rng.below(20) {
    0 => [:restart, :load(:east)]
    1 => [:load(:east)]
    2 => [:exclude([rng.below(3) == 0, rng.below(3) == 0, rng.below(3) == 0])]
    3..=4 => [:list_notices]
    5..=6 => [:redraw(:east, day, rng.below(2) == 0), :load(:east)]
    7..=8 => [sale]
    9..=11 => [sale, :write(true)]
    12..=13 => [:cancel(pick, none, says_yes)]
    14..=15 => [:give_back(pick, none, day, says_yes)]
    else => [:give_back(pick, SaleSize(rng.below(30)), day, says_yes)]
  }
}

// Mostly cuts. Few numbers leave whole lots, so most of those tried are a lot of some loan.
fn turn_of_cuts(edit rng: random.Rng, turn: Turn) -> List<Action> {
  Turn { pick, day, says_yes, sale } = turn
  match rng.below(20) {
    0 => [:restart, :load(:east)]
    1..=2 => [:load(:east), :list_notices]
    3 => [:redraw(:east, day, rng.below(2) == 0), :load(:east)]
    4 => [sale]
    5..=6 => [sale, :write(true)]
    7..=8 => [:give_back(pick, SaleSize(rng.below(15)), day, says_yes)]
    9 => [:cancel(pick, none, says_yes)]
    10..=13 => [:cancel(pick, SaleSize(rng.below(30)), says_yes)]
    else => [:cancel(pick, SaleSize([10, 10, 25][rng.below(3)]), says_yes)]
  }
}

test "any session of two traders keeps the rules" (steps: Steps) with scenarios {
  on_machine(() => _ = play(steps))
}

test "long sessions keep the rules" with scenarios {
  steps = long_session(each(0..12))
  on_machine(() => expect play(steps).written >= 3)
}

test "long sessions of returns and cancellations keep the rules" with scenarios {
  steps = draw_turns(each(0..12), turn_of_returns)
  on_machine(() => expect play(steps).recorded >= 3)
}

test "long sessions of cuts keep the rules" with scenarios {
  first_sale: List<(Trader, Action)> = [(:ann, :sell(150, 0)), (:ann, :write(true))]
  steps = first_sale + draw_turns(each(0..12), turn_of_cuts)
  on_machine(() => expect play(steps).cuts >= 1)
}
