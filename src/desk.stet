// The state of the console, and what each command does to it.
import time
import ./commands { Command, Refusal, Request, Sale, Verb }
import ./exclusions { Exclusions }
import ./files { Ledger }
import ./keyboard { Keyboard }
import ./loans { Loan }
import ./notices { Settlement }
import ./proposal { Proposal, propose }
import ./report
import ./spelling { borrower_key }

// A sale, and the recalls that the trader was last shown for it.
type Pending { sale: Sale, excluded: ProofOnly<Set<Text>>, proposal: Proposal }
  claim @proposal == propose(@proposal.book, @excluded, @sale.shortfall())

pub type Desk { ledger: Ledger? = none, exclusions: Exclusions, pending: Pending? = none }
  // A proposal never outlives the loans or the exclusions that it was made for.
  claim if @pending is some(pending) {
    @ledger is some(ledger)
      and pending.proposal.book == ledger.open_book.loans
      and every loan in ledger.open_book.loans {
        pending.excluded.has(loan.borrower) == @exclusions.has(loan.borrower)
      }
  }

  // So it never disturbs an excluded borrower.
  claim if @pending is some(pending) {
    every at, loan in pending.proposal.book {
      if @exclusions.has(loan.borrower) { pending.proposal.quantities[at] == 0 }
    }
  }

pub fn Desk.new() -> Desk { Desk { exclusions: Exclusions.new() } }

fn no_book() -> Refusal { Refusal { message: "no book is loaded. Type load FILE" } }

fn Desk.loans(self) -> [Loan] {
  ledger = @ledger else fail no_book()
  ledger.open_book.loans
}

// Whatever was loaded is dropped first, so that a mistyped name can't leave the wrong book in use.
fn Desk.load(edit self, name: Str) {
  claim @pending is none and (succeeds or @ledger is none)

  @ledger = none
  @pending = none
  if name.is_empty() { fail Verb.load.misuse() }
  ledger = files.load(name)
  Console.print("Loaded {report.book_size(ledger.open_book.loans)}")
  if ledger.taken_off() > 0 {
    Console.print(report.earlier_notices(ledger.taken_off(), ledger.notices_name))
  }

  for id in ledger.open_book.misfits { Console.print(report.misfit(id)) }
  @ledger = ledger
}

fn Desk.show_book(self) {
  Console.print(report.loan_table(@loans()))
  Console.print(report.book_size(@loans()))
}

fn Desk.show_notices(self) {
  ledger = @ledger else fail no_book()
  Console.print(report.notice_list(ledger.notices))
}

fn Desk.propose(edit self, sale: Sale) {
  excluded = Set.of(@exclusions.among(@loans()))
  proposal = propose(@loans(), excluded, sale.shortfall())
  Console.print(report.proposed(sale, proposal))
  @pending = Pending { sale, excluded: proof_only(excluded), proposal }
}

fn Desk.sell(edit self, operand: Str) {
  claim if succeeds { @pending?.sale == commands.parse_sale(operand) } else { @pending is none }

  @pending = none
  sale = commands.parse_sale(operand)
  excluded = @exclusions.among(@loans())
  if not excluded.is_empty() { Console.print(report.excluded(excluded)) }
  @propose(sale)
}

// A pending sale is proposed again, so that `pending` never recalls from an excluded borrower.
fn Desk.replace_exclusions(edit self, take changed: Exclusions) {
  outdated = @pending.take()
  @exclusions = changed
  Console.print(report.excluded(@exclusions.among(@loans())))
  if outdated is some(pending) { @propose(pending.sale) }
}

fn Desk.exclude_by_name(edit self, name: Str) {
  key = borrower_key(name)
  if not @loans().any(loan => borrower_key(loan.borrower) == key) {
    fail Refusal { message: "the book has no borrower \"{name}\"" }
  }

  var changed = @exclusions
  changed.add(name)
  @replace_exclusions(changed)
}

fn Desk.exclude_by_menu(edit self, keyboard: Keyboard) {
  // The menu has every borrower, and starts with just the excluded ones marked.
  claim before Keyboard.choose(_, _, offered, ticked) {
    old @ledger is some(ledger)
      and every loan in ledger.open_book.loans { offered.has(loan.borrower) }
      and every at in 0..offered.size { ticked.has(at) == (old @exclusions).has(offered[at]) }
  }

  claim every Keyboard.choose(_, _, offered, _) returned answer {
    if answer is some(picked) {
      @exclusions.follow_menu(old @exclusions, offered, picked)
    } else {
      identical(self, old self)
    }
  }

  claim @pending?.sale == (old @pending)?.sale

  borrowers = exclusions.borrowers(@loans())
  if borrowers.is_empty() { fail Refusal { message: "the book has no borrowers" } }
  var marked = List<Size>()
  for at, borrower in borrowers {
    if @exclusions.has(borrower) { marked.push(at) }
  }

  chosen = keyboard.choose("Borrowers to exclude", borrowers, marked) else {
    Console.print("The exclusions are unchanged.")
    return
  }

  var changed = @exclusions
  changed.set(borrowers, chosen)
  @replace_exclusions(changed)
}

fn Desk.write(edit self, keyboard: Keyboard) {
  // The notices are the pending recalls, and the trader has just said yes to those.
  claim before Ledger.add_notices(_, added) {
    old @pending is some(shown)
      and notices.are_for(added, shown.proposal)
      and last Keyboard.confirm(_, question) returned true
      and question == report.write_question(shown.proposal)
  }

  // No notice goes to an excluded borrower.
  claim before Ledger.add_notices(_, added) {
    every notice in added { not (old @exclusions).has(notice.borrower) }
  }

  // A yes is acted on, and a proposal is only written once.
  claim if succeeds {
    after Keyboard.confirm(_, _) returned true { Ledger.add_notices returned _ }
  }

  claim Ledger.add_notices.calls.size <= 1
  claim if Ledger.add_notices returned _ { @pending is none }

  edit ledger = @ledger else fail no_book()
  pending = @pending else fail Refusal { message: "nothing is proposed. Type sell SHARES" }
  recalls = pending.proposal.recalls()
  if recalls.is_empty() { fail Refusal { message: "the proposal has no recalls" } }
  if not keyboard.confirm(report.write_question(pending.proposal)) {
    Console.print("No notices were written.")
    return
  }

  if Stdout.flush() is not :done {
    fail Refusal { message: "nothing was written, because the proposal couldn't be printed" }
  }

  ledger.add_notices(notices.for_proposal(pending.proposal, time.format(Clock.now())))
  @pending = none
  Console.print(report.written(recalls.size, ledger.notices_name))
}

// A pending sale is proposed again, since more shares may now be open.
fn Desk.settle(edit self, request: Request, keyboard: Keyboard) {
  // What's recorded is what was typed, and the trader has just said yes to that.
  claim before Ledger.settle(_, at, settlement) {
    old @ledger is some(ledger)
      and at == request.notice - 1
      and at < ledger.notices.size
      and settlement.shares == (request.shares else ledger.notices[at].due)
      and settlement.outcome == request.outcome
      and last Keyboard.confirm(_, question) returned true
      and question == report.settle_question(request.notice, ledger.notices[at], settlement)
  }

  // Nothing that the rules allow is refused before asking.
  claim if old @ledger is some(ledger) and 1 <= request.notice <= ledger.notices.size {
    if ledger.allows(request.notice - 1, Settlement {
      shares: request.shares else ledger.notices[request.notice - 1].due,
      outcome: request.outcome,
    }) {
      Keyboard.confirm called
    }
  }

  // A yes is acted on once, and anything else changes nothing.
  claim if succeeds {
    after Keyboard.confirm(_, _) returned true { Ledger.settle returned _ }
  }

  claim Ledger.settle.calls.size <= 1
  claim Ledger.settle returned _ or identical(self, old self)
  claim @pending?.sale == (old @pending)?.sale

  edit ledger = @ledger else fail no_book()
  at = request.notice - 1
  notice = ledger.notices.get(at)
    else fail Refusal { message: "there's no notice {request.notice}" }
  settlement = Settlement { shares: request.shares else notice.due, outcome: request.outcome }
  if ledger.objection(at, settlement) is some(reason) {
    fail Refusal { message: "notice {request.notice} {reason}" }
  }

  if not keyboard.confirm(report.settle_question(request.notice, notice, settlement)) {
    Console.print("Nothing was recorded.")
    return
  }

  if Stdout.flush() is not :done {
    fail Refusal { message: "nothing was recorded, because the question couldn't be printed" }
  }

  ledger.settle(at, settlement)
  Console.print(report.still_due(request.notice, ledger.notices[at]))
  if @pending.take() is some(outdated) { @propose(outdated.sale) }
}

// Returns false if the trader is done.
pub fn Desk.run(edit self, command: Command, keyboard: Keyboard) -> Bool {
  // Only a name or an answer to the menu changes who is excluded.
  claim identical(@exclusions, old @exclusions)
    or (command.verb is :exclude
      and (not command.operand.is_empty() or Keyboard.choose returned some(_)))

  // Any of the book's borrowers can be excluded by name. Any other name changes nothing.
  claim if command.verb is :exclude and not command.operand.is_empty() {
    if old @ledger is some(ledger) and any loan in ledger.open_book.loans {
      borrower_key(loan.borrower) == borrower_key(command.operand)
    } {
      succeeds
        and @exclusions.follow_name(old @exclusions, command.operand)
        and @pending?.sale == (old @pending)?.sale
    } else {
      fails and identical(self, old self)
    }
  }

  // A proposal only becomes pending by being printed.
  claim if @pending is some(pending) and not identical(@pending, old @pending) {
    last Console.print(text) returned _ and text == report.proposed(pending.sale, pending.proposal)
  }

  match command.verb {
    :load => @load(command.operand)
    :book => @show_book()
    :sell => @sell(command.operand)
    :exclude if command.operand.is_empty() => @exclude_by_menu(keyboard)
    :exclude => @exclude_by_name(command.operand)
    :write => @write(keyboard)
    :notices => @show_notices()
    :returned => @settle(commands.parse_return(command.operand), keyboard)
    :cancel => @settle(commands.parse_cancel(command.operand), keyboard)
    :help => Console.print(report.help())
    :quit => return false
  }

  true
}
