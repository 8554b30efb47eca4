// The state of the console, and what each command does to it.
import ./commands { Command, Refusal, Sale, Verb }
import ./files
import ./loans { Loan }
import ./proposal { Proposal, propose }
import ./report

// A sale, and the recalls that the trader was last shown for it.
data Pending { sale: Sale, proposal: Proposal }

pub type Desk { book: List<Loan>? = none, pending: Pending? = none }

pub fn Desk.new() -> Desk { Desk {} }

fn Desk.loans(self) -> [Loan] {
  @book else fail Refusal { message: "no book is loaded. Type load FILE" }
}

// Whatever was loaded is dropped first, so that a mistyped name can't leave the wrong book in use.
fn Desk.load(edit self, name: Str) {
  @book = none
  @pending = none
  if name.is_empty() { fail Verb.load.misuse() }
  @book = files.load(name)
  Console.print("Loaded {report.book_size(@loans())}")
}

fn Desk.show_book(self) {
  Console.print(report.loan_table(@loans()))
  Console.print(report.book_size(@loans()))
}

fn Desk.propose(edit self, sale: Sale) {
  proposal = propose(@loans(), Set(), sale.shortfall())
  Console.print(report.proposed(sale, proposal))
  @pending = Pending { sale, proposal }
}

fn Desk.sell(edit self, operand: Str) {
  @pending = none
  @propose(commands.parse_sale(operand))
}

// Returns false if the trader is done.
pub fn Desk.run(edit self, command: Command) -> Bool {
  match command.verb {
    :load => @load(command.operand)
    :book => @show_book()
    :sell => @sell(command.operand)
    :help => Console.print(report.help())
    :quit => return false
  }

  true
}
