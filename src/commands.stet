// The commands that the trader types.
import time { Date }
import ./loans { Shares }
import ./notices { Outcome }
import ./numbers { parse_shares }

// Why a command wasn't carried out, in words for the trader.
pub data Refusal { message: Text }

pub table Verb | usage: Str                         | purpose: Str {
  load         | "load FILE"                        | "Load a book of open loans from a CSV file"
  book         | "book"                             | "Show the loans"
  sell         | "sell SHARES [have SHARES]"        | "Propose recalls for a sale, less any shares on hand"
  exclude      | "exclude [NAME]"                   | "Choose the borrowers who must not be disturbed"
  write        | "write"                            | "Write the proposed recall notices, after asking"
  notices      | "notices"                          | "List the notices, and the shares that are due"
  returned     | "returned NOTICE [SHARES] on DATE" | "Record shares that came back, after asking"
  cancel       | "cancel NOTICE [SHARES]"           | "Withdraw shares that are due, after asking"
  help         | "help"                             | "Show these commands"
  quit         | "quit"                             | "Leave"
}

pub data Command { verb: Verb, operand: Text }

pub data Sale { shares: Shares, on_hand: Shares }

pub fn Sale.shortfall(self) -> Shares { max(@shares - @on_hand, 0) }

// A return or a cancellation, as it was typed. With no `shares`, it's for all that are due.
pub data Request { notice: Int, shares: Shares? = none, outcome: Outcome }

pub fn Verb.misuse(self) -> Refusal { Refusal { message: "usage: {@usage}" } }

// Returns none for a blank line.
pub fn parse(line: Str) -> Command? {
  words = line.words_n(2)
  name = try words.first()
  verb = Verb.from_name(name.lower_ascii())
    else fail Refusal { message: "there's no command \"{name}\". Type help for the list" }
  operand = words.get(1) else ""
  if not operand.is_empty() and verb is not (:load | :sell | :exclude | :returned | :cancel) {
    fail verb.misuse()
  }

  Command { verb, operand }
}

fn shares_in(word: Str) -> Shares {
  parse_shares(word)
    else fail Refusal { message: "\"{word}\" isn't a whole number of shares from 0 to a trillion" }
}

pub fn parse_sale(operand: Str) -> Sale {
  match operand.lower_ascii().words().list() {
    [shares] => Sale { shares: shares_in(shares), on_hand: 0 }
    [shares, "have", on_hand] => Sale { shares: shares_in(shares), on_hand: shares_in(on_hand) }
    else => fail Verb.sell.misuse()
  }
}

fn notice_in(word: Str) -> Int {
  parse_shares(word) else fail Refusal { message: "\"{word}\" isn't a notice's number" }
}

fn day_in(word: Str) -> Date {
  Date.parse(word)
    else fail Refusal { message: "\"{word}\" isn't a real day, written as YYYY-MM-DD" }
}

pub fn parse_return(operand: Str) -> Request {
  match operand.lower_ascii().words().list() {
    [notice, "on", day] => Request { notice: notice_in(notice), outcome: :returned(day_in(day)) }
    [notice, shares, "on", day] => Request {
      notice: notice_in(notice),
      shares: shares_in(shares),
      outcome: :returned(day_in(day)),
    }
    else => fail Verb.returned.misuse()
  }
}

pub fn parse_cancel(operand: Str) -> Request {
  match operand.words().list() {
    [notice] => Request { notice: notice_in(notice), outcome: :cancelled }
    [notice, shares] => Request {
      notice: notice_in(notice),
      shares: shares_in(shares),
      outcome: :cancelled,
    }
    else => fail Verb.cancel.misuse()
  }
}

expect parse("  ") is none
expect parse(" LOAD  my book.csv ") == Command { verb: :load, operand: "my book.csv" }
expect parse("quit now") fails Refusal { message: "usage: quit" }
expect parse_sale("1,500 have 200").shortfall() == 1300
expect parse_sale("100 have 200").shortfall() == 0
expect parse_sale(each("", "-5", "1.5", "1 000", "5 have", "5 have x")) fails Refusal { .. }

expect parse_return("2  1,300 ON 2028-02-29")
  == Request { notice: 2, shares: 1300, outcome: :returned(Date { year: 2028, month: 2, day: 29 }) }

expect parse_return(
  each("", "1", "1 5", "1 5 2026-03-03", "on 2026-03-03", "1 on", "1 5 5 on 2026-03-03")
) fails Refusal { message: "usage: returned NOTICE [SHARES] on DATE" }

expect parse_cancel("2") == Request { notice: 2, outcome: :cancelled }
expect parse_cancel("2  1,300") == Request { notice: 2, shares: 1300, outcome: :cancelled }

expect parse_cancel(each("", "1 100 200", "1 100 on 2026-03-03")) fails Refusal {
  message: "usage: cancel NOTICE [SHARES]",
}
