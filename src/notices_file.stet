// The format of a book's notices file. It's CSV with a row for each notice, and is the record of
// what has been recalled, and of what has since been returned or cancelled.
import csv
import time { Date }
import ./notices { Notice, Settlement }
import ./numbers { parse_shares }
import ./rows { BadFile, each_row }

const columns: List<Text> = ["written_at", "loan", "borrower", "quantity"]

// The file only has these once something is returned or cancelled.
const settled_columns: List<Text> = ["returned", "cancelled"]

// People open this file in a spreadsheet, so a name that looks like a formula is escaped.
pub fn encode(notices: [Notice]) -> Text {
  claim result.ends_with("\n")

  has_settlements = notices.any(notice => notice.due < notice.quantity)
  var writer = csv.Writer.for_people(',', line_ending: :lf)
  writer.write_row(if has_settlements { columns + settled_columns } else { columns })
  for notice in notices {
    var cells: List<Text> = [notice.written_at, notice.loan, notice.borrower, "{notice.quantity}"]
    if has_settlements {
      cells.push(notice.returns.map(part => "{part.shares} on {part.day}").join(" and "))
      cells.push("{notice.cancelled}")
    }

    writer.write_row(cells)
  }

  writer.take_text()
}

fn parse_return(text: Str) -> Settlement? {
  [shares, "on", day] = text.words().list() else return none
  Settlement { shares: try parse_shares(shares), outcome: :returned(try Date.parse(day)) }
}

fn parse_settlements(returned: Str, cancelled: Str) -> List<Settlement> {
  var settlements = List<Settlement>()
  if not returned.is_empty() {
    for part in returned.split_text(" and ") {
      settlement = parse_return(part)
        else fail BadFile { message: "returned must be SHARES on DATE, or several joined by and" }
      settlements.push(settlement)
    }
  }

  shares = parse_shares(cancelled)
    else fail BadFile { message: "cancelled must be a number of shares" }
  if shares > 0 { settlements.push(Settlement { shares, outcome: :cancelled }) }
  settlements
}

fn parse_notice(cells: [Text]) -> Notice {
  [written_at, loan, borrower, quantity, ..] = cells else panic("there's a cell for each column")
  var notice = Notice.new(
    csv.unescape_formula(written_at),
    csv.unescape_formula(loan),
    csv.unescape_formula(borrower),
    parse_shares(quantity) else fail BadFile { message: "quantity must be a number of shares" },
  )
  [returned, cancelled] = cells[columns.size..] else return notice
  for settlement in parse_settlements(returned, cancelled) {
    if notice.objection(settlement) is some(reason) {
      fail BadFile { message: "a return or cancellation is wrong, since the notice {reason}" }
    }

    notice.settle(settlement)
  }

  notice
}

pub fn parse(text: Str) -> List<Notice> {
  var notices = List<Notice>()
  _ = each_row(text, columns, settled_columns, cells => notices.push(parse_notice(cells)))
  notices
}
