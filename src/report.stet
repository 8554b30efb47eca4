// What the console prints. No text here ends with a line break.
import printf
import unicode
import ./commands { Sale, Verb }
import ./loans { Loan, Rate }
import ./notices { Notice, Settlement }
import ./numbers { Percent }
import ./proposal { Proposal, Recall }

// Shares times a rate: the rebate in a year, for each 1.00 of the share price.
type Rebate = Decimal(6)

fn percent(rate: Rate) -> Text { "{Percent.units(rate).text().without_trailing_zeros()}%" }

fn rebate(units: Int) -> Text {
  Rebate.units(units).text().without_trailing_zeros().with_commas()
}

fn table_of(rows: [List<Text>], alignments: [unicode.Align]) -> Text {
  unicode.format_table(rows, alignments).trim_end()
}

const loan_headings: List<Text> = ["Loan", "Borrower", "Open", "Lot", "Rate"]

fn loan_cells(loan: Loan) -> List<Text> {
  [loan.id, loan.borrower, loan.open.with_commas(), loan.lot.with_commas(), percent(loan.rate)]
}

pub fn help() -> Text {
  table_of(Verb.all.map(verb => [verb.usage, verb.purpose]), [])
}

pub fn book_size(loans: [Loan]) -> Text {
  "{loans.size.with_noun("loan")}, {loans.sum(loan => loan.open).with_noun("share")} open."
}

pub fn loan_table(loans: [Loan]) -> Text {
  var rows: List<List<Text>> = [loan_headings]
  for loan in loans { rows.push(loan_cells(loan)) }
  table_of(rows, [:left, :left, :right, :right, :right])
}

pub fn excluded(borrowers: [Text]) -> Text {
  if borrowers.is_empty() { "No borrower is excluded." } else { "Excluded: {borrowers.join("; ")}" }
}

// The row names the loan and its borrower, and has the quantity in the Recall column.
spec fn shows_recall(row: [Text], loan: Loan, quantity: Int) -> Bool {
  row.size == 7
    and row[0] == loan.id
    and row[1] == loan.borrower
    and row[5].bytes == decimal_with_commas(quantity)
}

fn recall_cells(recall: Recall) -> List<Text> {
  claim shows_recall(result, recall.loan, recall.quantity)

  lost = rebate(recall.quantity * recall.loan.rate)
  loan_cells(recall.loan) + [recall.quantity.with_commas(), lost]
}

fn recall_rows(proposal: Proposal) -> List<List<Text>> {
  claim result.size == proposal.positions().size and every row, at in proposal.positions() {
    shows_recall(result[row], proposal.book[at], proposal.quantities[at])
  }

  proposal.recalls().map(recall => recall_cells(recall))
}

fn recall_table(proposal: Proposal) -> Text {
  var rows: List<List<Text>> = [loan_headings + ["Recall", "Rebate lost"]]
  rows.append(recall_rows(proposal))
  table_of(rows, [:left, :left, :right, :right, :right, :right, :right])
}

fn coverage(shortfall: Int, proposal: Proposal) -> Text {
  // It never says "Covered" while shares are uncovered, and it states their number.
  claim if proposal.uncovered > 0 {
    result == "UNCOVERED: {proposal.uncovered.with_noun("share")}."
  } else {
    result.starts_with("Covered")
  }

  surplus = proposal.total() - shortfall
  if proposal.uncovered > 0 {
    "UNCOVERED: {proposal.uncovered.with_noun("share")}."
  } else if surplus > 0 {
    "Covered, with {surplus.with_noun("share")} to spare."
  } else {
    "Covered exactly."
  }
}

pub fn proposed(sale: Sale, proposal: Proposal) -> Text {
  claim proposal.quantities.sum() == 0 or result.contains(recall_table(proposal))
  claim result.ends_with(coverage(sale.shortfall(), proposal))

  var lines: List<Text> = [
    "Selling {sale.shares.with_commas()} with {sale.on_hand.with_commas()} on hand: "
      + "the shortfall is {sale.shortfall().with_noun("share")}.",
  ]
  if proposal.total() == 0 {
    lines.push("No recalls.")
  } else {
    lines.push(recall_table(proposal))
    lines.push(
      "Recalling {proposal.total().with_noun("share")} loses {rebate(proposal.loss())} of rebate "
        + "a year for each 1.00 of share price."
    )
  }

  lines.push(coverage(sale.shortfall(), proposal))
  prove proposal.total() == 0 or appears_at(lines.join("\n"), lines[1], lines[0].size + 1)
  lines.join("\n")
}

pub fn earlier_notices(taken_off: Int, file: Str) -> Text {
  "That's after {taken_off.with_noun("share")} already recalled in {file_name(file)}."
}

pub fn misfit(id: Str) -> Text { "Check loan {shown(id)}: its notices don't fit the book." }

pub fn write_question(proposal: Proposal) -> Text {
  left = if proposal.uncovered > 0 {
    ", leaving {proposal.uncovered.with_commas()} uncovered"
  } else {
    ""
  }

  "Write {proposal.recalls().size.with_noun("recall notice")} for {proposal.total().with_noun("share")}{left}?"
}

pub fn written(count: Int, file: Str) -> Text {
  "Wrote {count.with_noun("recall notice")} to {file_name(file)}."
}

fn notice_cells(number: Int, notice: Notice) -> List<Text> {
  [
    "{number}",
    if notice.written_on() is some(day) { "{day}" } else { shown(notice.written_at) },
    shown(notice.loan),
    shown(notice.borrower),
    notice.quantity.with_commas(),
    notice.returned().with_commas(),
    notice.cancelled.with_commas(),
    notice.due.with_commas(),
  ]
}

pub fn notice_list(notices: [Notice]) -> Text {
  if notices.is_empty() { return "No notices." }
  var rows: List<List<Text>> = [
    ["Notice", "Written", "Loan", "Borrower", "Recalled", "Returned", "Cancelled", "Due"],
  ]
  for at, notice in notices { rows.push(notice_cells(at + 1, notice)) }
  listing = table_of(rows, [:left, :left, :left, :left, :right, :right, :right, :right])
  "{listing}\n{notices.sum(notice => notice.due).with_noun("share")} due."
}

pub fn settle_question(number: Int, notice: Notice, settlement: Settlement) -> Text {
  shares = "{settlement.shares.with_noun("share")} of notice {number}"
  match settlement.outcome {
    :returned(day) => "Record {shares} as returned by {shown(notice.borrower)} on {day}?"
    :cancelled => "Cancel {shares} to {shown(notice.borrower)}?"
  }
}

pub fn still_due(number: Int, notice: Notice) -> Text {
  "Notice {number} has {notice.due.with_noun("share")} due."
}

fn shown(text: Str) -> Text { printf.replace_control_chars(text) }

fn file_name(path: Str) -> Text { shown(path.cut_last('/').1 else path) }
