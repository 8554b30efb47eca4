// Sets apart a block, which is a loan of very large lots, at or near the marginal rate.
//
// Drafts suit that badly, since it takes one for each small lot that could stand in for part of the
// block's. So routes.stet tries the block's recalls, and leaves the rest of the need to the other
// loans. Going by rate is never beaten, so that rules out most recalls without a search.
import ../loans { Loan, Rate, Shares }
import ../plans { Answer, covers, is_valid_recall, rebate_lost, splits_at }
import ./singles { Singles }
import ./slots { slots_of }

// A block's lots are at least this many of the book's smallest.
const block_ratio = 10_000

// The most ways to recall the blocks, times the loans to search for each. Books with more are left
// to the drafts.
const max_work = 1 << 20

// The most shares that one more lot adds.
fn stride(loan: Loan) -> Int { min(loan.lot, loan.open) }

// The position of a block that would take many drafts, if there's one and it's quick to try. `gap`
// is between the totals of the loans at the marginal rate that are on either side of their target.
pub fn to_try(loans: [Loan], margin: Rate, gap: Int) -> Size? {
  claim if result is some(at) { at < loans.size }

  least = block_ratio * try loans.filter(loan => loan.spread() > 0).map(loan => loan.lot).min()
  slots = slots_of(loans)
  blocks = slots.filter(slot => stride(slot.loan) >= least)
  var work = loans.size
  for slot in blocks {
    work *= slot.loan.most_lots() + 1
    if work > max_work { return none }
  }

  // Blocks at the marginal rate are to blame for a gap that's wider than the other lots there.
  if gap > 0 and not loans.any(loan => loan.rate == margin and gap <= stride(loan) < least) {
    return blocks.filter(slot => slot.loan.rate == margin).max_by(slot => stride(slot.loan))?.at
  }

  // A block at another rate matters if it's near enough to save some of what the gap loses. Many of
  // its recalls may need a search, which is only sure to be quick for one other loan in lots.
  if loans.count(loan => loan.is_in_lots()) > 2 { return none }
  blocks.first_where(slot => 0 < least * (slot.loan.rate - margin).abs() < margin * gap)?.at
}

// One loan of a book, which is at position `at`, and the others.
pub type Block {
  pub readonly book: ProofOnly<List<Loan>>,
  pub readonly at: Size,
  loan: Loan,
  pub readonly others: List<Loan>,
  by_rate: Singles,
}
  claim @at < @book.size and @loan == @book[@at] and @others == @book.without(@at)
  claim @by_rate.allow_every_plan(@others)

pub fn Block.new(loans: [Loan], at: Size) -> Block {
  proved require at < loans.size
  claim result.book == loans and result.at == at

  others = loans[..at] + loans[at + 1..]
  by_rate = Singles.ignoring_lots(others)
  Block { book: proof_only(loans), at, loan: loans[at], others, by_rate }
}

// No cover with this recall of the block loses less. It's none if there's no such cover.
pub fn Block.floor(self, recall: Shares, need: Shares) -> Int? {
  claim every plan: List<Int> {
    if covers(plan, @book, need) and plan[@at] == recall {
      result is some(least) and least <= rebate_lost(@book, plan)
    }
  } by {
    splits_at(@book, plan, @at)
    prove covers(plan.without(@at), @others, max(need - recall, 0))
  }

  @loan.rate * recall + try @by_rate.least_loss(Shares(max(need - recall, 0)))
}

fn recalls_of(loan: Loan) -> List<Shares> {
  claim every recall in result { is_valid_recall(loan, recall) }
  claim every recall in 0..=loan.open {
    if is_valid_recall(loan, recall) { result.has(recall) }
  } by {
    prove result[recall.ceil_div(loan.lot)] == recall
  }

  List.filled_by(loan.most_lots() + 1, lots => Shares(min(lots * loan.lot, loan.open)))
}

// Every valid recall of the block, with the lowest floor first.
pub fn Block.recalls(self, need: Shares) -> List<Shares> {
  claim every recall in result { is_valid_recall(@book[@at], recall) }
  claim every recall in 0..=@book[@at].open {
    if is_valid_recall(@book[@at], recall) { result.has(recall) }
  }

  recalls_of(@loan).sorted_by(recall => @floor(recall, need) else Int.max_value())
}

// Turns the other loans' best cover of what this recall leaves into the book's best with it.
pub fn Block.added_to(self, take rest: Answer, recall: Shares, need: ProofOnly<Shares>) -> Answer {
  proved require is_valid_recall(@book[@at], recall)
    and rest.is_best(@others, max(need - recall, 0))
  claim covers(result.quantities, @book, need)
    and rebate_lost(@book, result.quantities) == result.least_loss
  claim every plan: List<Int> {
    if covers(plan, @book, need) and plan[@at] == recall {
      result.least_loss <= rebate_lost(@book, plan)
    }
  } by {
    splits_at(@book, plan, @at)
    prove covers(plan.without(@at), @others, max(need - recall, 0))
  }

  spec others = rest.quantities
  var answer = rest
  answer.quantities.insert(@at, recall)
  answer.least_loss += @loan.rate * recall
  prove answer.quantities.without(@at) == others
  proof splits_at(@book, answer.quantities, @at)
  answer
}
