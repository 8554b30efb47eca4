// Sets apart a block, which is a loan of very large lots, at or near the marginal rate.
//
// Drafts suit that badly, since it takes one for each small lot that could stand in for part of the
// block's. So routes.stet tries the block's recalls, and leaves the rest of the need to the other
// loans. Going by rate is never beaten, so that rules out most recalls without a search. The tied
// loans are those at the marginal rate (tiers.stet).
import ../loans { Loan, Rate, Shares }
import ../plans { Answer, covers, is_valid_recall, rebate_lost, splits_at }
import ./singles { Singles }
import ./slots { Slot, slots_of }

// A block's lot is at least this many of the book's smallest, which is about how many drafts it
// would take. Fewer than this take no noticeable time, so they aren't worth a search for each
// recall. The figure is a round one, but changing it sends some books another way, which can change
// their ties.
const block_ratio = 10_000

// The most ways to recall the blocks, times the loans to search for each. Books with more are left
// to the drafts.
const max_work = 1 << 20

// The most shares that one more lot adds.
fn stride(loan: Loan) -> Int { min(loan.lot, loan.open) }

// Whether it's quick to search a book of this many loans for each way to recall the blocks.
fn are_few(blocks: [Slot], loan_count: Size) -> Bool {
  var work: Int = loan_count
  for slot in blocks {
    work *= slot.loan.most_lots() + 1
    if work > max_work { return false }
  }

  true
}

// The tied blocks are to blame for a gap that's wider than the lots of every other tied loan.
fn is_left_by_blocks(gap: Int, loans: [Loan], margin: Rate, block_size: Int) -> Bool {
  gap > 0 and loans.all(loan => {
    loan.rate != margin or stride(loan) >= block_size or stride(loan) < gap
  })
}

// Whether a block at another rate could beat the tied loans. Moving its shares costs the difference
// in rates, and saves at most what the shares of the gap lose.
fn could_save(block: Loan, margin: Rate, gap: Int, block_size: Int) -> Bool {
  block.rate != margin and block_size * (block.rate - margin).abs() < margin * gap
}

// The position of a block that would take many drafts, if there's one and it's quick to try. `gap`
// is between the tied loans' totals on either side of their target.
pub fn to_try(loans: [Loan], margin: Rate, gap: Int) -> Size? {
  claim if result is some(at) { at < loans.size }

  smallest_lot = try loans.filter(loan => loan.spread() > 0).map(loan => loan.lot).min()
  block_size = block_ratio * smallest_lot
  blocks = slots_of(loans).filter(slot => stride(slot.loan) >= block_size)
  if not are_few(blocks, loans.size) { return none }
  if is_left_by_blocks(gap, loans, margin, block_size) {
    return blocks.filter(slot => slot.loan.rate == margin).max_by(slot => stride(slot.loan))?.at
  }

  // Many recalls of a block at another rate may need a search. That's only sure to be quick if just
  // one other loan is in lots.
  if loans.count(loan => loan.is_in_lots()) > 2 { return none }
  blocks.first_where(slot => could_save(slot.loan, margin, gap, block_size))?.at
}

// One loan of a book, which is at position `at`, and the others.
pub type Block {
  pub readonly book: ProofOnly<List<Loan>>,
  pub readonly at: Size,
  loan: Loan,
  pub readonly others: List<Loan>,
  by_rate: Singles,
}
  claim @at < @book.size and @loan == @book[@at] and @others == @book.without(@at)
  claim @by_rate.allow_every_plan(@others)

pub fn Block.new(loans: [Loan], at: Size) -> Block {
  proved require at < loans.size
  claim result.book == loans and result.at == at

  others = loans[..at] + loans[at + 1..]
  by_rate = Singles.ignoring_lots(others)
  Block { book: proof_only(loans), at, loan: loans[at], others, by_rate }
}

// No cover with this recall of the block loses less. It's none if there's no such cover.
pub fn Block.floor(self, recall: Shares, need: Shares) -> Int? {
  claim every plan: List<Int> {
    if covers(plan, @book, need) and plan[@at] == recall {
      result is some(least) and least <= rebate_lost(@book, plan)
    }
  } by {
    splits_at(@book, plan, @at)
    prove covers(plan.without(@at), @others, max(need - recall, 0))
  }

  @loan.rate * recall + try @by_rate.least_loss(Shares(max(need - recall, 0)))
}

fn recalls_of(loan: Loan) -> List<Shares> {
  claim every recall in result { is_valid_recall(loan, recall) }
  claim every recall in 0..=loan.open {
    if is_valid_recall(loan, recall) { result.has(recall) }
  } by {
    prove result[recall.ceil_div(loan.lot)] == recall
  }

  List.filled_by(loan.most_lots() + 1, lots => Shares(min(lots * loan.lot, loan.open)))
}

// Every valid recall of the block, with the lowest floor first.
pub fn Block.recalls(self, need: Shares) -> List<Shares> {
  claim every recall in result { is_valid_recall(@book[@at], recall) }
  claim every recall in 0..=@book[@at].open {
    if is_valid_recall(@book[@at], recall) { result.has(recall) }
  }

  recalls_of(@loan).sorted_by(recall => @floor(recall, need) else Int.max_value())
}

// Turns the other loans' best cover of what this recall leaves into the book's best with it.
pub fn Block.added_to(self, take rest: Answer, recall: Shares, need: ProofOnly<Shares>) -> Answer {
  proved require is_valid_recall(@book[@at], recall)
    and rest.is_best(@others, max(need - recall, 0))
  claim covers(result.quantities, @book, need)
    and rebate_lost(@book, result.quantities) == result.least_loss
  claim every plan: List<Int> {
    if covers(plan, @book, need) and plan[@at] == recall {
      result.least_loss <= rebate_lost(@book, plan)
    }
  } by {
    splits_at(@book, plan, @at)
    prove covers(plan.without(@at), @others, max(need - recall, 0))
  }

  var answer = rest
  answer.quantities.insert(@at, recall)
  answer.least_loss += @loan.rate * recall
  proof splits_at(@book, answer.quantities, @at)
  answer
}
