// Finds the best cover of a book with a block, or loan of very large lots, near the marginal rate.
//
// Drafts suit that badly, since it takes one for each small lot that could stand in for part of the
// block's. So this tries the block's recalls, and leaves the rest of the need to the other loans.
// Going by rate is never beaten, so that rules out most recalls without a search.
import ../loans { Loan, Rate, Shares }
import ../plans { Answer, covers, is_valid_recall, rebate_lost, splits_at }
import ./cheapest
import ./singles { Singles }
import ./slots { slots_of }

// A block's lots are at least this many of the book's smallest.
const block_ratio = 10_000

// The most ways to recall the blocks, times the loans to search for each. Books with more are left
// to the drafts.
const max_work = 1 << 20

// The most shares that one more lot adds.
fn stride(loan: Loan) -> Int { min(loan.lot, loan.open) }

// The position of a block that would take many drafts, if there's one and it's quick to try. `gap`
// is between the totals of the loans at the marginal rate that are on either side of their target.
pub fn to_try(loans: [Loan], margin: Rate, gap: Int) -> Size? {
  claim if result is some(at) { at < loans.size }

  least = block_ratio * try loans.filter(loan => loan.spread() > 0).map(loan => loan.lot).min()
  slots = slots_of(loans)
  blocks = slots.filter(slot => stride(slot.loan) >= least)
  var work = loans.size
  for slot in blocks {
    work *= slot.loan.most_lots() + 1
    if work > max_work { return none }
  }

  // Blocks at the marginal rate are to blame for a gap that's wider than the other lots there.
  if gap > 0 and not loans.any(loan => loan.rate == margin and gap <= stride(loan) < least) {
    return blocks.filter(slot => slot.loan.rate == margin).max_by(slot => stride(slot.loan))?.at
  }

  // A block at another rate matters if it's near enough to save some of what the gap loses. Many of
  // its recalls may need a search, which is only sure to be quick for one other loan in lots.
  if loans.count(loan => loan.is_in_lots()) > 2 { return none }
  blocks.first_where(slot => 0 < least * (slot.loan.rate - margin).abs() < margin * gap)?.at
}

// Every valid recall of the loan.
fn recalls_of(loan: Loan) -> List<Shares> {
  claim every recall in result { is_valid_recall(loan, recall) }
  claim every recall in 0..=loan.open {
    if is_valid_recall(loan, recall) { result.has(recall) }
  } by {
    prove result[recall.ceil_div(loan.lot)] == recall
  }

  List.filled_by(loan.most_lots() + 1, lots => Shares(min(lots * loan.lot, loan.open)))
}

// No cover with this recall of the block loses less. It's none if there's no such cover.
fn floor(block: Loan, recall: Shares, by_rate: Singles, need: Shares) -> Int? {
  block.rate * recall + try by_rate.least_loss(Shares(max(need - recall, 0)))
}

// `at` is the block's position.
pub fn solve(loans: [Loan], at: Size, need: Shares) -> Answer {
  proved require at < loans.size and every loan in loans { loan.open > 0 }
  claim result.is_best(loans, need)

  block = loans[at]
  others = loans[..at] + loans[at + 1..]
  prove others == loans.without(at)
  by_rate = Singles.ignoring_lots(others)
  recalls =
    recalls_of(block).sorted_by(recall => floor(block, recall, by_rate, need) else Int.max_value())

  var best: Answer? = none
  for done, recall in recalls {
    invariant if best is some(kept) {
      covers(kept.quantities, loans, need)
        and rebate_lost(loans, kept.quantities) == kept.least_loss
    }

    invariant every plan: List<Int> {
      if covers(plan, loans, need) and any tried in recalls[..done] { tried == plan[at] } {
        best is some(kept) and kept.least_loss <= rebate_lost(loans, plan)
      }
    }

    bound = floor(block, recall, by_rate, need)
    prove every plan: List<Int> {
      if covers(plan, loans, need) and plan[at] == recall {
        bound is some(least) and least <= rebate_lost(loans, plan)
      }
    } by {
      splits_at(loans, plan, at)
      prove covers(plan.without(at), others, max(need - recall, 0))
    }

    least = bound else continue
    if best is some(kept) and kept.least_loss <= least { continue }
    var answer = cheapest.solve_open(others, Shares(max(need - recall, 0)))
    prove every plan: List<Int> {
      if covers(plan, loans, need) and plan[at] == recall {
        answer.least_loss + block.rate * recall <= rebate_lost(loans, plan)
      }
    } by {
      splits_at(loans, plan, at)
      prove covers(plan.without(at), others, max(need - recall, 0))
    }

    spec rest = answer.quantities
    answer.quantities.insert(at, recall)
    answer.least_loss += block.rate * recall
    prove answer.quantities.without(at) == rest
    proof splits_at(loans, answer.quantities, at)
    if best is some(kept) and kept.least_loss <= answer.least_loss { continue }
    best = answer
  }

  best else panic("the loans can cover the need")
}
