// Picks the route by which a book is searched, and follows it.
//
// Lots make this a knapsack problem, which going by rate alone gets wrong. Every route finds a
// cover with the least loss for any book, but each is only quick for some. Where covers tie, the
// routes choose differently, so sending a book another way can change its proposal.
import ../loans { Loan, Shares }
import ../plans { Answer, covers, is_valid_plan, rebate_lost }
import ./blocks { Block }
import ./choices
import ./slots { lost_is_rebate, only_open_count, part_adds_up, place, slots_add_up, slots_of }
import ./tiers { Ideal, marginal_rate }

// A book takes the first of these that suits it.
type Route =
  | choices          // Single shares beside a few lots: try each choice of lots (choices.stet).
  | block(at: Size)  // A loan of very large lots: try each recall of it (blocks.stet).
  | drafts(Ideal)    // Any other book: improve on the ideal cover (tiers.stet).

spec fn Route.is_for(self, loans: [Loan], need: Int) -> Bool {
  match self {
    :choices => true
    :block(at) => at < loans.size
    :drafts(ideal) => ideal.is_for(loans, need)
  }
}

// The loans beside a block are searched once for each of its recalls. Trying every choice of lots
// that often could be slow, so only a whole book takes that route.
fn route_for(loans: [Loan], need: Shares, is_whole_book: Bool) -> Route {
  proved require every loan in loans { loan.open > 0 }
  claim result.is_for(loans, need)

  margin = marginal_rate(loans, need)
  if is_whole_book and choices.suit(loans, margin) { return :choices }
  ideal = Ideal.new(loans, margin, need)
  if blocks.to_try(loans, margin, ideal.gap()) is some(at) { :block(at) } else { :drafts(ideal) }
}

fn solve_open(loans: [Loan], need: Shares, is_whole_book: Bool) -> Answer {
  proved require every loan in loans { loan.open > 0 }
  claim result.is_best(loans, need)

  match route_for(loans, need, is_whole_book) {
    :choices => choices.solve(loans, need)
    :block(at) => solve_around_block(loans, at, need)
    :drafts(ideal) => tiers.solve(loans, ideal, need)
  }
}

// Tries the recalls of the loan at `at`. Beside each, the other loans take a route of their own.
fn solve_around_block(loans: [Loan], at: Size, need: Shares) -> Answer {
  proved require at < loans.size and every loan in loans { loan.open > 0 }
  claim result.is_best(loans, need)

  block = Block.new(loans, at)
  recalls = block.recalls(need)
  var best: Answer? = none
  for done, recall in recalls {
    invariant if best is some(kept) {
      covers(kept.quantities, loans, need)
        and rebate_lost(loans, kept.quantities) == kept.least_loss
    }

    invariant every plan: List<Int> {
      if covers(plan, loans, need) and any tried in recalls[..done] { tried == plan[at] } {
        best is some(kept) and kept.least_loss <= rebate_lost(loans, plan)
      }
    }

    least = block.floor(recall, need) else continue
    if best is some(kept) and kept.least_loss <= least { continue }
    rest = solve_open(block.others, Shares(max(need - recall, 0)), is_whole_book: false)
    answer = block.added_to(rest, recall, proof_only(need))
    if best is some(kept) and kept.least_loss <= answer.least_loss { continue }
    best = answer
  }

  best else panic("the loans can cover the need")
}

// Leaves the loans with nothing open out of the search. An excluded borrower's are among them.
pub fn solve(loans: [Loan], need: Shares) -> Answer {
  claim result.is_best(loans, need)

  var quantities = List.filled(loans.size, 0)
  if need == 0 { return Answer { quantities, least_loss: 0 } }
  slots = slots_of(loans)
  kept = slots.filter(slot => slot.loan.open > 0)
  open_loans = kept.map(slot => slot.loan)
  found = solve_open(open_loans, need, is_whole_book: true)
  prove every plan: List<Int> {
    if covers(plan, loans, need) { found.least_loss <= rebate_lost(loans, plan) }
  } by {
    slots_add_up(loans, slots, plan, loans.size)
    only_open_count(slots, plan)
    spec recalls = kept.map(slot => slot.taken(plan))
    prove is_valid_plan(open_loans, recalls)
    part_adds_up(kept, plan, open_loans, recalls, kept.size)
  }

  proof lost_is_rebate(kept, open_loans, found.quantities, kept.size)
  place(proof_only(loans), kept, found.quantities, edit quantities)
  Answer { quantities, least_loss: found.least_loss }
}
