// Finds the best cover of a book that has single shares beside a few lots.
//
// Drafts suit such a book badly, since it takes one for each single share that could stand in for
// part of a lot. But once the lots are chosen, the cheapest single shares are the best way to make
// up the rest. So this tries each choice of lots, and its time doesn't depend on the quantities.
import ../loans { Loan, Rate, Shares }
import ../plans { Answer, is_valid_plan, rebate_lost }
import ./singles { Singles }
import ./slots {
  Slot, are_valid, cost, fits, lost, order_is_ignored, place, shares_taken, slots_add_up, slots_of,
}

part proofs/choices

// Twenty all-or-nothing loans have this many choices. Books with more are left to the drafts.
const max_choices = 1 << 20

// A recall of each loan in lots, the need that's left for single shares, and what they all lose.
data Choice { recalls: List<Int>, left: Shares, loss: Int }

// Whether the book has single shares, and few enough choices of lots to try them all. But if the
// loans at the marginal rate are all single shares, going by rate is best, and drafts end at once.
pub fn suit(loans: [Loan], margin: Rate) -> Bool {
  proved require every loan in loans { loan.open > 0 }

  var count = 1
  for loan in loans {
    if loan.is_in_lots() { count *= loan.most_lots() + 1 }
    if count > max_choices { return false }
  }

  loans.any(loan => not loan.is_in_lots())
    and loans.any(loan => loan.rate == margin and loan.is_in_lots())
}

// Returns none if the loans can't cover the need.
fn best_choice(in_lots: [Slot], singles: Singles, need: Shares) -> Choice? {
  claim if result is some(choice) { choice.covers(in_lots, singles, need) }
  claim every plan: List<Int> {
    if plan_covers(plan, in_lots, singles, need) { is_as_good(result, plan, in_lots, singles) }
  }

  slot = in_lots.last()
    else return Choice { recalls: [], left: need, loss: try singles.least_loss(need) }
  others = in_lots[..in_lots.size - 1]
  var best: Choice? = none
  for lots in 0..slot.loan.most_lots() + 1 {
    invariant if best is some(choice) { choice.covers(in_lots, singles, need) }
    invariant every plan: List<Int> {
      if plan_covers(plan, in_lots, singles, need)
          and slot.taken(plan).ceil_div(slot.loan.lot) < lots {
        is_as_good(best, plan, in_lots, singles)
      }
    }

    recall = min(lots * slot.loan.lot, slot.loan.open)
    var choice = best_choice(others, singles, Shares(max(need - recall, 0))) else continue
    choice.loss += slot.loan.rate * recall
    if best is some(kept) and kept.loss <= choice.loss { continue }
    choice.recalls.push(recall)
    best = choice
  }

  best
}

pub fn solve(loans: [Loan], need: Shares) -> Answer {
  claim result.is_best(loans, need)

  slots = slots_of(loans)
  in_lots = slots.filter(slot => slot.loan.is_in_lots())
  singles = Singles.new(slots.filter(slot => not slot.loan.is_in_lots()))
  best = best_choice(in_lots, singles, need) else panic("the loans can cover the need")
  prove every plan: List<Int> {
    if is_valid_plan(loans, plan) and plan.sum() >= need { best.loss <= rebate_lost(loans, plan) }
  } by {
    slots_add_up(loans, slots, plan, loans.size)
    splits_by_lot(slots, plan)
    prove fits(slots, plan)
    order_is_ignored(singles.slots, slots.filter(slot => not slot.loan.is_in_lots()), plan)
    prove plan_covers(plan, in_lots, singles, need)
  }

  var quantities = List.filled(loans.size, 0)
  place(proof_only(loans), in_lots, best.recalls, edit quantities)
  place(proof_only(loans), singles.slots, singles.recalls(best.left), edit quantities)
  Answer { quantities, least_loss: best.loss }
}
