// Finds the recalls that cover a number of shares and lose the least rebate.
//
// Lots make this a knapsack problem, which going by rate alone gets wrong. The marginal rate is the
// one at which the cheapest shares add up to the need. The loans at that rate cost the same per
// share, so only their totals matter (totals.stet). The others are then tried one at a time
// (drafts.stet). If the book has single shares and only a few lots, each choice of lots is tried
// instead (choices.stet). So is each recall of a loan with very large lots, where it would take too
// many drafts (blocks.stet).
import ../loans { Loan, Shares }
import ../plans {
  Answer, is_all_needed, is_cover, is_needed, is_valid_plan, is_valid_recall, loss, pay_alike,
  rebate_lost, same_loss,
}
import ./blocks
import ./choices
import ./slots {
  fits, lost_is_rebate, only_open_count, part_adds_up, place, slots_add_up, slots_of,
}
import ./tiers { Ideal, marginal_rate }

part proofs/cheapest

pub fn solve_open(loans: [Loan], need: Shares) -> Answer {
  proved require every loan in loans { loan.open > 0 }
  claim result.is_best(loans, need)

  margin = marginal_rate(loans, need)
  ideal = Ideal.new(loans, margin, need)
  if blocks.to_try(loans, margin, ideal.gap()) is some(at) { return blocks.solve(loans, at, need) }
  tiers.solve(loans, ideal, need)
}

// If the tied loans are all single shares, going by rate is best, and the search ends at once.
fn suits_choices(loans: [Loan], need: Shares) -> Bool {
  if not choices.suit(loans) { return false }
  margin = marginal_rate(loans, need)
  loans.any(loan => loan.rate == margin and loan.is_in_lots())
}

// Leaves the loans with nothing open out of the search. An excluded borrower's are among them.
fn solve(loans: [Loan], need: Shares) -> Answer {
  claim result.is_best(loans, need)

  var quantities = List.filled(loans.size, 0)
  if need == 0 { return Answer { quantities, least_loss: 0 } }
  slots = slots_of(loans)
  kept = slots.filter(slot => slot.loan.open > 0)
  open_loans = kept.map(slot => slot.loan)
  found = if suits_choices(open_loans, need) {
    choices.solve(open_loans, need)
  } else {
    solve_open(open_loans, need)
  }

  prove every plan: List<Int> {
    if is_valid_plan(loans, plan) and plan.sum() >= need {
      found.least_loss <= rebate_lost(loans, plan)
    }
  } by {
    slots_add_up(loans, slots, plan, loans.size)
    prove fits(slots, plan)
    only_open_count(slots, plan)
    spec recalls = kept.map(slot => slot.taken(plan))
    prove is_valid_plan(open_loans, recalls)
    part_adds_up(kept, plan, open_loans, recalls, kept.size)
  }

  proof lost_is_rebate(kept, open_loans, found.quantities, kept.size)
  place(proof_only(loans), kept, found.quantities, edit quantities)
  Answer { quantities, least_loss: found.least_loss }
}

// Hands back the shares that the need can do without. A loan that earns no rebate is free to
// recall, but its borrower still shouldn't be disturbed for nothing.
fn trim(loans: [Loan], edit quantities: List<Int>, need: Shares) {
  proved require is_valid_plan(loans, quantities) and quantities.sum() >= need
  claim is_valid_plan(loans, quantities) and quantities.sum() >= need
  claim is_all_needed(loans, quantities, need)
  claim rebate_lost(loans, quantities) <= rebate_lost(loans, old quantities)

  var surplus = quantities.sum() - need
  for at, loan in loans {
    invariant is_valid_plan(loans, quantities)
      and surplus == quantities.sum() - need
      and surplus >= 0
    invariant every i in 0..loans.size { quantities[i] <= (old quantities)[i] }
    invariant every i in 0..at { is_needed(loans[i], quantities[i], surplus) }

    kept = loan.round_up(Shares(max(quantities[at] - surplus, 0)))
    surplus -= quantities[at] - kept
    quantities[at] = kept
  }
}

// Fewer shares may do if they come from other loans at 0%. Those all lose the same, so they're
// searched again as a book of their own, in which each share loses 1.
fn spare_free_loans(loans: [Loan], edit quantities: List<Int>, need: Shares) {
  proved require is_valid_plan(loans, quantities) and quantities.sum() >= need
  claim is_valid_plan(loans, quantities) and need <= quantities.sum() <= (old quantities).sum()
  claim pay_alike(loans, quantities, old quantities)
  claim every plan: List<Int> {
    if is_valid_plan(loans, plan)
        and plan.sum() >= need
        and pay_alike(loans, plan, old quantities) {
      quantities.sum() <= plan.sum()
    }
  }

  if quantities.sum() == need { return }
  paid = List.filled_by(loans.size, at => if loans[at].rate > 0 { quantities[at] } else { 0 })
  free =
    loans.map(loan => Loan { ..loan, open: if loan.rate > 0 { 0 } else { loan.open }, rate: 1 })
  fewest = solve(free, Shares(max(need - paid.sum(), 0)))
  prove every plan: List<Int> {
    if is_valid_plan(loans, plan) and plan.sum() >= need and pay_alike(loans, plan, quantities) {
      paid.sum() + fewest.least_loss <= plan.sum()
    }
  } by {
    spec unpaid = range_list(0, loans.size).map(at => plan[at] - paid[at])
    prove is_valid_plan(free, unpaid)
    free_shares_add_up(free, paid, unpaid, plan, loans.size)
  }

  spared = List.filled_by(loans.size, at => paid[at] + fewest.quantities[at])
  proof free_shares_add_up(free, paid, fewest.quantities, spared, loans.size)
  if spared.sum() < quantities.sum() { quantities = spared }
}

// Returns the quantity to recall from each loan.
pub fn cover(loans: [Loan], need: Shares) -> List<Int> {
  require 0 < need <= loans.sum(loan => loan.open)
  claim is_valid_plan(loans, result) and result.sum() >= need
  claim is_all_needed(loans, result, need)
  claim every plan: List<Int> {
    if is_valid_plan(loans, plan) and plan.sum() >= need {
      rebate_lost(loans, result) <= rebate_lost(loans, plan)
    }
  }

  claim every plan: List<Int> {
    if is_valid_plan(loans, plan) and plan.sum() >= need and pay_alike(loans, plan, result) {
      result.sum() <= plan.sum()
    }
  }

  Answer { quantities: found, least_loss } = solve(loans, need)
  if not is_cover(loans, found, need) or loss(loans, found) != least_loss {
    // This proves that the check always passes. It's cheap, so it's kept as well.
    prove false
    panic("the search's recalls are a cover with the least loss")
  }

  var quantities = found
  trim(loans, edit quantities, need)
  spec trimmed = quantities
  spare_free_loans(loans, edit quantities, need)
  proof same_loss(loans, quantities, trimmed)
  prove is_all_needed(loans, quantities, need) by { stays_needed(loans, trimmed, quantities, need) }
  quantities
}
