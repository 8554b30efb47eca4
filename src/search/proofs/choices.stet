// Terms and lemmas for the proofs that no cover beats the best choice, and that the choice stands
// for valid recalls that lose just that much.
part of choices

spec fn Choice.covers(self, in_lots: [Slot], singles: Singles, need: Int) -> Bool {
  are_valid(in_lots, @recalls)
    and @recalls.sum() + @left >= need
    and singles.by_rate_loses(@left, @loss - lost(in_lots, @recalls))
}

spec fn plan_covers(plan: [Int], in_lots: [Slot], singles: Singles, need: Int) -> Bool {
  fits(in_lots, plan)
    and fits(singles.slots, plan)
    and shares_taken(in_lots, plan) + shares_taken(singles.slots, plan) >= need
}

spec fn is_as_good(best: Choice?, plan: [Int], in_lots: [Slot], singles: Singles) -> Bool {
  best is some(choice) and choice.loss <= cost(in_lots, plan) + cost(singles.slots, plan)
}

proof fn splits_by_lot(slots: [Slot], plan: [Int]) {
  claim shares_taken(slots, plan)
    == shares_taken(slots.filter(slot => slot.loan.is_in_lots()), plan)
      + shares_taken(slots.filter(slot => not slot.loan.is_in_lots()), plan)
  claim cost(slots, plan)
    == cost(slots.filter(slot => slot.loan.is_in_lots()), plan)
      + cost(slots.filter(slot => not slot.loan.is_in_lots()), plan)
}
