// Terms and lemmas for the proof that no plan beats going by rate.
part of singles

spec fn are_cheapest_first(slots: [Slot]) -> Bool {
  every j in 0..slots.size {
    every i in 0..j { slots[i].loan.rate <= slots[j].loan.rate }
  }
}

spec fn are_sums(sums: [Sum], slots: [Slot]) -> Bool {
  sums.size == slots.size + 1
    and sums[0].shares == 0
    and sums[0].loss == 0
    and every at in 0..slots.size {
      sums[at + 1].shares == sums[at].shares + slots[at].loan.open
        and sums[at + 1].loss == sums[at].loss + slots[at].loan.rate * slots[at].loan.open
    }
    and every j in 0..sums.size {
      every i in 0..j { sums[i].shares <= sums[j].shares }
    }
}

// Any valid plan for the loans is one for these too, with the same shares and the same loss.
pub spec fn Singles.allow_every_plan(self, loans: [Loan]) -> Bool {
  every plan: List<Int> {
    if is_valid_plan(loans, plan) {
      fits(@slots, plan)
        and shares_taken(@slots, plan) == plan.sum()
        and cost(@slots, plan) == rebate_lost(loans, plan)
    }
  }
}

// The cheapest shares add up to the need, and lose this much.
pub spec fn Singles.by_rate_loses(self, need: Int, loss: Int) -> Bool {
  (need == 0 and loss == 0) or any last in 0..@slots.size {
    @sums[last].shares < need <= @sums[last + 1].shares
      and loss == @sums[last].loss + @slots[last].loan.rate * (need - @sums[last].shares)
  }
}

// Over the first `count` loans, a plan has no more shares than they do. And it loses at least what
// those before `last` do, with the difference in shares made up at the rate of `last`.
proof fn first_loans_cost(singles: Singles, plan: [Int], last: Int, count: Int) {
  require fits(singles.slots, plan) and 0 <= count <= singles.slots.size and 0 <= last
  claim 0 <= shares_taken(singles.slots[..count], plan) <= singles.sums[count].shares
  claim cost(singles.slots[..count], plan) >= 0
  claim if last < singles.slots.size {
    whole = singles.sums[min(last, count)]
    cost(singles.slots[..count], plan)
      >= whole.loss + singles.slots[last].loan.rate * (
        shares_taken(singles.slots[..count], plan) - whole.shares
      )
  }

  if count > 0 {
    first_loans_cost(singles, plan, last, count - 1)
    slot = singles.slots[count - 1]
    taken = slot.taken(plan)
    if last < singles.slots.size {
      margin = singles.slots[last].loan.rate
      if count <= last {
        prove (margin - slot.loan.rate) * (slot.loan.open - taken) >= 0
      } else {
        // A dearer loan's shares lose at least the marginal rate.
        prove (slot.loan.rate - margin) * taken >= 0
      }
    }
  }
}

proof fn by_rate_is_least(singles: Singles, need: Int, plan: [Int]) {
  require fits(singles.slots, plan) and shares_taken(singles.slots, plan) >= need
  claim need <= singles.sums[singles.slots.size].shares and cost(singles.slots, plan) >= 0
  claim every last in 0..singles.slots.size {
    singles.sums[last].loss + singles.slots[last].loan.rate * (need - singles.sums[last].shares)
      <= cost(singles.slots, plan)
  } by {
    first_loans_cost(singles, plan, last, singles.slots.size)
  }

  first_loans_cost(singles, plan, 0, singles.slots.size)
}
