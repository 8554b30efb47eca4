// Covers a need by rate alone, which is the best way for loans of single shares.
import ../loans { Loan, Shares }
import ../plans { is_valid_plan, rebate_lost }
import ./slots { Slot, are_valid, cost, fits, lost, order_is_ignored, shares_taken, slots_add_up }

part proofs/singles

// Some shares, and the rebate that they lose.
data Sum { shares: Int, loss: Int }

// The loans of single shares, cheapest first. `sums[n]` is for all of the first n loans.
pub type Singles { pub readonly slots: List<Slot>, sums: List<Sum> }
  claim every slot in @slots { not slot.loan.is_in_lots() }
  claim are_cheapest_first(@slots) and are_sums(@sums, @slots)

pub fn Singles.new(unsorted: [Slot]) -> Singles {
  proved require every slot in unsorted { not slot.loan.is_in_lots() }
  claim is_permutation(result.slots, unsorted)

  // With the largest first at each rate, fewer loans are recalled.
  slots = unsorted.sorted_by(slot => (slot.loan.rate, -slot.loan.open))
  var sums: List<Sum> = [Sum { shares: 0, loss: 0 }]
  for at, slot in slots {
    sums.push(Sum {
      shares: sums[at].shares + slot.loan.open,
      loss: sums[at].loss + slot.loan.rate * slot.loan.open,
    })
  }

  Singles { slots, sums }
}

// Takes every loan for single shares, which allows each valid plan and more.
pub fn Singles.ignoring_lots(loans: [Loan]) -> Singles {
  claim result.allow_every_plan(loans)

  slots = List.filled_by(loans.size, at => Slot { at, loan: Loan { ..loans[at], lot: 1 } })
  singles = Singles.new(slots)
  prove every plan: List<Int> {
    if is_valid_plan(loans, plan) {
      fits(singles.slots, plan)
        and shares_taken(singles.slots, plan) == plan.sum()
        and cost(singles.slots, plan) == rebate_lost(loans, plan)
    }
  } by {
    slots_add_up(loans, slots, plan, loans.size)
    order_is_ignored(singles.slots, slots, plan)
  }

  singles
}

// Returns none if the loans can't cover the need.
pub fn Singles.least_loss(self, need: Shares) -> Int? {
  claim if result is some(least) { @by_rate_loses(need, least) }
  claim every plan: List<Int> {
    if fits(@slots, plan) and shares_taken(@slots, plan) >= need {
      result is some(least) and least <= cost(@slots, plan)
    }
  } by {
    by_rate_is_least(self, need, plan)
  }

  if need == 0 { return 0 }
  last = @slots.size.partition_point(at => @sums[at + 1].shares < need)
  slot = try @slots.get(last)
  @sums[last].loss + slot.loan.rate * (need - @sums[last].shares)
}

// A recall of each loan, going by rate.
pub fn Singles.recalls(self, need: Shares) -> List<Int> {
  claim are_valid(@slots, result)
  claim every loss: Int {
    if @by_rate_loses(need, loss) { result.sum() == need and lost(@slots, result) == loss }
  }

  var recalls = List<Int>()
  for at, slot in @slots {
    invariant are_valid(@slots[..at], recalls) and recalls.sum() == min(need, @sums[at].shares)
    invariant if @sums[at].shares <= need { lost(@slots[..at], recalls) == @sums[at].loss }
    invariant every loss: Int {
      if @sums[at].shares >= need and @by_rate_loses(need, loss) {
        lost(@slots[..at], recalls) == loss
      }
    }

    recalls.push((need - @sums[at].shares).clamp(0, slot.loan.open))
  }

  recalls
}
