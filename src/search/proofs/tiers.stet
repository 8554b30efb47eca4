// Terms and lemmas for the proof that no cover beats the search's least loss. It follows any rival
// plan through the search, a loan at a time, and shows that the search always accounts for it.
// Others are for the proof that the search's own recalls are valid, and lose just that much.
part of tiers

spec fn reaches(slots: [Slot], plan: [Int], low: Int) -> Bool {
  fits(slots, plan) and shares_taken(slots, plan) >= low
}

spec fn shares_left(slots: [Slot], plan: [Int]) -> Int {
  slots.sum(slot => slot.loan.open - slot.taken(plan))
}

spec fn cut_penalty(slots: [Slot], plan: [Int], margin: Int) -> Int {
  slots.sum(slot => (margin - slot.loan.rate) * (slot.loan.open - slot.taken(plan)))
}

spec fn raise_penalty(slots: [Slot], plan: [Int], margin: Int) -> Int {
  slots.sum(slot => (slot.loan.rate - margin) * slot.taken(plan))
}

spec fn Tiers.are_ordered(self) -> Bool {
  every slot in @cheaper { slot.loan.rate < @margin }
    and every slot in @tied { slot.loan.rate == @margin }
    and every slot in @dearer { slot.loan.rate > @margin }
    and every j in 0..@cheaper.size {
      every i in 0..j { @cheaper[i].loan.rate >= @cheaper[j].loan.rate }
    }
    and every j in 0..@dearer.size {
      every i in 0..j { @dearer[i].loan.rate <= @dearer[j].loan.rate }
    }
}

spec fn Tiers.divide(self, loans: [Loan]) -> Bool {
  are_from(@cheaper, loans)
    and are_from(@tied, loans)
    and are_from(@dearer, loans)
    and @cheaper.size + @tied.size + @dearer.size == loans.size
    and every at in 0..loans.size {
      if loans[at].rate < @margin {
        any slot in @cheaper { slot.at == at }
      }
    }
}

// The first layer has only 0, and each total of a later one comes from the layer before it.
spec fn are_layers(layers: [Totals], tied: [Slot]) -> Bool {
  0 < layers.size <= tied.size + 1
    and every total: Int {
      if layers[0].includes(total) { total == 0 }
    }
    and every at in 0..layers.size - 1 {
      every total: Int {
        if layers[at + 1].includes(total) { layers[at].reach_by_loan(tied[at].loan, total) }
      }
    }
}

// No cover has fewer shares from the tied loans, since the dearer ones couldn't make up the rest.
spec fn Tiers.least_total(self, target: Int) -> Int { target - @dearer.sum(slot => slot.loan.open) }

// Any valid plan is the sum of its recalls from the three tiers.
spec fn Tiers.add_up(self, loans: [Loan]) -> Bool {
  every plan: List<Int> {
    if is_valid_plan(loans, plan) {
      @fit(plan)
        and plan.sum()
          == shares_taken(@cheaper, plan) + shares_taken(@tied, plan) + shares_taken(@dearer, plan)
        and rebate_lost(loans, plan)
          == cost(@cheaper, plan) + cost(@tied, plan) + cost(@dearer, plan)
    }
  }
}

// It's the ideal cover of this book and need, and its totals include any that a cover could use.
pub spec fn Ideal.is_for(self, loans: [Loan], need: Int) -> Bool {
  @tiers.are_ordered()
    and @tiers.divide(loans)
    and @tiers.add_up(loans)
    and @target == need - @tiers.cheaper.sum(slot => slot.loan.open)
    and are_layers(@layers, @tiers.tied)
    and (@layers[@layers.size - 1].includes(@target) or every plan: List<Int> {
      if reaches(@tiers.tied, plan, @tiers.least_total(@target)) {
        @layers[@layers.size - 1].includes(shares_taken(@tiers.tied, plan))
      }
    })
}

spec fn Tiers.fit(self, plan: [Int]) -> Bool {
  fits(@cheaper, plan) and fits(@tied, plan) and fits(@dearer, plan)
}

// Where the plan stands once its first `cuts` cheaper loans and `raises` dearer loans are applied.
spec fn Tiers.point(self, plan: [Int], target: Int, cuts: Int, raises: Int) -> Point {
  require 0 <= cuts <= @cheaper.size and 0 <= raises <= @dearer.size

  Point {
    surplus: shares_taken(@tied, plan)
      - target
      - shares_left(@cheaper[..cuts], plan)
      + shares_taken(@dearer[..raises], plan),
    penalty: cut_penalty(@cheaper[..cuts], plan, @margin)
      + raise_penalty(@dearer[..raises], plan, @margin),
  }
}

spec fn Tiers.end_point(self, plan: [Int], target: Int) -> Point {
  @point(plan, target, @cheaper.size, @dearer.size)
}

// The plan is a cover with less regret than this.
spec fn Tiers.beats(self, plan: [Int], target: Int, regret: Int) -> Bool {
  end = @end_point(plan, target)
  @fit(plan) and end.surplus >= 0 and end.penalty + @margin * end.surplus < regret
}

spec fn has_seen(search: Search, point: Point) -> Bool {
  point.penalty >= 0 and search.accounts_for(point.surplus, point.penalty)
}

proof fn splits_by_rate(slots: [Slot], plan: [Int], margin: Int) {
  claim shares_taken(slots, plan)
    == shares_taken(slots.filter(slot => slot.loan.rate < margin), plan)
      + shares_taken(slots.filter(slot => slot.loan.rate == margin), plan)
      + shares_taken(slots.filter(slot => slot.loan.rate > margin), plan)
  claim cost(slots, plan)
    == cost(slots.filter(slot => slot.loan.rate < margin), plan)
      + cost(slots.filter(slot => slot.loan.rate == margin), plan)
      + cost(slots.filter(slot => slot.loan.rate > margin), plan)
}

proof fn sizes_by_rate(slots: [Slot], margin: Int) {
  claim slots.size
    == slots.filter(slot => slot.loan.rate < margin).size
      + slots.filter(slot => slot.loan.rate == margin).size
      + slots.filter(slot => slot.loan.rate > margin).size
}

// The loans of any tier lose the marginal rate on their shares, plus what they lose beyond that.
proof fn cost_from_margin(slots: [Slot], plan: [Int], margin: Int) {
  claim cost(slots, plan) == margin * shares_taken(slots, plan) + raise_penalty(slots, plan, margin)

  if slots.size > 0 { cost_from_margin(slots[..slots.size - 1], plan, margin) }
}

proof fn cost_from_ideal(slots: [Slot], plan: [Int], margin: Int) {
  claim shares_taken(slots, plan) == slots.sum(slot => slot.loan.open) - shares_left(slots, plan)
  claim cost(slots, plan)
    == slots.sum(slot => slot.loan.rate * slot.loan.open)
      - margin * shares_left(slots, plan)
      + cut_penalty(slots, plan, margin)

  if slots.size > 0 { cost_from_ideal(slots[..slots.size - 1], plan, margin) }
}

proof fn rest_is_at_most_open(slots: [Slot], plan: [Int], count: Int) {
  require fits(slots, plan) and 0 <= count <= slots.size
  claim shares_taken(slots, plan)
    <= shares_taken(slots[..count], plan) + slots[count..].sum(slot => slot.loan.open)
  decreases slots.size - count

  if count < slots.size { rest_is_at_most_open(slots, plan, count + 1) }
}

proof fn penalty_is_not_negative(tiers: Tiers, plan: [Int]) {
  require tiers.are_ordered() and tiers.fit(plan)
  claim cut_penalty(tiers.cheaper, plan, tiers.margin) >= 0
    and raise_penalty(tiers.dearer, plan, tiers.margin) >= 0
}

proof fn cuts_cost(slots: [Slot], plan: [Int], margin: Int, price: Int) {
  require fits(slots, plan) and every slot in slots { price <= margin - slot.loan.rate }
  claim 0 <= shares_left(slots, plan) <= slots.sum(slot => slot.loan.open)
  claim price * shares_left(slots, plan) <= cut_penalty(slots, plan, margin)

  if slots.size > 0 { cuts_cost(slots[..slots.size - 1], plan, margin, price) }
}

proof fn raises_cost(slots: [Slot], plan: [Int], margin: Int, price: Int) {
  require fits(slots, plan) and every slot in slots { price <= slot.loan.rate - margin }
  claim 0 <= shares_taken(slots, plan) <= slots.sum(slot => slot.loan.open)
  claim price * shares_taken(slots, plan) <= raise_penalty(slots, plan, margin)

  if slots.size > 0 { raises_cost(slots[..slots.size - 1], plan, margin, price) }
}

// If `cuts` shares fewer and `raises` more make a better cover, its tied surplus isn't far from 0.
proof fn surplus_is_near(
  prices: Prices,
  margin: Int,
  regret: Int,
  surplus: Int,
  cuts: Int,
  raises: Int,
  can_cut: Int,
) {
  require 0 < prices.cut <= margin and prices.raise > 0
  require 0 <= cuts <= can_cut and raises >= 0 and surplus - cuts + raises >= 0
  require prices.cut * cuts + prices.raise * raises + margin * (surplus - cuts + raises) < regret
  claim -(regret / prices.raise) <= surplus <= regret / prices.cut
  claim surplus <= (regret + (margin - prices.cut) * can_cut - 1) / margin
}
