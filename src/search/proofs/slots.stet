// Terms and lemmas for what a plan recalls from some of a book's loans, and loses on them.
part of slots

pub spec fn Slot.taken(self, plan: [Int]) -> Int { plan.get(@at) else 0 }

pub spec fn fits(slots: [Slot], plan: [Int]) -> Bool {
  every slot in slots { is_valid_recall(slot.loan, slot.taken(plan)) }
}

pub spec fn shares_taken(slots: [Slot], plan: [Int]) -> Int { slots.sum(slot => slot.taken(plan)) }

pub spec fn cost(slots: [Slot], plan: [Int]) -> Int {
  slots.sum(slot => slot.loan.rate * slot.taken(plan))
}

// The slots are different loans of the book.
pub spec fn are_from(slots: [Slot], loans: [Loan]) -> Bool {
  every slot in slots { slot.at < loans.size and slot.loan == loans[slot.at] }
    and every j in 0..slots.size {
      every i in 0..j { slots[i].at != slots[j].at }
    }
}

// There's a valid recall for each slot, in the same order.
pub spec fn are_valid(slots: [Slot], recalls: [Int]) -> Bool {
  recalls.size == slots.size
    and every at in 0..slots.size { is_valid_recall(slots[at].loan, recalls[at]) }
}

pub spec fn lost(slots: [Slot], recalls: [Int]) -> Int {
  slot = slots.last() else return 0
  recall = recalls.last() else return 0
  lost(slots[..slots.size - 1], recalls[..recalls.size - 1]) + slot.loan.rate * recall
}

pub proof fn lost_is_rebate(slots: [Slot], loans: [Loan], recalls: [Int], count: Int) {
  require loans.size == slots.size and recalls.size == slots.size and 0 <= count <= slots.size
  require every at, slot in slots { loans[at] == slot.loan }
  claim lost(slots[..count], recalls[..count])
    == range_list(0, count).sum(at => loans[at].rate * (recalls.get(at) else 0))

  if count > 0 { lost_is_rebate(slots, loans, recalls, count - 1) }
}

pub proof fn order_is_ignored(sorted: [Slot], slots: [Slot], plan: [Int]) {
  require is_permutation(sorted, slots)
  claim cost(sorted, plan) == cost(slots, plan)
    and shares_taken(sorted, plan) == shares_taken(slots, plan)
  claim if fits(slots, plan) { fits(sorted, plan) }
}

pub proof fn slots_add_up(loans: [Loan], slots: [Slot], plan: [Int], count: Int) {
  require slots.size == loans.size and plan.size == loans.size and 0 <= count <= loans.size
  require every at in 0..slots.size { slots[at].at == at and slots[at].loan.rate == loans[at].rate }
  claim shares_taken(slots[..count], plan) == plan[..count].sum()
  claim cost(slots[..count], plan)
    == range_list(0, count).sum(at => loans[at].rate * (plan.get(at) else 0))

  if count > 0 { slots_add_up(loans, slots, plan, count - 1) }
}

pub proof fn only_open_count(slots: [Slot], plan: [Int]) {
  require fits(slots, plan)
  claim shares_taken(slots, plan) == shares_taken(slots.filter(slot => slot.loan.open > 0), plan)
  claim cost(slots, plan) == cost(slots.filter(slot => slot.loan.open > 0), plan)
}

// `recalls` are the plan's from these slots, as a plan for a book of just their loans.
pub proof fn part_adds_up(slots: [Slot], plan: [Int], loans: [Loan], recalls: [Int], count: Int) {
  require loans.size == slots.size and recalls.size == slots.size and 0 <= count <= slots.size
  require every at, slot in slots { loans[at] == slot.loan and recalls[at] == slot.taken(plan) }
  claim shares_taken(slots[..count], plan) == recalls[..count].sum()
  claim cost(slots[..count], plan)
    == range_list(0, count).sum(at => loans[at].rate * (recalls.get(at) else 0))

  if count > 0 { part_adds_up(slots, plan, loans, recalls, count - 1) }
}
