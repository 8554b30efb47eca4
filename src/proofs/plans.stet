// Lemmas on what a plan loses once one of its recalls is changed or set apart.
part of plans

pub proof fn loss_after_change(loans: [Loan], plan: [Int], at: Int, quantity: Int) {
  require plan.size == loans.size and 0 <= at < loans.size
  claim rebate_lost(loans, plan.with_item_at(at, quantity))
    == rebate_lost(loans, plan) + loans[at].rate * (quantity - plan[at])

  sum_differs_at(
    range_list(0, loans.size),
    at,
    i => loans[i].rate * (plan.with_item_at(at, quantity).get(i) else 0),
    i => loans[i].rate * (plan.get(i) else 0),
  )
}

// A plan is its recall of the loan at `at`, and a plan for the other loans.
pub proof fn splits_at(loans: [Loan], plan: [Int], at: Int) {
  require plan.size == loans.size and 0 <= at < loans.size
  claim is_valid_plan(loans, plan)
    == (is_valid_recall(loans[at], plan[at]) and is_valid_plan(loans.without(at), plan.without(at)))
  claim plan.sum() == plan[at] + plan.without(at).sum()
  claim rebate_lost(loans, plan)
    == loans[at].rate * plan[at] + rebate_lost(loans.without(at), plan.without(at))

  loss_splits_at(loans, plan, at, loans.size)
}

proof fn loss_splits_at(loans: [Loan], plan: [Int], at: Int, count: Int) {
  require plan.size == loans.size and 0 <= at < loans.size and 0 <= count <= loans.size
  claim range_list(0, count).sum(i => loans[i].rate * (plan.get(i) else 0))
    == (if at < count { loans[at].rate * plan[at] } else { 0 })
      + range_list(0, if at < count { count - 1 } else { count })
        .sum(i => loans.without(at)[i].rate * (plan.without(at).get(i) else 0))

  if count > 0 { loss_splits_at(loans, plan, at, count - 1) }
}
