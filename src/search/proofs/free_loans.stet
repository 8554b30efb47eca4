// Lemmas for the proofs that the loans at 0% supply no more shares than they have to.
part of free_loans

// `plan` is the paid recalls and the unpaid ones together, and each share of `free` loses 1.
proof fn free_shares_add_up(free: [Loan], paid: [Int], unpaid: [Int], plan: [Int], count: Int) {
  require paid.size == free.size and unpaid.size == free.size and plan.size == free.size
  require 0 <= count <= free.size
  require every at, loan in free { loan.rate == 1 and plan[at] == paid[at] + unpaid[at] }
  claim plan[..count].sum() == paid[..count].sum() + unpaid[..count].sum()
  claim unpaid[..count].sum()
    == range_list(0, count).sum(at => free[at].rate * (unpaid.get(at) else 0))

  if count > 0 { free_shares_add_up(free, paid, unpaid, plan, count - 1) }
}

// A paid recall is still needed with less to spare. A smaller free one would make a smaller cover.
proof fn stays_needed(loans: [Loan], earlier: [Int], later: [Int], need: Int) {
  require is_all_needed(loans, earlier, need) and is_valid_plan(loans, later)
  require pay_alike(loans, later, earlier) and later.sum() <= earlier.sum()
  require every plan: List<Int> {
    if is_valid_plan(loans, plan) and plan.sum() >= need and pay_alike(loans, plan, earlier) {
      later.sum() <= plan.sum()
    }
  }

  claim is_all_needed(loans, later, need)

  prove every at in 0..loans.size {
    every less in 0..later[at] {
      if loans[at].rate == 0 and is_valid_recall(loans[at], less) {
        later[at] - less > later.sum() - need
      }
    }
  } by {
    spec smaller = later.with_item_at(at, less)
    prove is_valid_plan(loans, smaller) and pay_alike(loans, smaller, earlier)
  }
}
