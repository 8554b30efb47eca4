// The searches sort and filter a book's loans, so each loan carries its position along.
import ../loans { Loan }
import ../plans { is_valid_plan, is_valid_recall, loss_after_change, rebate_lost }

part proofs/slots

// A loan and its position in the caller's list.
pub data Slot { at: Size, loan: Loan }

pub fn slots_of(loans: [Loan]) -> List<Slot> {
  List.filled_by(loans.size, at => Slot { at, loan: loans[at] })
}

// Gives these loans their recalls. They have none yet.
pub fn place(
  loans: ProofOnly<List<Loan>>,
  slots: [Slot],
  recalls: [Int],
  edit quantities: List<Int>,
) {
  proved require are_from(slots, loans) and are_valid(slots, recalls)
  proved require is_valid_plan(loans, quantities)
    and every slot in slots { quantities[slot.at] == 0 }
  claim is_valid_plan(loans, quantities)
    and quantities.sum() == (old quantities).sum() + recalls.sum()
  claim rebate_lost(loans, quantities) == rebate_lost(loans, old quantities) + lost(slots, recalls)
  claim every at in 0..loans.size {
    quantities[at] == (old quantities)[at] or any slot in slots { slot.at == at }
  }

  for done, slot in slots {
    invariant is_valid_plan(loans, quantities)
      and quantities.sum() == (old quantities).sum() + recalls[..done].sum()
    invariant rebate_lost(loans, quantities)
      == rebate_lost(loans, old quantities) + lost(slots[..done], recalls[..done])
    invariant every next in done..slots.size { quantities[slots[next].at] == 0 }

    proof loss_after_change(loans, quantities, slot.at, recalls[done])
    quantities[slot.at] = recalls[done]
  }
}
