// Finds the loans that a notice may be for, when its id may have been respelled.
import ./loans { Loan }
import ./spelling { lookalike_key }

// A notice with this id may be for the loan. It's the loan's own id, or else it looks the same and
// no loan has it.
pub spec fn may_name(id: Str, loan: Loan, loans: [Loan]) -> Bool {
  id == loan.id
    or (lookalike_key(id) == lookalike_key(loan.id) and every other in loans { other.id != id })
}

// The loans that some notices may be for. `lookalikes` are the keys of the ids that the book lacks.
pub type Named { ids: Set<Text>, lookalikes: Set<Text> }

pub fn Named.new(ids: [Text], loans: [Loan]) -> Named {
  claim every loan in loans {
    result.has(loan) == any id in ids { may_name(id, loan, loans) }
  }

  listed = Set.of(loans.map(loan => loan.id))
  prove every id: Text {
    listed.has(id) == any loan in loans { loan.id == id }
  }

  var lookalikes = Set<Text>()
  for done, id in ids {
    invariant every key: Text {
      lookalikes.has(key)
        == any earlier in ids[..done] { not listed.has(earlier) and lookalike_key(earlier) == key }
    }

    if not listed.has(id) { lookalikes.add(lookalike_key(id)) }
  }

  Named { ids: Set.of(ids), lookalikes }
}

pub fn Named.has(self, loan: Loan) -> Bool {
  @ids.has(loan.id) or @lookalikes.has(lookalike_key(loan.id))
}
