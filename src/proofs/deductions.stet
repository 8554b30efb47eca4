// Lemmas for the proofs that a save never recalls more of a loan than is open.
part of deductions

// Notices that fit what's open of a book leave its earlier notices fitting no worse.
pub proof fn adding_fits(added: [Notice], earlier: [Notice], listed: Book, open_book: OpenBook) {
  require is_open_book(open_book, listed, earlier) and are_open(added, open_book.loans)
  claim fit_no_worse(earlier + added, earlier, listed)

  prove every id: Text {
    if is_misfit(earlier + added, listed.loans, listed.as_of, id) {
      is_misfit(earlier, listed.loans, listed.as_of, id)
        and taken_off(earlier + added, id, listed.as_of) <= taken_off(earlier, id, listed.as_of)
    }
  } by {
    adding_fits_loan(added, earlier, listed, open_book, id)
  }
}

proof fn adding_fits_loan(
  added: [Notice],
  earlier: [Notice],
  listed: Book,
  open_book: OpenBook,
  id: Text,
) {
  require is_open_book(open_book, listed, earlier) and are_open(added, open_book.loans)
  claim if is_misfit(earlier + added, listed.loans, listed.as_of, id) {
    is_misfit(earlier, listed.loans, listed.as_of, id)
      and taken_off(earlier + added, id, listed.as_of) <= taken_off(earlier, id, listed.as_of)
  }

  spec more = taken_off(added, id, listed.as_of)
  prove more <= taken_off(added, id, none)

  prove if more > 0 {
    any loan in listed.loans { loan.id == id }
  }
}
