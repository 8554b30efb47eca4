// Lemmas for the proofs that a save never recalls more of a loan than is open.
part of notices

// Notices that fit what's open of a book leave its earlier notices fitting no worse.
pub proof fn adding_fits(added: [Notice], earlier: [Notice], listed: Book, net: Net) {
  require is_net(net, listed, earlier) and are_open(added, net.loans)
  claim fit_no_worse(earlier + added, earlier, listed)

  prove every id: Text {
    if is_misfit(earlier + added, listed.loans, listed.as_of, id) {
      is_misfit(earlier, listed.loans, listed.as_of, id)
        and recalled(earlier + added, id, listed.as_of) <= recalled(earlier, id, listed.as_of)
    }
  } by {
    adding_fits_loan(added, earlier, listed, net, id)
  }
}

proof fn adding_fits_loan(added: [Notice], earlier: [Notice], listed: Book, net: Net, id: Text) {
  require is_net(net, listed, earlier) and are_open(added, net.loans)
  claim if is_misfit(earlier + added, listed.loans, listed.as_of, id) {
    is_misfit(earlier, listed.loans, listed.as_of, id)
      and recalled(earlier + added, id, listed.as_of) <= recalled(earlier, id, listed.as_of)
  }

  spec more = recalled(added, id, listed.as_of)
  prove more <= recalled(added, id, none)

  prove if more > 0 {
    any loan in listed.loans { loan.id == id }
  }
}
