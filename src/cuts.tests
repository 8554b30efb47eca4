import ./deductions { dated, undated }
import ./loans { Shares }
import ./notices { cancelled, notice, returned, settled_by }

// Those numbers of shares that can be cancelled of the first notice.
fn cancellable(notices: [Notice], listed: Book) -> List<Int> {
  List
    .filled_by(notices[0].due, below => below + 1)
    .filter(shares => lot_objection(notices, 0, cancelled(Shares(shares)), listed) is none)
}

test "a cut leaves whole lots, and all that's due can always be cancelled" {
  expect cancellable([notice("L2", "Birch", 300)], undated) == [100, 200, 300]
  expect cancellable([notice("L1", "Alder", 250)], undated) == [50, 150, 250]
  expect cancellable([settled_by(notice("L1", "Alder", 250), [cancelled(50)])], undated)
    == [100, 200]
}

test "returned shares count toward the lots that a cut leaves, and needn't be whole lots" {
  notices = [settled_by(notice("L2", "Birch", 400), [returned(130, 8)])]
  expect cancellable(notices, each(undated, dated(7), dated(8))) == [100, 200, 270]
  expect lot_objection(notices, 0, returned(1, 8), undated) is none
}

test "a cut may leave the entire remainder of a loan that has shrunk" {
  expect cancellable([notice("L1", "Alder", 300)], dated(7)) == [50, 100, 200, 300]
  notices = [notice("L1", "Alder", 200), settled_by(notice("L1", "Alder", 100), [returned(30, 8)])]
  expect cancellable(notices, dated(7)) == [50, 100, 200]
  expect cancellable(notices, dated(8)) == [20, 100, 200]
}

test "a cut goes by the lot of a loan whose id looks the same, and by none if there's no loan" {
  expect cancellable([notice("L\u{200b}2", "Birch", 200)], dated(7)) == [100, 200]
  expect cancellable([notice("L9", "Birch", 3)], dated(7)) == [1, 2, 3]
}
