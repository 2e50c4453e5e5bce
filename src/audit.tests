import ./helpers { history_of }
import ./history { History }

// Offers 0 and 1 are moves that free a place, 2 is a move that frees none, and 3 is no move.
fn past() -> History {
  history_of([
    "1 accept ann Ash Birch",
    "2 accept bo Birch Cedar",
    "3 accept cy Cedar",
    "4 offer di Ash",
  ])
}

test "a lost move isn't made up for by a doubled one" {
  expect check_filled(past().offers, [2, 0, 1])
  filling: List<Size> = each([0, 0, 2], [0, 1], [0, 1, 2, 2], [0, 1, 3], [0, 1, 2, 4])
  expect not check_filled(past().offers, filling)
}

test "a move can't free two places, or lose the one that it frees" {
  expect check_freed(past().offers, past().leavings, [1, 0])
  freeing: List<Size> = each([0, 0], [0], [0, 1, 1], [0, 1, 2], [0, 1, 4])
  expect not check_freed(past().offers, past().leavings, freeing)
}
