expect plain_tally([], []) == Tally {}
expect plain_tally([1], [7]) == Tally {}
expect plain_tally([1, 2, 3, 4], [10, 20, 30, 40]) == Tally { alike: 6 }
expect plain_tally([1, 2, 3, 4], [4, 3, 2, 1]) == Tally { reversed: 6 }
expect plain_tally([1, 2, 3, 4], [2, 1, 3, 4]) == Tally { alike: 5, reversed: 1 }

test "a tie is not a reversal" {
  expect plain_tally([1, 1], each([1, 2], [2, 1])) == Tally { tied_by_first: 1 }
  expect plain_tally(each([1, 2], [2, 1]), [1, 1]) == Tally { tied_by_second: 1 }
  expect plain_tally([1, 1], [2, 2]) == Tally { tied_by_both: 1 }
}

test "a count that was done by hand" {
  expect plain_tally([12, 2, 1, 12, 2], [2, 5, 8, 2, 1])
    == Tally { alike: 2, reversed: 6, tied_by_first: 1, tied_by_both: 1 }
}
