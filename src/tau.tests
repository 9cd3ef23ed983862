expect score(Tally { alike: 45 }) == 1
expect score(Tally { reversed: 45 }) == -1
expect score(Tally { alike: 3, reversed: 3 }) == 0
expect score(Tally { alike: 5, reversed: 1 }) == 0.666_666_666
expect score(Tally { alike: 1, reversed: 5 }) == -0.666_666_666

test "judges who tie the same entries can still agree perfectly" {
  expect score(Tally { alike: 5, tied_by_both: 1 }) == 1
}

test "a judge who ties everything has no score" {
  expect score(plain_tally([1, 1, 1], each([1, 2, 3], [2, 2, 2]))) is none
  expect score(plain_tally([1, 2, 3], [1, 1, 1])) is none
}

test "the example in SciPy's manual for kendalltau, with 1 added to the second list" {
  expect score(plain_tally([12, 2, 1, 12, 2], [2, 5, 8, 2, 1])) == -0.471_404_520
}

test "one reversal in the largest possible count is short of perfect" {
  expect score(Tally { alike: 1 << 56, reversed: 1 }) == 0.999_999_999
}

test "scores match the textbook formula in floats" (counts: Tally) {
  untied = F64(counts.alike) + F64(counts.reversed)
  scale = ((untied + F64(counts.tied_by_first)) * (untied + F64(counts.tied_by_second))).sqrt()
  match score(counts) {
    none => expect scale == 0.0
    some(tau) => expect (F64(tau) - F64(counts.alike - counts.reversed) / scale).abs() < 1.01e-9
  }
}
