test "a curve never decreases, and ends at one million" {
  expect Curve.of(each([million], [0, 0, million], [400_000, million, million])) is not none
}

test "anything else isn't a curve" {
  expect Curve.of(each([], [999_999], [500_000, 499_999, million], [million, 0])) is none
}
