import ./helpers { panic_of }

test "a rule with more outcomes than a byte can number is refused" {
  // Four buds with two choices each, and three stems, have 16 * 27 outcomes.
  expect panic_of(() => { _ = Shoot("[+2A][-2A]2AAF+F+F-", 2) }) is not none
}
