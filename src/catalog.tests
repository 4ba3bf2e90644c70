fn seven(rule: Rule, start: [Term]) -> List<Term> { rule.continued(start, 7) }

test "differences" {
  expect seven(:repeat(:plus(4)), [3]) == [3, 7, 11, 15, 19, 23, 27]
  expect seven(:differences(2, 2), [1, 4]) == [1, 4, 9, 16, 25, 36, 49]
  expect seven(:differences(3, 6), [1, 8, 27]) == [1, 8, 27, 64, 125, 216, 343]
  expect seven(:differences(4, 1), [1, 2, 4, 8]) == [1, 2, 4, 8, 16, 31, 57]
}

test "multiplication" {
  expect seven(:repeat(:times(3)), [2]) == [2, 6, 18, 54, 162, 486, 1458]
  expect seven(:growing_factor(2), [1]) == [1, 2, 6, 24, 120, 720, 5040]
  expect seven(:multiply_add(2, 1), [1]) == [1, 3, 7, 15, 31, 63, 127]
}

test "alternating moves and strands" {
  expect seven(:alternate(:plus(3), :times(2)), [1]) == [1, 4, 8, 11, 22, 25, 50]
  expect seven(:strands(:times(2), :plus(-5)), [3, 40]) == [3, 40, 6, 35, 12, 30, 24]
}

test "sums of earlier terms" {
  expect seven(:sum_of_two(0), [1, 1]) == [1, 1, 2, 3, 5, 8, 13]
  expect seven(:sum_of_two(1), [1, 1]) == [1, 1, 3, 5, 9, 15, 25]
  expect seven(:sum_of_three, [1, 1, 2]) == [1, 1, 2, 4, 7, 13, 24]
  expect seven(:weighted_sum(1, 2), [1, 2]) == [1, 2, 5, 12, 29, 70, 169]
}

test "a sequence ends before a number that's too small or too large" {
  expect seven(:repeat(:plus(-3)), [9]) == [9, 6, 3]
  expect seven(:repeat(:plus(1)), [9_998]) == [9_998, 9_999]
}
