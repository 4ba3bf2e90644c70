test "grades" {
  expect family(:repeat(:times(3))).grade == :easy
  expect family(:alternate(:plus(5), :plus(-2))).grade == :easy
  expect family(:alternate(:plus(5), :times(2))).grade == :medium
  expect family(:sum_of_two(0)).grade == :medium
  expect family(:sum_of_two(1)).grade == :hard
  expect family(:strands(:plus(1), :times(2))).grade == :hard
}

fn fewest_confirming(rule: Rule) -> Int {
  var size = 0
  while not is_confirmed(rule, size) { size += 1 }
  size
}

test "a rule needs two terms beyond those that define it" {
  expect fewest_confirming(:repeat(:plus(4))) == 4
  expect fewest_confirming(:sum_of_two(0)) == 4
  expect fewest_confirming(:multiply_add(2, 1)) == 5
  expect fewest_confirming(:weighted_sum(1, 2)) == 6
  expect fewest_confirming(:differences(4, 1)) == 7
}

test "each of two moves needs its own two terms" {
  expect fewest_confirming(:alternate(:plus(5), :times(2))) == 7
  expect fewest_confirming(:strands(:plus(1), :times(2))) == 8
}
