fn fitting(terms: [Term]) -> List<Rule> {
  candidates(terms).filter(rule => agreement(rule, terms) == terms.size)
}

test "1, 2, 4, 8, 16 may double, or count the regions of a circle" {
  expect fitting([1, 2, 4, 8, 16]) == [
    :repeat(:times(2)),
    :multiply_add(2, 0),
    :alternate(:times(2), :times(2)),
    :strands(:times(4), :plus(6)),
    :strands(:times(4), :times(4)),
    :differences(4, 1),
    :weighted_sum(2, 1),
  ]
  expect fitting([1, 2, 4, 8, 16, 31]) == [:differences(4, 1)]
}

test "agreement ends at the first term that the rule gets wrong" {
  expect agreement(:sum_of_two(0), [2, 3, 5, 8, 12, 20]) == 4
  expect agreement(:repeat(:times(2)), [2, 5, 10]) == 1
  expect agreement(:sum_of_three, [7, 7]) == 2
}

test "a ratio that isn't whole isn't rounded into a fit" {
  expect fitting([16, 24, 36, 54, 81, 121]) == [:differences(4, 1)]
}

test "a rival's numbers may be large or negative" {
  expect fitting([5_000, 5_001, 4_999, 5_003, 4_995, 5_011]).has(:multiply_add(-2, 15_001))
  expect fitting([1, 9_999, 1, 9_999, 1]).has(:differences(4, -79_984))
}

test "an opening that's too short or too flat can't be fitted" {
  expect not can_define_every_rule([])
    and not can_define_every_rule([1, 2, 3, 4])
    and not can_define_every_rule([5, 5, 5, 6, 7])
  expect can_define_every_rule([1, 1, 2, 3, 5])
}

test "any opening fits a rule of fourth differences" (terms: [Term; 5]) {
  if can_define_every_rule(terms) {
    expect fitting(terms).any(rule => rule is :differences(4, _))
  }
}
