fn has_circle_regions(surprises: [Surprise]) -> Bool {
  surprises.any(found => {
    found.pattern == Rival { rule: :repeat(:times(2)), agreed: 5, predicted: 32 }
      and found.puzzle.shown == [1, 2, 4, 8, 16, 31, 57]
  })
}

test "the regions of a circle are found from either side" {
  expect has_circle_regions(surprises_near([1, 2, 4, 8, 16, 31, 57, 99, 163]))
  expect has_circle_regions(surprises_near([1, 2, 4, 8, 16, 32, 64, 128]))
}

test "the break is shown even if a fair puzzle could stop before it" {
  found = surprises_near([2, 3, 6, 11, 20, 37, 68, 125, 230]).first() else panic("none was found")
  expect found.pattern == Rival { rule: :sum_of_three, agreed: 7, predicted: 125 }
  expect found.puzzle.shown == [2, 3, 6, 11, 20, 37, 68, 121]
  expect found.confirmations() == 4
}

test "a pattern that was never confirmed is no surprise" {
  // Fourth differences agree with these strands for five terms, but strands need eight.
  expect surprises_near([3, 40, 6, 35, 12, 30, 24, 25, 48, 20]) == []
  expect surprises_near([1, 2]) == []
}

test "a pattern is only given in its simplest form" {
  surprises = surprises_near([3, 6, 12, 24, 48, 93, 171, 297])
  expect surprises.any(found => found.pattern.rule == :repeat(:times(2)))
  expect surprises.all(found => found.pattern.rule is not :multiply_add(_, _))
}
