test "the closest rival is the one that lasted longest" {
  expect closest_rival([1, 1, 2, 3, 5, 8])
    == Rival { rule: :differences(4, 2), agreed: 5, predicted: 11 }
}

test "of two that last as long, it's the simpler" {
  expect closest_rival([1, 2, 4, 8, 16, 31, 57])
    == Rival { rule: :repeat(:times(2)), agreed: 5, predicted: 32 }
}

test "a rule that never breaks isn't a rival, and nor is one that never fitted" {
  expect Rival.of(:repeat(:plus(2)), [2, 4, 6, 8]) is none
  expect Rival.of(:repeat(:times(2)), [2, 5, 10, 20]) is none
  expect Rival.of(:sum_of_three, [2, 5, 10, 20]) is none
}

test "a rival may drop out within the opening" {
  expect closest_rival([3, 7, 11, 15, 19])
    == Rival { rule: :sum_of_two(1), agreed: 3, predicted: 19 }
}
