test "the closest rival is the one that lasted longest" {
  expect closest_rival([1, 1, 2, 3, 5, 8])
    == Rival { rule: :differences(4, 2), agreed: 5, predicted: 11 }
}

test "of two that last as long, it's the simpler" {
  expect closest_rival([1, 2, 4, 8, 16, 31, 57])
    == Rival { rule: :repeat(:times(2)), agreed: 5, predicted: 32 }
}

test "a rule that never breaks isn't a rival, and nor is one that never fitted" {
  expect Rival.of(:repeat(:plus(2)), [2, 4, 6, 8]) is none
  expect Rival.of(:repeat(:times(2)), [2, 5, 10, 20]) is none
  expect Rival.of(:sum_of_three, [2, 5, 10, 20]) is none
}

test "a rival may drop out within the opening" {
  expect closest_rival([3, 7, 11, 15, 19])
    == Rival { rule: :sum_of_two(1), agreed: 3, predicted: 19 }
}

test "a tempting rival got a term right beyond those that define it, even if others last longer" {
  expect tempting_rival([1, 1, 2, 3, 5, 8])
    == Rival { rule: :growing_factor(1), agreed: 3, predicted: 6 }
  expect tempting_rival([3, 7, 11, 15, 19]) is none
}

test "of the tempting rivals it's the longest lasting, and then the simplest" {
  // Doubling lasts for three of these.
  expect tempting_rival([1, 2, 4, 7, 13, 24])
    == Rival { rule: :differences(2, 1), agreed: 4, predicted: 11 }

  // Multiplying by 1 and then by 2 also lasts for three.
  expect tempting_rival([8, 8, 16, 25, 40])
    == Rival { rule: :sum_of_two(0), agreed: 3, predicted: 24 }
}
