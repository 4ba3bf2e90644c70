test "three terms are enough to have answers" {
  expect answers_to([2, 4, 8]) == [
    Answer { number: 16, rule: :repeat(:times(2)) },
    Answer { number: 10, rule: :alternate(:plus(2), :plus(4)) },
    Answer { number: 14, rule: :differences(2, 2) },
  ]
}

test "an answer may be zero or negative, and a sum of three needs just three terms" {
  expect answers_to([20, 15, 10]).map(answer => answer.number) == [5, 45, 0]
  expect answers_to([64, 32, 16]).map(answer => answer.number) == [-16, 16, 112, -32]
}

test "a rule isn't listed until there are enough terms to define it" {
  // Twice the last term and the one before fits these, and gives 12.
  expect not answers_to([1, 2, 5]).any(answer => answer.number == 12)
  expect answers_to([1, 2, 5, 12]).has(Answer { number: 29, rule: :weighted_sum(1, 2) })
  expect answers_to([2, 3, 5, 7, 11, 13]) == []
}

test "among equally simple rules, adding comes before multiplying, first move first" {
  // Multiplying by 2 in the second move would give the same answer.
  expect answers_to([1, 3, 6]).has(Answer { number: 18, rule: :alternate(:times(3), :plus(3)) })

  // The first strand may add 0 or multiply by 1, and the second may add 3 or multiply by 2.
  expect answers_to([7, 3, 7, 6, 7])[..2] == [
    Answer { number: 9, rule: :strands(:plus(0), :plus(3)) },
    Answer { number: 12, rule: :strands(:plus(0), :times(2)) },
  ]
}
