test "three terms are enough to have answers" {
  expect defensible_answers([2, 4, 8]) == [
    DefensibleAnswer { number: 16, rule: :repeat(:times(2)) },
    DefensibleAnswer { number: 10, rule: :alternate(:plus(2), :plus(4)) },
    DefensibleAnswer { number: 14, rule: :differences(2, 2) },
  ]
}

test "an answer may be zero or negative, and a sum of three needs just three terms" {
  expect defensible_answers([20, 15, 10]).map(answer => answer.number) == [5, 45, 0]
  expect defensible_answers([64, 32, 16]).map(answer => answer.number) == [-16, 16, 112, -32]
}

test "a rule isn't listed until there are enough terms to define it" {
  // Twice the last term and the one before fits these, and gives 12.
  expect not defensible_answers([1, 2, 5]).any(answer => answer.number == 12)
  expect defensible_answers([1, 2, 5, 12])
    .has(DefensibleAnswer { number: 29, rule: :weighted_sum(1, 2) })
  expect defensible_answers([2, 3, 5, 7, 11, 13]) == []
}

test "among equally simple rules, adding comes before multiplying, first move first" {
  // Multiplying by 2 in the second move would give the same answer.
  expect defensible_answers([1, 3, 6])
    .has(DefensibleAnswer { number: 18, rule: :alternate(:times(3), :plus(3)) })

  // The first strand may add 0 or multiply by 1, and the second may add 3 or multiply by 2.
  expect defensible_answers([7, 3, 7, 6, 7])[..2] == [
    DefensibleAnswer { number: 9, rule: :strands(:plus(0), :plus(3)) },
    DefensibleAnswer { number: 12, rule: :strands(:plus(0), :times(2)) },
  ]
}
