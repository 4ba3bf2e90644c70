test "the primes go on past 9999" {
  expect also_accepted([9_931, 9_941, 9_949, 9_967, 9_973], [9_999, 1]) == [10_007, 10_009]
}

test "they're accepted if they differ from the answers in any blank" {
  expect also_accepted([2, 3, 5, 7, 11], each([13, 15], [15, 17])) == [13, 17]
  expect also_accepted([2, 3, 5, 7, 11], [13, 17]) is none
  expect also_accepted([2, 3, 5, 7, 11], [13]) is none
}

test "a run rises, skips no prime and has nothing else in it" {
  shown: [Term; 5] = each(
    [1, 2, 3, 5, 7],
    [2, 3, 5, 7, 13],
    [3, 3, 5, 7, 11],
    [3, 5, 7, 9, 11],
    [19, 17, 13, 11, 7],
    [49, 53, 59, 61, 67],
  )

  expect also_accepted(shown, [100]) is none
}
