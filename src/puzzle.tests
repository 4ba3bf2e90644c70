fn puzzle_of(sequence: [Term]) -> Puzzle { Puzzle.of(sequence) else panic("there's no puzzle") }

test "counting on needs only the opening" {
  expect puzzle_of([3, 7, 11, 15, 19, 23, 27])
    == Puzzle { shown: [3, 7, 11, 15, 19], answer: 23, rule: :repeat(:plus(4)) }
}

test "doubling shows a sixth term, to rule out 31" {
  expect puzzle_of([1, 2, 4, 8, 16, 32, 64, 128])
    == Puzzle { shown: [1, 2, 4, 8, 16, 32], answer: 64, rule: :repeat(:times(2)) }
  expect Puzzle.of([1, 2, 4, 8, 16, 32]) is none
}

test "a rival that gives the same answer costs no more terms" {
  // Fourth differences of 1 fit these too. They also give 55, and only then 88.
  expect puzzle_of([5, 8, 13, 21, 34, 55, 89, 144]).shown == [5, 8, 13, 21, 34]
  expect puzzle_of([3, 5, 8, 13, 21, 34, 55, 89]).shown == [3, 5, 8, 13, 21, 34]
}

test "the last rule left still has to be confirmed" {
  expect puzzle_of([1, 2, 4, 8, 16, 31, 57, 99, 163])
    == Puzzle { shown: [1, 2, 4, 8, 16, 31, 57], answer: 99, rule: :differences(4, 1) }
  expect puzzle_of([3, 40, 6, 35, 12, 30, 24, 25, 48, 20]).shown.size == 8
}

test "the grade follows the simplest rule, and not the one that built the sequence" {
  tripling = puzzle_of(Rule.weighted_sum(3, 2).continued([1, 3], 9))
  expect tripling.rule == :repeat(:times(3)) and tripling.grade() == :easy

  counting = puzzle_of(Rule.strands(:plus(6), :plus(6)).continued([2, 5], 9))
  expect counting.rule == :repeat(:plus(3)) and counting.grade() == :easy
}

test "some sequences make no puzzle" {
  expect Puzzle.of([]) is none
  expect Puzzle.of([2, 3, 5, 7, 11, 13, 17, 19, 23, 29]) is none
  expect Puzzle.of([5, 5, 5, 5, 5, 5, 5]) is none
  expect Puzzle.of([1, 2, 3, 4, 5, 7]) is none
}

// The last of these terms is the answer, and all the others are shown.
fn two_answers(terms: [Term]) -> List<Term> {
  puzzle = Puzzle.of(terms, fewest_shown: terms.size - 1) else panic("it isn't fair")
  expect puzzle.answers(wants_two: false) == [puzzle.answer]
  puzzle.answers(wants_two: true)
}

test "the second answer follows the first by the key's rule" {
  expect two_answers([3, 7, 11, 15, 19, 23]) == [23, 27]
  expect two_answers([6, 12, 36, 42, 126, 132, 396, 402]) == [402, 1206]
  expect two_answers([1, 2, 4, 7, 13, 24, 44]) == [44, 81]
}

test "a puzzle that shows nine terms has no second answer" {
  expect two_answers([3, 6, 9, 12, 15, 18, 21, 24, 27]) == [27, 30]
  expect two_answers([3, 6, 9, 12, 15, 18, 21, 24, 27, 30]) == [30]
}

test "a second answer runs from 1 to 9999" {
  expect two_answers([43, 36, 29, 22, 15, 8]) == [8, 1]
  expect two_answers([66, 55, 44, 33, 22, 11]) == [11]
  expect two_answers([9939, 9949, 9959, 9969, 9979, 9989]) == [9989, 9999]
  expect two_answers([9400, 9500, 9600, 9700, 9800, 9900]) == [9900]
}

test "there's no second answer if a rival that fits would give another" {
  // Fourth differences of 1 go on 55, 88. With a 3 in front, they don't fit.
  expect two_answers([5, 8, 13, 21, 34, 55]) == [55]
  expect two_answers([3, 5, 8, 13, 21, 34, 55]) == [55, 89]
}

test "a rival that agrees on both numbers costs no blank" {
  // Multiplying by 2 and adding 0 fits these too, and so do two strands that each multiply by 4.
  expect two_answers([1, 2, 4, 8, 16, 32, 64]) == [64, 128]
}
