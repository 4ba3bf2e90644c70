import ./samples { own_in }

fn problems_in(file: Str) -> List<Problem> {
  _ = own_in(file) catch Unusable(unusable) { return unusable.problems }
  []
}

test "a fair question is kept, and an unfair one is repaired" {
  entries = own_in("# Week 1\n1, 3, 7, 15 = 31\n100, 90, 80, 70, 60 = 50\n").entries
  expect entries.map(entry => (entry.line, entry.is_repaired)) == [(2, true), (3, false)]
  expect entries.map(entry => entry.puzzle.terms())
    == [[1, 3, 7, 15, 31, 63, 127], [100, 90, 80, 70, 60, 50]]
}

test "every line that has no repair is named" {
  expect problems_in("2, 3, 5, 7 = 11\n1, 4, 9 = 16\n20, 15, 10 = 5\n")
    == [:no_repair(1), :no_repair(3)]
}

test "questions clash by their repaired terms, counting the answers" {
  expect problems_in("1, 4, 9 = 16\n100, 90, 80 = 70\n9, 16, 25, 36, 49 = 64\n")
    == [:clash(1, 3, [9, 16, 25, 36])]
  expect problems_in("1, 4, 9 = 16\n16, 25, 36, 49, 64 = 81\n") == []
}

test "a question that's written twice clashes, but one that repeats its own terms doesn't" {
  expect problems_in("1, 2, 1, 2, 1, 2, 1 = 2\n") == []
  expect problems_in("2, 4, 8 = 16\n2, 4, 8 = 16\n") == [:clash(1, 2, [2, 4, 8, 16])]
}
