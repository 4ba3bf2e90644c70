import random
import ./drafting
import ./grading { Family }

fn verdict_for(terms: [Term], answer: Term) -> Verdict {
  verdict_on(Question { line: 1, terms, answer })
}

fn repair_of(terms: [Term], answer: Term) -> List<Term> {
  :repaired(puzzle) = verdict_for(terms, answer) else panic("it wasn't repaired")
  puzzle.terms()
}

test "a fair question is kept whole, even if fewer terms would do" {
  terms: List<Term> = [3, 6, 9, 12, 15, 18, 21, 24, 27]
  expect verdict_for(terms, 30) is :fair(puzzle) and puzzle.shown == terms
}

test "the tutor's answer decides how a question is repaired" {
  expect repair_of([2, 4, 8], 16) == [2, 4, 8, 16, 32, 64, 128]
  expect repair_of([2, 4, 8], 14) == [2, 4, 8, 14, 22, 32]
  expect verdict_for([2, 4, 8], 15) == :no_rule
}

test "one answer isn't enough, until its rule is confirmed" {
  expect repair_of([1, 8, 27, 64, 125], 216) == [1, 8, 27, 64, 125, 216, 343]
}

test "a question can be unfair though a shorter one is fair" {
  // Fourth differences of 1 also fit the first six, and give 88.
  expect verdict_for([5, 8, 13, 21, 34], 55) is :fair(_)
  expect repair_of([5, 8, 13, 21, 34, 55], 89) == [5, 8, 13, 21, 34, 55, 89, 144]
}

test "a repair keeps to numbers from 1 to 9999" {
  expect repair_of([6, 5, 4], 3) == [6, 5, 4, 3, 2, 1]
  expect verdict_for([5, 4, 3], 2) == :beyond_repair
  expect repair_of([9_994, 9_995, 9_996], 9_997).last() == 9_999
  expect verdict_for([9_995, 9_996, 9_997], 9_998) == :beyond_repair
}

test "a made puzzle is fair, and it's the repair of itself with a term left out" (
  family: Family,
  seed: Int,
) {
  var rng = random.new(seed)
  made = Puzzle.of(drafting.draft(family, edit rng)) else return
  expect verdict_for(made.shown, made.answer) == :fair(made)

  last = made.shown.size - 1
  listed = defensible_answers(made.shown[..last])
  if listed.any(answer => answer.rule == made.rule) {
    expect verdict_for(made.shown[..last], made.shown[last]) == :repaired(made)
  }
}
