import ./questions { Question }
import ./samples { SmallCount, own_in }

fn grades(request: Request) -> List<Grade> { Booklet(request).puzzles.map(found => found.grade()) }

// No four terms in a row may be in two sequences. A puzzle's answer counts as a term.
fn check_no_overlap(made: Booklet) {
  var owners = Map<List<Term>, Size>()
  sequences = made.puzzles.map(found => found.shown + [found.answer])
    + made.surprises.map(found => found.puzzle.shown)
  for at, terms in sequences {
    for start in 0..=terms.size - 4 {
      expect owners.get_or_insert(copy terms[start..start + 4], at) == at
    }
  }
}

test "a mixed booklet runs from easy to hard" {
  expect grades(Request { seed: 1, count: 1 }) == [:easy]
  expect grades(Request { seed: 1, count: 5 }) == [:easy, :easy, :medium, :medium, :hard]
}

test "a booklet has as many puzzles as were asked for, of the right grade" (
  seed: Int,
  count: SmallCount,
  grade: Grade?,
) {
  made = grades(Request { seed, count, grade })
  expect made.size == count
  if grade is some(only) { expect made.all(other => other == only) }
}

test "six hard puzzles are of six families" {
  puzzles = Booklet(Request { seed: each(0..5), count: 6, grade: :hard }).puzzles
  expect Set.of(puzzles.map(found => grading.family(found.rule))).size == 6
}

test "the seed decides the booklet" {
  expect Booklet(Request { seed: 7, count: 9 }) == Booklet(Request { seed: 7, count: 9 })
  expect Booklet(Request { seed: 7, count: 9 }).puzzles
    != Booklet(Request { seed: 8, count: 9 }).puzzles
}

test "no sequence repeats four terms of another" {
  check_no_overlap(Booklet(Request { seed: 3, count: 90 }))
}

test "it says so when there aren't enough different puzzles" {
  expect Booklet(Request { seed: 1, count: Int.max_value() }) fails RanOut { grade: :easy, .. }
}

test "the bonus page has four different patterns" {
  surprises = Booklet(Request { seed: each(0..30), count: 1 }).surprises
  expect surprises.size == 4
  expect Set.of(surprises.map(found => grading.family(found.pattern.rule))).size == 4
}

test "the bonus page is filled even when its real rules can't be varied" {
  expect Booklet(Request { seed: each(101, 112, 197), count: 1 }).surprises.size == 4
}

test "a sheet doesn't use one rule twice while there are others" {
  puzzles = Booklet(Request { seed: each(0..20), count: 18 }).puzzles
  expect Set.of(puzzles.map(found => found.rule)).size == 18
}

test "even a crowded booklet repeats no four terms, counting the answers" (seed: Int) {
  check_no_overlap(Booklet(Request { seed, count: 900 }))
}

test "within a grade, each kind of rule comes once in every round" (seed: Int, grade: Grade) {
  kinds = Set.of(Family.all.filter(family => family.grade == grade))
  puzzles = Booklet(Request { seed, count: 3 * kinds.size, grade }).puzzles
  for round in puzzles.chunks(kinds.size) {
    expect Set.of(round.map(found => grading.family(found.rule))) == kinds
  }
}

test "the bonus page depends only on the seed" (seed: Int, count: SmallCount, grade: Grade?) {
  expect Booklet(Request { seed, count, grade }).surprises
    == Booklet(Request { seed, count: 1 }).surprises
}

test "asking for two numbers changes no puzzle or bonus pattern" (
  seed: Int,
  count: SmallCount,
  grade: Grade?,
) {
  own: Own? = if each(false, true) {
    own_in("1, 3, 7, 15 = 31\n5, 8, 13, 21, 34 = 55")
  } else {
    none
  }

  request = Request { seed, count, grade, own }
  two = Booklet(Request { ..request, wants_two: true })
  expect Booklet { ..two, request } == Booklet(request)
}

fn as_tutors_own(puzzles: [Puzzle]) -> Own {
  Own("mine.txt", puzzles.map(found => Question {
    line: 1,
    terms: found.shown,
    answer: found.answer,
  }))
}

test "within a grade the tutor's puzzles come first, in order, whatever grade is asked for" {
  own = own_in(
    "101, 102, 104, 307 = 513\n311, 312, 314 = 317\n500, 490, 480 = 470\n7, 107, 207 = 307"
  )
  made = Booklet(Request { seed: 1, count: 2, grade: :medium, own }).puzzles
  usual = Booklet(Request { seed: 1, count: 2, grade: :medium }).puzzles
  mine = own.entries.map(entry => entry.puzzle)
  expect made == [mine[2], mine[3], mine[1], usual[0], usual[1], mine[0]]
}

test "made puzzles give way to the tutor's, and others replace them" (
  seed: Int,
  count: SmallCount,
) {
  usual = Booklet(Request { seed, count })
  made = Booklet(Request { seed, count, own: as_tutors_own(usual.puzzles) })
  expect made.puzzles.size == 2 * count and usual.puzzles.all(found => made.puzzles.has(found))
  expect made.surprises == usual.surprises
  check_no_overlap(made)
}

test "a bonus pattern gives way to the tutor's puzzle, and the other three stay" {
  seed = each(0, 1, 2, 3, 4, 5, 6, 7, 101, 112, 197)
  var usual = Booklet(Request { seed, count: 0 }).surprises
  taken = usual.remove(each(0..4))
  terms = taken.puzzle.shown
  own = Own("mine.txt", [
    Question { line: 1, terms: terms[..terms.size - 1], answer: terms[terms.size - 1] },
  ])
  made = Booklet(Request { seed, count: 6, own })
  expect made.surprises.size == 4 and made.surprises[..3] == usual
  check_no_overlap(made)
}
