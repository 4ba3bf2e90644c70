import ./booklet { Request }
import ./grading { Grade }
import ./reader { split_numbers }
import ./rivals
import ./samples { SmallCount, fingerprint }
import ./wording { describe }

// Returns a line's number, what's in its first column, and the rest.
fn columns(line: Str) -> (Int?, Str, Str) {
  (number, some(rest)) = line.trim().cut_text(". ") else panic("this isn't numbered: {line}")
  (first, some(last)) = rest.cut_text("  ") else panic("this has one column: {line}")
  (number.to_int(), first, last.trim())
}

fn read_terms(list: Str) -> List<Int> {
  (form, terms) = split_numbers(list)
  expect form == terms.map(_ => "#").join(", ")
  terms
}

// Reads the whole text back. It has to hold the booklet's numbers, which the proofs are about, and
// its words have to lead a reader to them.
fn check_text(made: Booklet) {
  [_, questions, _, answers, _, patterns, _] = text(made).split_text("\n\n").list() else {
    panic("the text doesn't have its three sections")
  }

  sheet = questions.lines()
  var key_lines = answers.lines().reversed()
  expect sheet.size == made.puzzles.size
  for at, puzzle in made.puzzles {
    (number, grade, question) = columns(sheet[at])
    key_line = key_lines.pop() else panic("the key ends early")
    (key_number, listed, rule) = columns(key_line)
    expect number == at + 1 and key_number == at + 1

    // There's a blank for each number in the key, and no other.
    numbers = read_terms(listed)
    blanks = ", __".repeat(numbers.size)
    shown = read_terms(question.strip_suffix(blanks) else panic("a blank is missing"))
    expect shown == puzzle.shown and numbers[0] == puzzle.answer
    expect numbers == puzzle.answers(made.request.wants_two)
    expect rule == describe(puzzle.rule)
    reader.check_solution(grade, shown, numbers, rule)

    if reader.line_for_primes(shown, numbers) is some(line) {
      expect key_lines.pop() == "{" ".repeat(key_line.size - rule.size)}{line}"
    }

    if rivals.tempting_rival(puzzle.shown) is some(rival) {
      rival_line = key_lines.pop() else panic("the key ends early")
      expect rival_line.contains("“{describe(rival.rule)}”")
      reader.check_rival(shown, rival_line.trim())

      // It's under the rule, but one column short of it from puzzle 1000 on without --two.
      short = if at + 1 >= 1_000 and not made.request.wants_two { 1 } else { 0 }
      expect rival_line.starts_with("{" ".repeat(key_line.size - rule.size - short)}Ruled out")
    }
  }

  expect key_lines.is_empty()

  bonus_lines = patterns.lines().map(line => "{line.trim()}")
  expect bonus_lines.size == 4 * made.surprises.size
  for at, surprise in made.surprises {
    terms = read_terms(bonus_lines[4 * at])
    expect terms == surprise.puzzle.shown
    expect reader.check_surprise(terms, bonus_lines[4 * at + 1..4 * at + 4])
      == (surprise.pattern.agreed, surprise.pattern.predicted)
  }
}

test "a reader who follows the printed words gets the printed numbers" (
  seed: Int,
  count: SmallCount,
  grade: Grade?,
) {
  check_text(Booklet(Request { seed, count, grade, wants_two: each(false, true) }))
}

test "a booklet of over a thousand puzzles reads as well" {
  check_text(Booklet(Request { seed: 1, count: 1_200, wants_two: each(false, true) }))
}

test "a pupil who continues any run of primes finds their numbers in the printed key" {
  // The labels are wider after a thousand puzzles.
  made = Booklet(Request { seed: 1, count: each(1, 1_000), wants_two: each(false, true) })
  check_text(Booklet { ..made, puzzles: made.puzzles + samples.prime_puzzles() })
}

// The key's choice of rival may change, so those lines are left out.
fn fingerprint_without_rivals(request: Request) -> Text {
  kept = text(Booklet(request)).lines().filter(line => not line.contains("Ruled out"))
  fingerprint("{kept.join("\n")}\n")
}

// If this fails, the footers of sheets that people have printed no longer give their keys.
test "the same options make the same booklets as they always have" {
  expect fingerprint_without_rivals(Request { seed: 1, count: 12 }) == "faf680c8999111f4"
  expect fingerprint_without_rivals(Request { seed: 7, count: 300 }) == "26f123cc9f63ded6"
  expect fingerprint_without_rivals(Request { seed: 1059, count: 40, grade: :hard })
    == "b78c1102be8e3256"
  expect fingerprint_without_rivals(Request { seed: 101, count: 900, grade: :easy })
    == "781488dd7e43bac1"
}
