import ./booklet { Booklet, Request }
import ./reader { evaluate }
import ./tracing { Traced }

// Returns what a finger should find once these arcs are drawn.
pub fn as_traced(all: [Arc]) -> List<Traced> {
  all.map(arc => Traced {
    row: arc.row,
    from: arc.from,
    to: arc.to,
    label: arc.label.text(),
    is_above: arc.side == :above,
  })
}

fn labels(rule: Rule, terms: [Int]) -> Text {
  arcs(rule, terms).map(arc => arc.label.text()).join(" | ")
}

test "labels" {
  expect labels(:multiply_add(2, -1), [2, 3, 5]) == "×2 −1 | ×2 −1"
  expect labels(:growing_factor(2), [1, 2, 6]) == "×2 | ×3"
  expect labels(:differences(2, -3), [1, 9, 14, 16]) == "+8 | +5 | +2 | −3 | −3"
  expect labels(:sum_of_two(1), [1, 3, 5, 9]) == "1 | +3 +1 | 3 | +5 +1"
  expect labels(:strands(:times(2), :plus(-5)), [3, 40, 6, 35]) == "×2 | −5"
  expect labels(:weighted_sum(3, 1), [1, 2, 5]) == "3×1 | +2"
}

test "each strand has its own side" {
  expect arcs(:strands(:times(2), :plus(-5)), [3, 40, 6, 35]) == [
    Arc { from: 0, to: 2, label: :move(:times(2)), side: :above },
    Arc { from: 1, to: 3, label: :move(:plus(-5)), side: :below },
  ]
}

test "the arithmetic on every arc is right" (seed: Int) {
  made = Booklet(Request { seed, count: 18 })
  for puzzle in made.puzzles + made.surprises.map(found => found.puzzle) {
    found = as_traced(arcs(puzzle.rule, puzzle.terms()))
    tracing.check_arithmetic(found, puzzle.terms(), reader.kind_of(wording.describe(puzzle.rule)))
    if puzzle.rule is :differences(_, constant) {
      expect evaluate(found[found.size - 1].label) == constant
    }
  }
}

// The proofs end at a label's numbers, and this takes them on to its text.
test "a label's text says what its numbers mean" {
  for a in -12..=12 {
    expect evaluate("7{Label.move(:plus(a)).text()}") == 7 + a
    expect evaluate("7{Label.move(:times(a)).text()}") == 7 * a
    for offset in -3..=3 {
      expect evaluate("7{Label.multiply_add(a, offset).text()}") == 7 * a + offset
    }
  }

  for weight in 1..=3 {
    for offset in -3..=3 {
      first = Label.share(Share { term: 5, weight, is_first: true })
      second = Label.share(Share { term: 7, weight, offset })
      expect evaluate("{first.text()}{second.text()}") == weight * 12 + offset
    }
  }
}
