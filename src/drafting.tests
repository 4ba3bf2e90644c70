import ./puzzle { Puzzle }

test "each family's drafts often make a puzzle of that family" {
  wanted = each(Family.all)
  var rng = random.new(1), made = 0
  for _ in 0..200 {
    if Puzzle.of(draft(wanted, edit rng)) is some(found) and grading.family(found.rule) == wanted {
      made += 1
    }
  }

  expect made >= 50
}

test "a puzzle's rule produces all of its terms" (family: Family, seed: Int) {
  var rng = random.new(seed)
  if Puzzle.of(draft(family, edit rng)) is some(found) {
    start = found.shown[..found.rule.starting_terms()]
    expect found.rule.continued(start, found.shown.size + 1) == found.terms()
    expect found.terms().size <= longest_sequence
  }
}
