// Patterns that hold for long enough to be trusted, and then break.
import ./catalog { Term, fits }
import ./fitting { can_define_every_rule }
import ./grading { defining_terms, is_confirmed, rank }
import ./puzzle { Puzzle, longest_sequence }
import ./rivals { Rival, breaks_at, closest_rival, is_closest, rivals_of }

const long_agreement = 5

// The puzzle has the real rule, and shows enough terms past the break to confirm it.
pub type Surprise { pub readonly pattern: Rival, pub readonly puzzle: Puzzle }
  claim breaks_at(@pattern, @puzzle.shown)
  claim @pattern.agreed >= 5 and @pattern.agreed >= defining_terms(@pattern.rule) + 2
  claim is_confirmed(@pattern.rule, @pattern.agreed)
  claim rank(@pattern.rule) < rank(@puzzle.rule)
  claim is_closest(@pattern, @puzzle.shown)

// Returns the long agreements between a sequence and its rivals. Either side of one may be the
// simple pattern, so each rival is also continued into a sequence of its own.
pub fn surprises_near(sequence: [Term]) -> List<Surprise> {
  var surprises = surprises_in(sequence)
  for rival in long_rivals(sequence) {
    surprises.append(surprises_in(rival.rule.continued(sequence[..rival.agreed], longest_sequence)))
  }

  surprises
}

// Returns how many terms confirmed the pattern before it broke.
pub fn Surprise.confirmations(self) -> Int { @pattern.agreed - defining_terms(@pattern.rule) }

// Returns the terms that the pattern gets right, and then its wrong guess.
pub fn Surprise.pattern_terms(self) -> List<Int> {
  claim result.size == @pattern.agreed + 1 and fits(@pattern.rule, result, result.size)

  var terms: List<Int> = copy @puzzle.shown[..@pattern.agreed]
  terms.push(@pattern.predicted)
  terms
}

fn surprises_in(sequence: [Term]) -> List<Surprise> {
  long_rivals(sequence).filter_map(rival => {
    Surprise.of(try Puzzle.of(sequence, fewest_shown: rival.agreed + 1))
  })
}

fn long_rivals(sequence: [Term]) -> List<Rival> {
  if not can_define_every_rule(sequence) { return [] }
  rivals_of(sequence).filter(rival => rival.agreed >= long_agreement)
}

// Taking the closest rival keeps a pattern in its simplest form, and not "multiply by 2, add 0".
fn Surprise.of(puzzle: Puzzle) -> Surprise? {
  pattern = try closest_rival(puzzle.shown)
  rule = pattern.rule
  is_convincing = pattern.agreed >= long_agreement and is_confirmed(rule, pattern.agreed)
  if is_convincing and rank(rule) < rank(puzzle.rule) { Surprise { pattern, puzzle } } else { none }
}
