// A puzzle with just one answer. Only this module can make one.
import ./catalog { Rule, Term, expected, fits }
import ./fitting { agreement, can_define_every_rule, candidates, opening_size }
import ./grading { Grade, defining_terms, family, has_same_form, is_confirmed, rank }

// A puzzle's terms and its blanks have to fit across a page.
pub const most_shown = 9
pub const longest_sequence = most_shown + 1

pub type Puzzle {
  pub readonly shown: List<Term>,
  pub readonly answer: Term,
  pub readonly rule: Rule,
}
  claim is_fair(@shown, @answer, @rule)
  claim @shown.size <= 9

// Whether these terms make a fair question, with this answer and this rule in the key.
pub spec fn is_fair(shown: [Term], answer: Int, rule: Rule) -> Bool {
  shown.size >= opening_size
    and not (shown[0] == shown[1] == shown[2])
    and fits(rule, shown, shown.size)
    and is_confirmed(rule, shown.size)
    and every other: Rule {
      if fits(other, shown, shown.size) {
        expected(other, shown, shown.size) == answer and rank(rule) <= rank(other)
      }
    }
}

// Shows more and more of the sequence, until the rivals have dropped out and the simplest rule
// that's left is confirmed. Returns none if the sequence ends first.
pub fn Puzzle.of(sequence: [Term], fewest_shown: Size = opening_size) -> Puzzle? {
  require sequence.size <= longest_sequence
  claim if result is some(puzzle) {
    puzzle.shown + [puzzle.answer] == sequence[..puzzle.shown.size + 1]
  }

  // If any opening is fair, there's a puzzle, and it shows no more than that.
  claim every size in fewest_shown..sequence.size, rule: Rule {
    if is_fair(sequence[..size], sequence[size], rule) {
      result is some(puzzle) and puzzle.shown.size <= size
    }
  }

  for size in fewest_shown..sequence.size {
    shown = sequence[..size]
    answer = sequence[size]
    if fair_rule(shown, answer) is some(rule) { return Puzzle { shown, answer, rule } }
  }

  none
}

pub fn Puzzle.grade(self) -> Grade { family(@rule).grade }

// Returns the shown terms and then the answer.
pub fn Puzzle.terms(self) -> List<Term> {
  claim result == @shown + [@answer] and fits(@rule, result, result.size)

  @shown + [@answer]
}

// Returns the number for each of the puzzle's blanks. The sheet and the key both go by this.
pub fn Puzzle.answers(self, wants_two: Bool) -> List<Term> {
  claim result.size == if wants_two and can_ask_for_two(self) { 2 } else { 1 }
  claim result[0] == @answer and fits(@rule, @shown + result, @shown.size + result.size)

  if wants_two and @second_answer() is some(second) { [@answer, second] } else { [@answer] }
}

// Whether there's room for a second blank, and just one number that could go in it.
spec fn can_ask_for_two(puzzle: Puzzle) -> Bool {
  terms = puzzle.shown + [puzzle.answer]
  second = expected(puzzle.rule, terms, terms.size)
  puzzle.shown.size < 9 and 1 <= second <= 9_999 and every other: Rule {
    if fits(other, puzzle.shown, puzzle.shown.size) { expected(other, terms, terms.size) == second }
  }
}

// The shown terms only settle the first answer. A rival may agree on that, and then go its own way.
fn Puzzle.second_answer(self) -> Term? {
  claim (result is not none) == can_ask_for_two(self)
  claim if result is some(second) {
    second == expected(@rule, @shown + [@answer], @shown.size + 1)
  }

  terms = @terms()
  if terms.size >= longest_sequence { return none }
  second = try Term.of(@rule.predict(terms, terms.size))
  if fitting_rules(@shown).any(rule => rule.predict(terms, terms.size) != second) { return none }
  second
}

// Returns the rule for the key, or none if these terms aren't a fair question with this answer.
fn fair_rule(shown: [Term], answer: Term) -> Rule? {
  claim if result is some(rule) { is_fair(shown, answer, rule) }
  claim if result is none {
    every rule: Rule { not is_fair(shown, answer, rule) }
  }

  if not can_define_every_rule(shown) { return none }
  rules = fitting_rules(shown)
  if rules.any(rule => rule.predict(shown, shown.size) != answer) { return none }
  simplest = try rules.min_by(rule => rank(rule))
  if is_confirmed(simplest, shown.size) { simplest } else { none }
}

fn fitting_rules(shown: [Term]) -> List<Rule> {
  require can_define_every_rule(shown)
  claim every rule: Rule { result.has(rule) == fits(rule, shown, shown.size) }

  candidates(shown).filter(rule => agreement(rule, shown) == shown.size)
}

// What a pupil relies on, whatever `is_fair` says.
pub proof fn no_pupil_is_wronged(puzzle: Puzzle, theirs: Rule) {
  // A pupil who finds any rule that fits gets the key's answer, and was promised nothing harder.
  claim if fits(theirs, puzzle.shown, puzzle.shown.size) {
    expected(theirs, puzzle.shown, puzzle.shown.size) == puzzle.answer
      and Int(puzzle.grade()) <= Int(family(theirs).grade)
  }

  // No number is too large to work with by hand.
  claim every term in puzzle.shown + [puzzle.answer] { 1 <= term <= 9_999 }

  // There's such a rule to find, with two terms to spare for checking it.
  claim fits(puzzle.rule, puzzle.shown, puzzle.shown.size)
  claim puzzle.shown.size >= defining_terms(puzzle.rule) + 2

  // Where two moves take turns, each has two terms of its own.
  claim if puzzle.rule is :alternate(_, _) | :strands(_, _) {
    puzzle.shown.size >= defining_terms(puzzle.rule) + 4
  }
}

// A pupil who finds any rule that fits, and keeps to it, fills in every blank as the key does.
pub proof fn no_blank_has_two_answers(puzzle: Puzzle, wants_two: Bool, theirs: Rule) {
  require fits(theirs, puzzle.shown, puzzle.shown.size)
  claim fits(
    theirs,
    puzzle.shown + puzzle.answers(wants_two),
    puzzle.shown.size + puzzle.answers(wants_two).size,
  )

  size = puzzle.shown.size
  terms = puzzle.shown + [puzzle.answer]
  filled = puzzle.shown + puzzle.answers(wants_two)
  prove every at in theirs.starting_terms()..size + 1 {
    filled[at] == expected(theirs, filled, at)
  } by {
    catalog.same_expected(theirs, puzzle.shown, filled, at)
  }

  catalog.same_expected(theirs, terms, filled, size + 1)
}

// The spare terms only confirm the key's rule, since those before them leave no choice of its
// numbers. The two cases that `defining_terms_are_enough` leaves out never reach the key.
pub proof fn spare_terms_only_confirm(puzzle: Puzzle, theirs: Rule) {
  require has_same_form(puzzle.rule, theirs)
  require fits(theirs, puzzle.shown, defining_terms(puzzle.rule))
  claim theirs == puzzle.rule

  terms = puzzle.shown
  if puzzle.rule is :weighted_sum(older, newer) and terms[1] * terms[1] == terms[0] * terms[2] {
    grading.steady_sum_multiplies(older, newer, terms)
  }

  grading.defining_terms_are_enough(puzzle.rule, theirs, terms)
}
