// Decides whether one of the tutor's questions is fair, and repairs it if it isn't.
import ./defensible { defensible_answers, gives, is_defined_by, is_simplest_for }
import ./catalog { Rule, Term, expected, fits }
import ./puzzle { Puzzle, is_fair, longest_sequence }
import ./questions { Question }

pub type Verdict =
  | fair(Puzzle)
  | repaired(Puzzle)
  | no_rule        // No listed rule gives the tutor's answer.
  | beyond_repair  // One does, but it leads to no fair puzzle.

pub fn verdict_on(question: Question) -> Verdict {
  // It's called fair exactly when it is, and then it's asked just as it was written.
  claim if result is :fair(puzzle) {
    puzzle.shown == question.terms and puzzle.answer == question.answer
  }

  claim every key: Rule {
    if is_fair(question.terms, question.answer, key) { result is :fair(_) }
  }

  // A repair only adds terms, and no opening of it that shows all the tutor's terms would do.
  claim if result is :repaired(puzzle) {
    question.terms.size < puzzle.shown.size <= 9
      and puzzle.shown[..question.terms.size] == question.terms
      and puzzle.shown[question.terms.size] == question.answer
      and is_shortest(puzzle, question.terms.size)
  }

  // It follows the rule that's listed for the tutor's answer, and gives up only when it has to.
  claim if result is :repaired(puzzle) {
    any rule: Rule {
      is_simplest_for(rule, question.terms, question.answer)
        and continues(puzzle.shown + [puzzle.answer], question.terms, rule)
    }
  }

  claim if result is :beyond_repair {
    any rule: Rule {
      is_simplest_for(rule, question.terms, question.answer) and is_dead_end(question.terms, rule)
    }
  }

  claim if result is :no_rule {
    every rule: Rule { not gives(rule, question.terms, question.answer) }
  }

  Question { terms, answer, .. } = question
  if Puzzle.of(terms + [answer], fewest_shown: terms.size) is some(puzzle) { return :fair(puzzle) }
  answers = defensible_answers(terms)
  listed = answers.first_where(found => found.number == answer) else return :no_rule
  if repair(terms, listed.rule) is some(puzzle) { :repaired(puzzle) } else { :beyond_repair }
}

fn repair(terms: [Term], rule: Rule) -> Puzzle? {
  proved require terms.size <= 9 and is_defined_by(rule, terms)
  claim if result is some(puzzle) {
    terms.size <= puzzle.shown.size and is_shortest(puzzle, terms.size)
  }

  claim if result is some(puzzle) { continues(puzzle.shown + [puzzle.answer], terms, rule) }
  claim if result is some(puzzle) {
    puzzle.shown[..terms.size] == terms
      and (puzzle.shown + [puzzle.answer])[terms.size] == expected(rule, terms, terms.size)
  }

  claim if result is none { is_dead_end(terms, rule) }

  longest = rule.continued(terms, longest_sequence)
  prove fits(rule, longest, longest.size)
  prove every sequence: List<Term> {
    if sequence.size <= 10 and continues(sequence, terms, rule) {
      sequence.size <= longest.size
        and identical(sequence[..sequence.size - 1], longest[..sequence.size - 1])
        and sequence[sequence.size - 1] == longest[sequence.size - 1]
    }
  } by {
    catalog.one_continuation(rule, sequence, longest, terms.size, min(sequence.size, longest.size))
    if longest.size < sequence.size { catalog.same_expected(rule, sequence, longest, longest.size) }
  }

  Puzzle.of(longest, fewest_shown: terms.size)
}

// Whether no earlier stop, from `fewest` terms on, would have made a fair question.
spec fn is_shortest(puzzle: Puzzle, fewest: Size) -> Bool {
  every size in fewest..puzzle.shown.size, key: Rule {
    not is_fair(puzzle.shown[..size], puzzle.shown[size], key)
  }
}

// Whether the sequence begins with these terms, and goes on by the rule.
spec fn continues(sequence: [Term], terms: [Term], rule: Rule) -> Bool {
  terms.size < sequence.size
    and sequence[..terms.size] == terms
    and fits(rule, sequence, sequence.size)
}

// Whether the rule leads from these terms to no fair puzzle that shows nine terms or fewer.
spec fn is_dead_end(terms: [Term], rule: Rule) -> Bool {
  every sequence: List<Term>, key: Rule {
    if sequence.size <= 10 and continues(sequence, terms, rule) {
      not is_fair(sequence[..sequence.size - 1], sequence[sequence.size - 1], key)
    }
  }
}
