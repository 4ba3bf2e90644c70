// Decides whether one of the tutor's questions is fair, and repairs it if it isn't.
import ./answers { answers_to, gives, is_simplest_for }
import ./catalog { Rule, Term, fits }
import ./drafting { longest_sequence }
import ./puzzle { Puzzle, is_fair }
import ./questions { Question }

pub type Verdict =
  | fair(Puzzle)
  | repaired(Puzzle)
  | no_rule        // No listed rule gives the tutor's answer.
  | beyond_repair  // One does, but it leads to no fair puzzle.

pub fn verdict_on(question: Question) -> Verdict {
  // It's called fair exactly when it is, and then it's asked just as it was written.
  claim if result is :fair(puzzle) {
    puzzle.shown == question.terms and puzzle.answer == question.answer
  }

  claim every key: Rule {
    if is_fair(question.terms, question.answer, key) { result is :fair(_) }
  }

  // A repair only adds terms, and no opening of it that shows all the tutor's terms would do.
  claim if result is :repaired(puzzle) {
    question.terms.size < puzzle.shown.size <= 9
      and puzzle.shown[..question.terms.size] == question.terms
      and puzzle.shown[question.terms.size] == question.answer
      and every size in question.terms.size..puzzle.shown.size, key: Rule {
        not is_fair(puzzle.shown[..size], puzzle.shown[size], key)
      }
  }

  // It follows the rule that's listed for the tutor's answer, and gives up only when it has to.
  claim if result is :repaired(puzzle) {
    any rule: Rule {
      is_simplest_for(rule, question.terms, question.answer)
        and continues(puzzle.shown + [puzzle.answer], question.terms, rule)
    }
  }

  claim if result is :beyond_repair {
    any rule: Rule {
      is_simplest_for(rule, question.terms, question.answer) and is_dead_end(question.terms, rule)
    }
  }

  claim if result is :no_rule {
    every rule: Rule { not gives(rule, question.terms, question.answer) }
  }

  Question { terms, answer, .. } = question
  if Puzzle.of(terms + [answer], fewest_shown: terms.size) is some(puzzle) { return :fair(puzzle) }
  answers = answers_to(terms)
  listed = answers.first_where(found => found.number == answer) else return :no_rule
  if repair(terms, listed.rule) is some(puzzle) { :repaired(puzzle) } else { :beyond_repair }
}

fn repair(terms: [Term], rule: Rule) -> Puzzle? {
  Puzzle.of(rule.continued(terms, longest_sequence), fewest_shown: terms.size)
}

// Whether the sequence begins with these terms, and goes on by the rule.
spec fn continues(sequence: [Term], terms: [Term], rule: Rule) -> Bool {
  terms.size < sequence.size
    and sequence[..terms.size] == terms
    and fits(rule, sequence, sequence.size)
}

// Whether the rule leads from these terms to no fair puzzle that shows nine terms or fewer.
spec fn is_dead_end(terms: [Term], rule: Rule) -> Bool {
  every sequence: List<Term>, key: Rule {
    if sequence.size <= 10 and continues(sequence, terms, rule) {
      not is_fair(sequence[..sequence.size - 1], sequence[sequence.size - 1], key)
    }
  }
}
