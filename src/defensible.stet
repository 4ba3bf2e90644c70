// The answers that a pupil could defend by a rule in the catalog. A question that's too short to be
// fair may have several.
import ./catalog { Move, Rule, Term, expected, fits }
import ./fitting { agreement, can_define_some_rules, candidates }
import ./grading { defining_terms, rank }

pub data DefensibleAnswer { number: Int, rule: Rule }

// Whether the rule fits the terms, and needs no more than those to define it.
pub spec fn is_defined_by(rule: Rule, terms: [Term]) -> Bool {
  fits(rule, terms, terms.size) and defining_terms(rule) <= terms.size
}

pub spec fn gives(rule: Rule, terms: [Term], number: Int) -> Bool {
  is_defined_by(rule, terms) and expected(rule, terms, terms.size) == number
}

// Whether this is the rule to list for that answer.
pub spec fn is_simplest_for(rule: Rule, terms: [Term], number: Int) -> Bool {
  gives(rule, terms, number) and every other: Rule {
    if gives(other, terms, number) { listing_order(rule) <= listing_order(other) }
  }
}

// Returns each different answer once, with the simplest rule that gives it, simplest first.
pub fn defensible_answers(terms: [Term]) -> List<DefensibleAnswer> {
  require can_define_some_rules(terms)
  claim every answer in result { is_simplest_for(answer.rule, terms, answer.number) }
  claim every rule: Rule {
    if is_defined_by(rule, terms) {
      any answer in result { answer.number == expected(rule, terms, terms.size) }
    }
  }

  claim every at in 0..result.size, earlier in 0..at {
    result[earlier].number != result[at].number
      and listing_order(result[earlier].rule) <= listing_order(result[at].rule)
  }

  rules = defined_rules(terms)
  var answers = List<DefensibleAnswer>()
  for done, rule in rules {
    invariant every answer in answers { is_simplest_for(answer.rule, terms, answer.number) }
    invariant every at in 0..done {
      any answer in answers { answer.number == expected(rules[at], terms, terms.size) }
    }

    invariant every answer in answers, at in done..rules.size {
      listing_order(answer.rule) <= listing_order(rules[at])
    }

    number = rule.predict(terms, terms.size)
    if not answers.any(answer => answer.number == number) {
      answers.push(DefensibleAnswer { number, rule })
    }
  }

  answers
}

fn defined_rules(terms: [Term]) -> List<Rule> {
  require can_define_some_rules(terms)
  claim every rule: Rule { result.has(rule) == is_defined_by(rule, terms) }
  claim every at in 0..result.size, earlier in 0..at {
    listing_order(result[earlier]) <= listing_order(result[at])
  }

  candidates(terms)
    .filter(rule => defining_terms(rule) <= terms.size and agreement(rule, terms) == terms.size)
    .sorted_by(rule => listing_order(rule))
}

// Lower comes first. Among equally simple rules, adding comes before multiplying, first move first.
pub fn listing_order(rule: Rule) -> Int {
  tie_break = match rule {
    :alternate(first, second) | :strands(first, second) =>
      2 * move_order(first) + move_order(second)
    else => 0
  }

  4 * rank(rule) + tie_break
}

fn move_order(move: Move) -> Int {
  if move is :plus(_) { 0 } else { 1 }
}
