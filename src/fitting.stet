// Fits every rule in the catalog to the opening of a sequence.
import ./catalog { Depth, Move, Rule, Term, expected, fits }
import ./grading { defining_terms }

// It takes this many terms to define the catalog's longest rule. Endless rules fit any fewer.
pub const opening_size = 5

// Whether there are enough terms to define even the longest rule, so that only finitely many fit.
// A puzzle needs this.
pub fn can_define_every_rule(terms: [Term]) -> Bool {
  terms.size >= opening_size and can_define_some_rules(terms)
}

// Whether these terms define the shorter rules, and only finitely many. A tutor's question needs
// only this. Three equal terms, such as 5, 5, 5, fit a multiply-then-add rule for every factor.
pub fn can_define_some_rules(terms: [Term]) -> Bool {
  terms.size >= 3 and not (terms[0] == terms[1] == terms[2])
}

// How many terms a rule has to fit to be worth considering: those that define it, and at least one
// that it doesn't just start from.
pub spec fn terms_to_qualify(rule: Rule) -> Int {
  max(defining_terms(rule), rule.starting_terms() + 1)
}

spec fn qualifies(rule: Rule, terms: [Term]) -> Bool { fits(rule, terms, terms_to_qualify(rule)) }

// Solves each kind of rule for its numbers, from the first few terms. A division may leave a
// remainder and later terms may disagree, so ask `agreement` how far each of these really fits.
pub fn candidates(terms: [Term]) -> List<Rule> {
  require can_define_some_rules(terms)

  // No rule that qualifies is missed, however large its numbers are. Any that fits the whole
  // opening qualifies, and so do some that drop out within it.
  claim every rule: Rule {
    if qualifies(rule, terms) { result.has(rule) }
  }

  // Three terms define a sum of three, though they're too few for it to qualify.
  claim result.has(:sum_of_three)

  one_move_rules(terms) + two_move_rules(terms) + difference_rules(terms) + sum_rules(terms)
}

// Returns how many of the leading terms the rule accounts for.
pub fn agreement(rule: Rule, terms: [Term]) -> Size {
  claim result <= terms.size
  claim every size in 0..=terms.size { fits(rule, terms, size) == (size <= result) }

  for at in rule.starting_terms()..terms.size {
    if rule.predict(terms, at) != terms[at] { return at }
  }

  terms.size
}

fn moves(from: Term, to: Term) -> [Move; 2] { [:plus(to - from), :times(to / from)] }

fn one_move_rules(terms: [Term]) -> List<Rule> {
  require can_define_some_rules(terms)
  claim every rule: Rule {
    if rule is :repeat(_) | :growing_factor(_) | :multiply_add(_, _) and qualifies(rule, terms) {
      result.has(rule)
    }
  }

  a = terms[0]
  b = terms[1]
  c = terms[2]
  prove every factor: Int, offset: Int {
    if qualifies(:multiply_add(factor, offset), terms) {
      b == factor * a + offset and c == factor * b + offset and a != b
    }
  }

  var rules: List<Rule> = [:repeat(:plus(b - a)), :repeat(:times(b / a)), :growing_factor(b / a)]
  if a != b { rules.push(multiply_add_through(a, b, c)) }

  rules
}

// Under this rule, each difference is `factor` times the one before.
fn multiply_add_through(a: Term, b: Term, c: Term) -> Rule {
  require a != b
  claim every factor: Int, offset: Int {
    if b == factor * a + offset and c == factor * b + offset {
      result is :multiply_add(found_factor, found_offset)
        and found_factor == factor
        and found_offset == offset
    }
  }

  ratio = (c - b) / (b - a)
  :multiply_add(ratio, b - a * ratio)
}

fn two_move_rules(terms: [Term]) -> List<Rule> {
  require can_define_some_rules(terms)
  claim every rule: Rule {
    if rule is :alternate(_, _) | :strands(_, _) and qualifies(rule, terms) { result.has(rule) }
  }

  var rules = List<Rule>()
  for first in moves(terms[0], terms[1]) {
    for second in moves(terms[1], terms[2]) { rules.push(:alternate(first, second)) }
  }

  if terms.size < 4 { return rules }
  for first in moves(terms[0], terms[2]) {
    for second in moves(terms[1], terms[3]) { rules.push(:strands(first, second)) }
  }

  rules
}

fn difference_rules(terms: [Term]) -> List<Rule> {
  require can_define_some_rules(terms)
  claim every rule: Rule {
    if rule is :differences(_, _) and qualifies(rule, terms) { result.has(rule) }
  }

  var rules: List<Rule> = [difference_rule(terms, 2)]
  if terms.size > 3 { rules.push(difference_rule(terms, 3)) }
  if terms.size > 4 { rules.push(difference_rule(terms, 4)) }

  rules
}

fn difference_rule(terms: [Term], depth: Depth) -> Rule {
  require terms.size > depth

  :differences(depth, terms[depth] - catalog.extrapolate(terms, depth, depth))
}

fn sum_rules(terms: [Term]) -> List<Rule> {
  require can_define_some_rules(terms)
  claim result.has(:sum_of_three)
  claim every rule: Rule {
    if rule is :sum_of_two(_) | :sum_of_three | :weighted_sum(_, _) and qualifies(rule, terms) {
      result.has(rule)
    }
  }

  a = terms[0]
  b = terms[1]
  c = terms[2]
  var rules: List<Rule> = [:sum_of_two(c - b - a), :sum_of_three]

  // Weights are positive, so only a few can make the third term.
  for newer in 1..c / b + 1 {
    invariant every rule: Rule {
      if rule is :weighted_sum(p, q) and q < newer and p * a + q * b == c { rules.has(rule) }
    }

    older = (c - newer * b) / a
    if older >= 1 { rules.push(:weighted_sum(older, newer)) }
  }

  rules
}
