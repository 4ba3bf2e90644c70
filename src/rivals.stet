// Rules that fit a sequence for a while, and then disagree with it.
import ./catalog { Rule, Term, expected, fits }
import ./fitting { agreement, can_define_every_rule, candidates, terms_to_qualify }
import ./grading { defining_terms, rank }

// The rule fits the first `agreed` terms, and then gives `predicted`.
pub data Rival { rule: Rule, agreed: Size, predicted: Int }

pub spec fn breaks_at(rival: Rival, terms: [Term]) -> Bool {
  rival.agreed < terms.size
    and fits(rival.rule, terms, rival.agreed)
    and expected(rival.rule, terms, rival.agreed) == rival.predicted
    and rival.predicted != terms[rival.agreed]
}

pub spec fn is_rival(rival: Rival, terms: [Term]) -> Bool {
  breaks_at(rival, terms) and rival.agreed >= terms_to_qualify(rival.rule)
}

// Whether no rival of the whole catalog lasts longer, or lasts as long and is simpler.
pub spec fn is_closest(rival: Rival, terms: [Term]) -> Bool {
  is_rival(rival, terms) and every other: Rival {
    if is_rival(other, terms) { is_as_close(rival, other) }
  }
}

spec fn is_as_close(rival: Rival, other: Rival) -> Bool {
  other.agreed < rival.agreed
    or (other.agreed == rival.agreed and rank(rival.rule) <= rank(other.rule))
}

// Any terms can be made to define some rule. A pupil would only try one that got a further term
// right.
spec fn is_tempting(rival: Rival, terms: [Term]) -> Bool {
  breaks_at(rival, terms) and rival.agreed >= defining_terms(rival.rule) + 1
}

// Returns none if the rule fits all of the terms. To be a rival, it also has to fit those that
// would define it, and to get at least one term right.
pub fn Rival.of(rule: Rule, terms: [Term]) -> Rival? {
  claim if result is some(rival) { rival.rule == rule and is_rival(rival, terms) }
  claim every rival: Rival {
    if rival.rule == rule and is_rival(rival, terms) { result == rival }
  }

  agreed = agreement(rule, terms)
  if agreed == terms.size { return none }
  if agreed < defining_terms(rule) or agreed == rule.starting_terms() { return none }
  Rival { rule, agreed, predicted: rule.predict(terms, agreed) }
}

pub fn rivals_of(terms: [Term]) -> List<Rival> {
  require can_define_every_rule(terms)
  claim every rival: Rival { result.has(rival) == is_rival(rival, terms) }

  candidates(terms).filter_map(rule => Rival.of(rule, terms))
}

// Returns the last rival to drop out, or the simplest of those that drop out together.
pub fn closest_rival(terms: [Term]) -> Rival? {
  require can_define_every_rule(terms)
  claim result is some(rival) and is_closest(rival, terms)

  prove is_rival(early_rival(terms), terms)
  closest_of(rivals_of(terms))
}

// Returns the closest of the rivals that a pupil might try, if there are any.
pub fn tempting_rival(terms: [Term]) -> Rival? {
  require can_define_every_rule(terms)
  claim if result is some(rival) { is_tempting(rival, terms) }
  claim every other: Rival {
    if is_tempting(other, terms) { result is some(rival) and is_as_close(rival, other) }
  }

  closest_of(rivals_of(terms).filter(rival => rival.agreed > defining_terms(rival.rule)))
}

fn closest_of(rivals: [Rival]) -> Rival? {
  rivals.min_by(rival => (-rival.agreed, rank(rival.rule)))
}

// There's always a rival. Adding a number is one unless the first four terms rise or fall evenly,
// and then a sum of two terms and a number fits just three.
spec fn early_rival(terms: [Term]) -> Rival {
  require can_define_every_rule(terms)

  step = terms[1] - terms[0]
  if terms[2] != terms[1] + step {
    Rival { rule: :repeat(:plus(step)), agreed: 2, predicted: terms[1] + step }
  } else if terms[3] != terms[2] + step {
    Rival { rule: :repeat(:plus(step)), agreed: 3, predicted: terms[2] + step }
  } else {
    Rival { rule: :sum_of_two(step - terms[0]), agreed: 3, predicted: terms[3] + step }
  }
}
