// Rules that fit a sequence for a while, and then disagree with it.
import ./catalog { Rule, Term, expected, fits }
import ./fitting { agreement, can_fit, candidates }
import ./grading { defining_terms, rank }

// The rule fits the first `agreed` terms, and then gives `predicted`.
pub data Rival { rule: Rule, agreed: Size, predicted: Int }

pub spec fn breaks_at(rival: Rival, terms: [Term]) -> Bool {
  rival.agreed < terms.size
    and fits(rival.rule, terms, rival.agreed)
    and expected(rival.rule, terms, rival.agreed) == rival.predicted
    and rival.predicted != terms[rival.agreed]
}

// Returns none if the rule fits all of the terms. To be a rival, it also has to fit those that
// would define it, and to get at least one term right.
pub fn Rival.of(rule: Rule, terms: [Term]) -> Rival? {
  claim if result is some(rival) { rival.rule == rule and breaks_at(rival, terms) }

  agreed = agreement(rule, terms)
  if agreed == terms.size { return none }
  if agreed < defining_terms(rule) or agreed == rule.starting_terms() { return none }
  Rival { rule, agreed, predicted: rule.predict(terms, agreed) }
}

pub fn rivals_of(terms: [Term]) -> List<Rival> {
  require can_fit(terms)
  claim every rival in result { breaks_at(rival, terms) }

  candidates(terms).filter_map(rule => Rival.of(rule, terms))
}

// Returns the last rival to drop out, or the simplest of those that drop out together.
pub fn closest_rival(terms: [Term]) -> Rival? {
  require can_fit(terms)
  claim if result is some(rival) { breaks_at(rival, terms) }

  rivals_of(terms).min_by(rival => (-rival.agreed, rank(rival.rule)))
}
