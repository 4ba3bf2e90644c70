// The catalog: every rule that a puzzle may use, and that may be its rival.
//
// A rule says how a term follows from those before it. It says nothing of the first few terms,
// which may be anything, and its own numbers have no limit.

// Puzzles keep to numbers that a pupil can work with by hand.
pub const max_term = 9_999
pub type Term = Int where 1 <= it <= max_term

pub type Move = plus(Int) | times(Int)
pub type Weight = Int where it >= 1

// How many times to take differences before they're all the same.
pub type Depth = Int where 2 <= it <= 4

pub type Rule =
  | repeat(Move)
  | alternate(first: Move, second: Move)
  | strands(first: Move, second: Move)
  | differences(depth: Depth, constant: Int)
  | growing_factor(first: Int)
  | multiply_add(factor: Int, offset: Int)
  | sum_of_two(offset: Int)
  | sum_of_three
  | weighted_sum(older: Weight, newer: Weight)

// Returns how many terms have to come first, before the rule has anything to say.
pub fn Rule.starting_terms(self) -> Size {
  match self {
    :repeat(_) | :alternate(_, _) | :growing_factor(_) | :multiply_add(_, _) => 1
    :strands(_, _) | :sum_of_two(_) | :weighted_sum(_, _) => 2
    :sum_of_three => 3
    :differences(depth, _) => depth
  }
}

pub fn Move.apply(self, term: Term) -> Int {
  match self {
    :plus(step) => term + step
    :times(factor) => term * factor
  }
}

// Returns the term that the rule puts at position `at`, given the terms before it.
pub fn Rule.predict(self, terms: [Term], at: Size) -> Int {
  require @starting_terms() <= at <= terms.size
  claim result == expected(self, terms, at)

  last = terms[at - 1]
  match self {
    :repeat(move) => move.apply(last)
    :alternate(first, second) => (if at % 2 == 1 { first } else { second }).apply(last)
    :strands(first, second) => (if at % 2 == 0 { first } else { second }).apply(terms[at - 2])
    :differences(depth, constant) => extrapolate(terms, at, depth) + constant
    :growing_factor(first) => last * (first + at - 1)
    :multiply_add(factor, offset) => last * factor + offset
    :sum_of_two(offset) => terms[at - 2] + last + offset
    :sum_of_three => terms[at - 3] + terms[at - 2] + last
    :weighted_sum(older, newer) => older * terms[at - 2] + newer * last
  }
}

// Returns the term at `at` that would make the difference at this depth zero.
pub fn extrapolate(terms: [Term], at: Size, depth: Depth) -> Int {
  require depth <= at <= terms.size

  match depth {
    2 => 2 * terms[at - 1] - terms[at - 2]
    3 => 3 * terms[at - 1] - 3 * terms[at - 2] + terms[at - 3]
    else => 4 * terms[at - 1] - 6 * terms[at - 2] + 4 * terms[at - 3] - terms[at - 4]
  }
}

// Continues `start` by the rule to `size` terms. It stops early at a number that isn't a Term.
pub fn Rule.continued(self, start: [Term], size: Size) -> List<Term> {
  require start.size >= @starting_terms()
  claim start.size <= result.size <= max(start.size, size) and result[..start.size] == start
  claim every at in start.size..result.size { result[at] == expected(self, result, at) }
  claim result.size >= size or not (1 <= expected(self, result, result.size) <= 9_999)

  var terms = copy start
  while terms.size < size {
    invariant every at in start.size..terms.size { terms[at] == expected(self, terms, at) }

    term = Term.of(@predict(terms, terms.size)) else break
    terms.push(term)
  }

  terms
}

// What the rules mean, for claims. This is kept apart from `predict`, and in exact arithmetic.

// Whether the rule accounts for the first `size` terms.
pub spec fn fits(rule: Rule, terms: [Int], size: Int) -> Bool {
  size <= terms.size
    and every at in rule.starting_terms()..size { terms[at] == expected(rule, terms, at) }
}

pub spec fn expected(rule: Rule, terms: [Int], at: Int) -> Int {
  previous = term_at(terms, at - 1)
  two_back = term_at(terms, at - 2)
  match rule {
    :repeat(move) => moved(previous, move)
    :alternate(first, second) => moved(previous, if (at - 1) % 2 == 0 { first } else { second })
    :strands(first, second) => moved(two_back, if at % 2 == 0 { first } else { second })
    :differences(depth, constant) => previous
      + gap(terms, at - 1)
      + constant
      + (if depth >= 3 { second_gap(terms, at - 1) } else { 0 })
      + (if depth >= 4 { third_gap(terms, at - 1) } else { 0 })
    :growing_factor(first) => previous * (first + (at - 1))
    :multiply_add(factor, offset) => factor * previous + offset
    :sum_of_two(offset) => previous + two_back + offset
    :sum_of_three => previous + two_back + term_at(terms, at - 3)
    :weighted_sum(older, newer) => newer * previous + older * two_back
  }
}

// What a rule puts at a position depends only on the terms before it.
pub proof fn same_expected(rule: Rule, a: [Int], b: [Int], at: Int) {
  require 0 <= at <= a.size and at <= b.size and every i in 0..at { a[i] == b[i] }
  claim expected(rule, a, at) == expected(rule, b, at)
}

// A rule continues the same start in only one way.
pub proof fn one_continuation(rule: Rule, a: [Int], b: [Int], start: Int, size: Int) {
  require rule.starting_terms() <= start <= size and every i in 0..start { a.get(i) == b.get(i) }
  require fits(rule, a, size) and fits(rule, b, size)
  claim every i in 0..size { a[i] == b[i] }
  decreases size

  if size > start { one_continuation(rule, a, b, start, size - 1) }
}

pub spec fn moved(term: Int, move: Move) -> Int {
  match move {
    :plus(step) => term + step
    :times(factor) => term * factor
  }
}

spec fn term_at(terms: [Int], at: Int) -> Int {
  if 0 <= at < terms.size { terms[at] } else { 0 }
}

spec fn gap(terms: [Int], at: Int) -> Int { term_at(terms, at) - term_at(terms, at - 1) }
spec fn second_gap(terms: [Int], at: Int) -> Int { gap(terms, at) - gap(terms, at - 1) }

spec fn third_gap(terms: [Int], at: Int) -> Int {
  second_gap(terms, at) - second_gap(terms, at - 1)
}
