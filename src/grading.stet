// How simple each rule is, and how many terms it takes to trust it.
import ./catalog { Move, Rule, Term, Weight, fits }

pub type Grade = easy | medium | hard

// The catalog's kinds of rule, from the simplest to the least simple.
pub table Family        | grade: Grade {
  add                   | :easy
  multiply              | :easy
  alternate_adding      | :easy
  second_differences    | :medium
  sum_of_two            | :medium
  adding_strands        | :medium
  alternate_multiplying | :medium
  growing_factor        | :medium
  multiply_add          | :medium
  multiplying_strands   | :hard
  sum_of_three          | :hard
  sum_of_two_and_more   | :hard
  third_differences     | :hard
  weighted_sum          | :hard
  fourth_differences    | :hard
}

// A simpler family never has a harder grade.
claim every a: Family, b: Family {
  if Int(a) <= Int(b) { Int(a.grade) <= Int(b.grade) }
}

pub fn family(rule: Rule) -> Family {
  match rule {
    :repeat(:plus(_)) => :add
    :repeat(:times(_)) => :multiply
    :alternate(:plus(_), :plus(_)) => :alternate_adding
    :alternate(_, _) => :alternate_multiplying
    :strands(:plus(_), :plus(_)) => :adding_strands
    :strands(_, _) => :multiplying_strands
    :differences(2, _) => :second_differences
    :differences(3, _) => :third_differences
    :differences(_, _) => :fourth_differences
    :growing_factor(_) => :growing_factor
    :multiply_add(_, _) => :multiply_add
    :sum_of_two(0) => :sum_of_two
    :sum_of_two(_) => :sum_of_two_and_more
    :sum_of_three => :sum_of_three
    :weighted_sum(_, _) => :weighted_sum
  }
}

// Lower is simpler.
pub fn rank(rule: Rule) -> Int { Int(family(rule)) }

// Returns how many terms it takes to define the rule: those that it starts from, and one more for
// each number that can be chosen in it.
pub fn defining_terms(rule: Rule) -> Size {
  numbers = match rule {
    :sum_of_two(0) | :sum_of_three => 0
    :repeat(_) | :differences(_, _) | :growing_factor(_) | :sum_of_two(_) => 1
    :alternate(_, _) | :strands(_, _) | :multiply_add(_, _) | :weighted_sum(_, _) => 2
  }

  rule.starting_terms() + numbers
}

// Whether `size` terms confirm the rule. Where two moves take turns, each is confirmed twice.
pub fn is_confirmed(rule: Rule, size: Size) -> Bool {
  confirmations = if rule is :alternate(_, _) | :strands(_, _) { 4 } else { 2 }
  size >= defining_terms(rule) + confirmations
}

// `defining_terms` isn't too low: that many terms leave no choice of a rule's numbers.
pub proof fn defining_terms_are_enough(a: Rule, b: Rule, terms: [Term]) {
  require has_same_form(a, b)
  require fits(a, terms, defining_terms(a)) and fits(b, terms, defining_terms(a))

  // Terms that stand still, or that begin with a steady ratio, can't tell these rules' numbers
  // apart.
  require not (a is :multiply_add(_, _) and terms[0] == terms[1])
  require not (a is :weighted_sum(_, _) and terms[1] * terms[1] == terms[0] * terms[2])
  claim a == b

  if a is :multiply_add(p, q) and b is :multiply_add(r, s) {
    prove terms[1] == p * terms[0] + q and terms[2] == p * terms[1] + q
    prove terms[1] == r * terms[0] + s and terms[2] == r * terms[1] + s
    one_solution(p - r, q - s, terms[0], 1, terms[1], 1)
  }

  if a is :weighted_sum(p, q) and b is :weighted_sum(r, s) {
    prove terms[2] == p * terms[0] + q * terms[1] and terms[3] == p * terms[1] + q * terms[2]
    prove terms[2] == r * terms[0] + s * terms[1] and terms[3] == r * terms[1] + s * terms[2]
    one_solution(p - r, q - s, terms[0], terms[1], terms[1], terms[2])
  }
}

// Two independent linear equations have only one solution.
proof fn one_solution(x: Int, y: Int, a: Int, b: Int, c: Int, d: Int) {
  require x * a + y * b == 0 and x * c + y * d == 0 and a * d != b * c
  claim x == 0 and y == 0

  // Eliminating either unknown leaves the other times the determinant, which isn't zero.
  prove x * (a * d - b * c) == (x * a + y * b) * d - (x * c + y * d) * b

  // The same goes for y.
  prove y * (a * d - b * c) == (x * c + y * d) * a - (x * a + y * b) * c
}

// A weighted sum that begins with a steady ratio is really just multiplying, by a whole number.
pub proof fn steady_sum_multiplies(older: Weight, newer: Weight, terms: [Term]) {
  require terms.size >= 3 and fits(:weighted_sum(older, newer), terms, terms.size)
  require terms[1] * terms[1] == terms[0] * terms[2]
  claim fits(:repeat(:times(terms[1] / terms[0])), terms, terms.size)

  a = terms[0]
  b = terms[1]
  ratio = b / a
  left = b % a

  // The ratio solves x² = older + newer × x, so its fractional part solves an equation like that.
  prove b * b == a * (older * a + newer * b)
  no_fraction(left, a, older + newer * ratio - ratio * ratio, newer - 2 * ratio)
  keeps_ratio(older, newer, ratio, terms, terms.size)
}

// No fraction between 0 and 1 solves x² = p + qx, since it could be reduced forever.
proof fn no_fraction(top: Int, bottom: Int, p: Int, q: Int) {
  require 0 <= top < bottom and top * top == bottom * (p * bottom + q * top)
  claim top == 0
  decreases bottom

  if top > 0 {
    smaller = p * bottom + q * top

    // This is the same fraction, in lower terms.
    prove smaller * bottom == top * top and 0 < smaller < top
    no_fraction(smaller, top, p, q)
  }
}

proof fn keeps_ratio(older: Weight, newer: Weight, ratio: Int, terms: [Term], size: Int) {
  require 2 <= size <= terms.size and fits(:weighted_sum(older, newer), terms, terms.size)
  require terms[1] == terms[0] * ratio and ratio * ratio == older + newer * ratio
  claim every at in 1..size { terms[at] == terms[at - 1] * ratio }
  decreases size

  if size > 2 { keeps_ratio(older, newer, ratio, terms, size - 1) }
}

pub spec fn has_same_form(a: Rule, b: Rule) -> Bool {
  match (a, b) {
    (:alternate(p, q), :alternate(r, s)) | (:strands(p, q), :strands(r, s)) =>
      is_same_operation(p, r) and is_same_operation(q, s)
    else => family(a) == family(b)
  }
}

spec fn is_same_operation(a: Move, b: Move) -> Bool { (a is :plus(_)) == (b is :plus(_)) }
