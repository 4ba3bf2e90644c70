import ./fitting { can_define_every_rule, candidates }
import ./grading { Family }
import ./reader { Kind }

test "each kind of rule is put in words" {
  expect describe(:repeat(:plus(-3))) == "Each time, subtract 3."
  expect describe(:alternate(:plus(3), :times(2))) == "Take turns: add 3, then multiply by 2."
  expect describe(:strands(:times(2), :plus(-5)))
    == "Two strands take turns. In the first, multiply by 2. In the second, subtract 5."
  expect describe(:differences(2, 3)) == "The differences go up by 3 each time."
  expect describe(:differences(3, 0)) == "The second differences stay the same."
  expect describe(:differences(4, -7)) == "The third differences go down by 7 each time."
  expect describe(:growing_factor(2)) == "Multiply by 2, then by 3, then by 4, and so on."
  expect describe(:multiply_add(-2, 9)) == "Each time, multiply by −2, then add 9."
  expect describe(:sum_of_two(0)) == "Add up the last two terms."
  expect describe(:sum_of_two(-1)) == "Add up the last two terms, then subtract 1."
  expect describe(:sum_of_three) == "Add up the last three terms."
  expect describe(:weighted_sum(1, 2)) == "Add twice the last term to the one before it."
  expect describe(:weighted_sum(3, 1)) == "Add the last term to 3 times the one before it."
}

// Every rule that's ever described is a candidate for some opening.
fn check_sentences(terms: [Term]) {
  for rule in candidates(terms) {
    sentence = describe(rule)
    for at in 0..=terms.size {
      predicted: Int? = if at < rule.starting_terms() { none } else { rule.predict(terms, at) }
      expect reader.next_term(sentence, terms[..at]) == predicted
    }

    // Adding nothing goes unsaid, so that rule reads as plain multiplying.
    if rule is not :multiply_add(_, 0) { check_catalog_row(rule, reader.kind_of(sentence)) }
  }
}

// The proofs take these as definitions, so only a test can hold them to README.md.
fn check_catalog_row(rule: Rule, kind: Kind) {
  expect grading.rank(rule) == Int(kind)
  expect grading.family(rule).grade.name == kind.grade
  expect grading.defining_terms(rule) == kind.defining
  expect grading.is_confirmed(rule, kind.defining + kind.confirming)
  expect not grading.is_confirmed(rule, kind.defining + kind.confirming - 1)
}

test "a reader who follows any rule's sentence gets that rule's terms" (terms: [Term; 7]) {
  if can_define_every_rule(terms) { check_sentences(terms) }
}

test "sentences are right for small numbers, where 0, 1 and 2 have words of their own" {
  for a in 1..=4 {
    for b in 1..=4 {
      for c in 1..=9 {
        terms: [Term; 7] = [a, b, c, 4, 5, 6, 8]
        if can_define_every_rule(terms) { check_sentences(terms) }
      }
    }
  }
}

test "the catalog has README.md's kinds of rule, in its order" {
  expect Family.all.map(family => family.name) == Kind.all.map(kind => kind.name)
}
