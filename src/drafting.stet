// Builds rules at random, with numbers that suit a pupil. Nothing here has to be fair, since
// `Puzzle.of` decides that.
import random { Rng }
import ./catalog { Depth, Move, Rule, Term }
import ./grading { Family }
import ./puzzle { longest_sequence }

// Returns a sequence that follows a random rule of this family. It may be too short to use, or
// follow a simpler rule as well.
pub fn draft(family: Family, edit rng: Rng) -> List<Term> {
  claim result.size <= longest_sequence

  (rule, start) = draft_rule(family, edit rng)
  rule.continued(start, longest_sequence)
}

fn draft_rule(family: Family, edit rng: Rng) -> (Rule, List<Term>) {
  match family {
    :add => {
      step = step_up_or_down(edit rng, 2, 15)
      (:repeat(:plus(step)), [start_for(step, edit rng)])
    }
    :multiply => (:repeat(:times(rng.between(2, 4))), [term(edit rng, 15)])
    :alternate_adding => {
      rule = Rule.alternate(:plus(rng.between(2, 12)), :plus(step_up_or_down(edit rng, 1, 9)))
      (rule, [term(edit rng, 20)])
    }
    :second_differences => growing_differences(2, edit rng)
    :sum_of_two => (:sum_of_two(0), [term(edit rng, 12), term(edit rng, 15)])
    :adding_strands => {
      first = rng.between(1, 9)
      second = step_up_or_down(edit rng, 2, 12)
      (:strands(:plus(first), :plus(second)), [term(edit rng, 12), start_for(second, edit rng)])
    }
    :alternate_multiplying => {
      adding = Move.plus(step_up_or_down(edit rng, 1, 7))
      multiplying = Move.times(rng.between(2, 3))
      rule: Rule = if flip(edit rng) {
        :alternate(adding, multiplying)
      } else {
        :alternate(multiplying, adding)
      }

      (rule, [term(edit rng, 9)])
    }
    :growing_factor => (:growing_factor(rng.between(1, 2)), [term(edit rng, 9)])
    :multiply_add =>
      (:multiply_add(rng.between(2, 3), step_up_or_down(edit rng, 1, 7)), [term(edit rng, 9)])
    :multiplying_strands => multiplying_strands(edit rng)
    :sum_of_three => (:sum_of_three, [term(edit rng, 6), term(edit rng, 7), term(edit rng, 9)])
    :sum_of_two_and_more =>
      (:sum_of_two(step_up_or_down(edit rng, 1, 4)), [term(edit rng, 9), term(edit rng, 12)])
    :third_differences => growing_differences(3, edit rng)
    :weighted_sum =>
      (:weighted_sum(rng.between(1, 3), rng.between(1, 2)), [term(edit rng, 6), term(edit rng, 9)])
    :fourth_differences => growing_differences(4, edit rng)
  }
}

// Starts each row of the table of differences with a small number.
fn growing_differences(depth: Depth, edit rng: Rng) -> (Rule, List<Term>) {
  var rows = List.filled_by(depth, _ => 0), start = List<Term>()
  for edit row in rows { row = rng.between(1, 6) }
  for _ in 0..depth {
    start.push(rows[0])
    for at in 1..depth { rows[at - 1] += rows[at] }
  }

  (:differences(depth, rng.between(1, 7 - depth)), start)
}

fn multiplying_strands(edit rng: Rng) -> (Rule, List<Term>) {
  multiplying = Move.times(rng.between(2, 3))
  multiplied = term(edit rng, 7)
  step = step_up_or_down(edit rng, 2, 12)
  added = start_for(step, edit rng)
  if flip(edit rng) {
    (:strands(multiplying, :plus(step)), [multiplied, added])
  } else {
    (:strands(:plus(step), multiplying), [added, multiplied])
  }
}

fn flip(edit rng: Rng) -> Bool { rng.below(2) == 0 }

fn term(edit rng: Rng, largest: Term) -> Term { rng.between(1, largest) }

// One step in three goes down.
fn step_up_or_down(edit rng: Rng, smallest: Term, largest: Term) -> Int {
  size = rng.between(smallest, largest)
  if rng.below(3) == 0 { -size } else { size }
}

// A sequence that goes down starts high enough to last.
fn start_for(step: Int, edit rng: Rng) -> Term {
  term(edit rng, 30) + if step < 0 { -step * 6 } else { 0 }
}
