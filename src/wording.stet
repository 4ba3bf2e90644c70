// The words that the printed booklet and its pictures share.
import ./catalog { Move, Rule, Term }
import ./primes
import ./puzzle { Puzzle }
import ./rivals
import ./surprise { Surprise }

pub const title = "What Comes Next"

pub const key_introduction =
  "Every rule in the catalog that fits the shown terms gives the same answer."

pub const bonus_title = "Patterns That Break"
pub const bonus_introduction = "Each of these keeps to a simple rule for long enough to fool you."

pub table instructions(wants_two: Bool) -> Str {
  false => "Write the next number, and the rule that you used."
  true  => "Fill in the blanks, and write the rule that you used."
}

pub fn describe(rule: Rule) -> Text {
  match rule {
    :repeat(move) => "Each time, {describe_move(move)}."
    :alternate(first, second) => "Take turns: {describe_move(first)}, then {describe_move(second)}."
    :strands(first, second) => "Two strands take turns. In the first, {describe_move(first)}. In the second, {describe_move(second)}."
    :differences(depth, constant) => "The {["differences", "second differences", "third differences"][depth - 2]} {describe_change(constant)}."
    :growing_factor(first) => "Multiply by {number(first)}, then by {number(first + 1)}, then by {number(first + 2)}, and so on."
    :multiply_add(factor, offset) => "Each time, multiply by {number(factor)}{and_then(offset)}."
    :sum_of_two(offset) => "Add up the last two terms{and_then(offset)}."
    :sum_of_three => "Add up the last three terms."
    :weighted_sum(older, newer) =>
      "Add {multiple(newer)}the last term to {multiple(older)}the one before it."
  }
}

// Says what to accept from a pupil who sees the primes, if that isn't in the key already.
pub fn describe_primes(shown: [Term], answers: [Term]) -> Text? {
  accepted = try primes.also_accepted(shown, answers)
  "Also accept {list_terms(accepted)}: These are the primes, in order."
}

// Says which tempting rival the puzzle's terms ruled out last, if there was one.
pub fn describe_rival(puzzle: Puzzle) -> Text? {
  rival = try rivals.tempting_rival(puzzle.shown)
  "Ruled out: “{describe(rival.rule)}” Term {rival.agreed + 1} would be {number(rival.predicted)}."
}

// Returns three lines: the pattern, where it breaks, and the real rule.
pub fn describe_surprise(surprise: Surprise) -> [Text; 3] {
  agreed = surprise.pattern.agreed
  predicted = number(surprise.pattern.predicted)
  [
    "It looks like this: {describe(surprise.pattern.rule)}",
    "That works for {agreed} terms. But the next is {surprise.puzzle.shown[agreed]}, not {predicted}!",
    "The real rule: {describe(surprise.puzzle.rule)}",
  ]
}

// Writes a number with a real minus sign.
pub fn number(n: Int) -> Text {
  if n < 0 { "−{-n}" } else { "{n}" }
}

pub fn list_terms(terms: [Int]) -> Text { terms.map(term => "{term}").join(", ") }

// Writes a question as the tutor's file does.
pub fn equation(terms: [Term], answer: Term) -> Text { "{list_terms(terms)} = {answer}" }

fn describe_move(move: Move) -> Text {
  match move {
    :plus(step) if step < 0 => "subtract {-step}"
    :plus(step) => "add {step}"
    :times(factor) => "multiply by {number(factor)}"
  }
}

fn describe_change(change: Int) -> Text {
  if change > 0 {
    "go up by {change} each time"
  } else if change < 0 {
    "go down by {-change} each time"
  } else {
    "stay the same"
  }
}

fn and_then(offset: Int) -> Text {
  if offset == 0 { "" } else { ", then {describe_move(:plus(offset))}" }
}

fn multiple(weight: Int) -> Text {
  match weight {
    1 => ""
    2 => "twice "
    else => "{weight} times "
  }
}
