// Works out the labeled arcs that show how a rule makes each term.
import ./catalog { Depth, Move, Rule }
import ./wording { number }

pub type Side = above | below

// An arc in row 0 joins two terms. One in a later row joins two labels of the row before, which is
// how differences of differences are shown. `from` and `to` are positions among those.
pub data Arc { from: Size, to: Size, label: Text, side: Side = :above, row: Size = 0 }

// The rule has to fit the terms.
pub fn arcs(rule: Rule, terms: [Int]) -> List<Arc> {
  if rule is :differences(depth, _) { return difference_arcs(depth, terms) }

  var all = List<Arc>()
  for to in rule.starting_terms()..terms.size { all.append(arcs_into(to, rule, terms)) }
  all
}

fn arcs_into(to: Size, rule: Rule, terms: [Int]) -> List<Arc> {
  match rule {
    :repeat(move) => [Arc { from: to - 1, to, label: move_label(move) }]
    :alternate(first, second) => if to % 2 == 1 {
      [Arc { from: to - 1, to, label: move_label(first) }]
    } else {
      [Arc { from: to - 1, to, label: move_label(second), side: :below }]
    }
    :strands(first, second) => if to % 2 == 0 {
      [Arc { from: to - 2, to, label: move_label(first) }]
    } else {
      [Arc { from: to - 2, to, label: move_label(second), side: :below }]
    }
    :growing_factor(first) => [Arc { from: to - 1, to, label: move_label(:times(first + to - 1)) }]
    :multiply_add(factor, offset) => [
      Arc { from: to - 1, to, label: "×{number(factor)}{extra(offset)}" },
    ]
    :sum_of_two(offset) => sum_arcs(to, ["{terms[to - 2]}", "+{terms[to - 1]}{extra(offset)}"])
    :sum_of_three => sum_arcs(to, ["{terms[to - 3]}", "+{terms[to - 2]}", "+{terms[to - 1]}"])
    :weighted_sum(older, newer) =>
      sum_arcs(to, [weighted(older, terms[to - 2]), "+{weighted(newer, terms[to - 1])}"])
    :differences(_, _) => panic("differences are worked out a row at a time")
  }
}

// Each earlier term sends its share along an arc. Sums take turns above and below, to keep apart.
fn sum_arcs(to: Size, labels: [Text]) -> List<Arc> {
  side: Side = if to % 2 == labels.size % 2 { :above } else { :below }
  var all = List<Arc>()
  for at, label in labels {
    all.push(Arc { from: to - labels.size + at, to, label, side })
  }

  all
}

fn difference_arcs(depth: Depth, terms: [Int]) -> List<Arc> {
  var all = List<Arc>(), values = copy terms
  for row in 0..depth {
    values = List.filled_by(values.size - 1, at => values[at + 1] - values[at])
    for from, gap in values {
      all.push(Arc { from, to: from + 1, label: signed(gap), side: :below, row })
    }
  }

  all
}

fn move_label(move: Move) -> Text {
  match move {
    :plus(step) => signed(step)
    :times(factor) => "×{number(factor)}"
  }
}

fn signed(n: Int) -> Text {
  if n < 0 { number(n) } else { "+{n}" }
}

fn extra(offset: Int) -> Text {
  if offset == 0 { "" } else { " {signed(offset)}" }
}

fn weighted(weight: Int, term: Int) -> Text {
  if weight == 1 { "{term}" } else { "{weight}×{term}" }
}
