// Works out the labeled arcs that show how a rule makes each term.
import ./catalog { Depth, Move, Rule, expected, fits, moved }
import ./wording { number }

pub type Side = above | below

// A move, or a multiply-then-add, is done to the number where its arc starts. A share quotes that
// number, as its part of a sum.
pub type Label = move(Move) | multiply_add(factor: Int, offset: Int) | share(Share)

// This adds `weight × term + offset`. The first share of a sum is written with no plus sign.
pub data Share { term: Int, weight: Int = 1, offset: Int = 0, is_first: Bool = false }

// An arc in row 0 joins two terms. One in a later row joins two labels of the row before, which is
// how differences of differences are shown. `from` and `to` are positions among those.
//
// The three shares of one sum would tangle with the next sum's. So they're written in a `band` of
// their own, each under its term, and drawn as one arc from there to the sum.
pub data Arc {
  from: Size,
  to: Size,
  label: Label,
  side: Side = :above,
  row: Size = 0,
  band: Size? = none,
}

pub fn arcs(rule: Rule, terms: [Int]) -> List<Arc> {
  proved require terms.size > rule.starting_terms() and fits(rule, terms, terms.size)
  claim every arc in result { is_right(arc, result, terms) and illustrates(arc, rule) }

  // No term that the rule makes is left unexplained.
  claim every to in rule.starting_terms()..terms.size { has_arc_into(result, 0, to) }

  // The rows of differences go all the way down to the one that's constant.
  claim if rule is :differences(depth, _) { has_full_rows(result, depth, terms) }

  if rule is :differences(depth, constant) {
    prove every at in 0..terms.size - depth { number_at(terms, depth, at) == constant } by {
      prove terms[at + depth] == expected(rule, terms, at + depth)
      prove number_at(terms, depth, at) == constant by { unfold number_at(terms, depth, at) 5 }
    }

    return difference_arcs(depth, terms)
  }

  var all = List<Arc>()
  for to in rule.starting_terms()..terms.size {
    invariant every arc in all { arc.to < to and is_right(arc, all, terms) }

    all.append(arcs_into(to, rule, terms))
  }

  all
}

// Whether a pupil who works the arc out, along with any other shares of its sum, gets the number
// that it points to.
pub spec fn is_right(arc: Arc, all: [Arc], terms: [Int]) -> Bool {
  start = number_at(terms, arc.row, arc.from)
  end = number_at(terms, arc.row, arc.to)
  arc.from < arc.to < terms.size - arc.row and match arc.label {
    :move(move) => moved(start, move) == end
    :multiply_add(factor, offset) => start * factor + offset == end
    :share(share) => arc.row == 0 and share.term == start and sum_into(arc.to, all) == end
  }
}

// Right arithmetic isn't enough, since plain differences would join any terms at all. An arc has to
// start from a term that the rule uses, and do to it just what the rule does.
pub spec fn illustrates(arc: Arc, rule: Rule) -> Bool {
  back = arc.to - arc.from
  is_first_turn = arc.from % 2 == 0
  arc.row < rows_for(rule) and match (rule, arc.label) {
    (:repeat(only), :move(move)) => back == 1 and move == only
    (:alternate(first, second), :move(move)) => back == 1
      and move == if is_first_turn { first } else { second }
    (:strands(first, second), :move(move)) => back == 2
      and move == if is_first_turn { first } else { second }
    (:differences(depth, constant), :move(:plus(gap))) =>
      back == 1 and (arc.row < depth - 1 or gap == constant)
    (:growing_factor(first), :move(:times(factor))) => back == 1 and factor == first + arc.from
    (:multiply_add(p, q), :multiply_add(factor, offset)) =>
      back == 1 and factor == p and offset == q
    (:sum_of_two(offset), :share(share)) => back <= 2
      and share.weight == 1
      and share.offset == if back == 1 { offset } else { 0 }
    (:sum_of_three, :share(share)) => back <= 3 and share.weight == 1 and share.offset == 0
    (:weighted_sum(older, newer), :share(share)) => back <= 2
      and share.offset == 0
      and share.weight == if back == 1 { newer } else { older }
    else => false
  }
}

spec fn rows_for(rule: Rule) -> Int {
  if rule is :differences(depth, _) { depth } else { 1 }
}

// Whether each of these rows of differences runs the whole way across.
spec fn has_full_rows(all: [Arc], rows: Int, terms: [Int]) -> Bool {
  every row in 0..rows, to in 1..terms.size - row { has_arc_into(all, row, to) }
}

pub spec fn has_arc_into(all: [Arc], row: Int, to: Int) -> Bool {
  any arc in all { arc.row == row and arc.to == to }
}

spec fn sum_into(to: Int, all: [Arc]) -> Int {
  all.sum(arc => if arc.to == to and arc.label is :share(share) { worth(share) } else { 0 })
}

spec fn worth(share: Share) -> Int { share.weight * share.term + share.offset }

// Row 0 has the terms, and each later row has the differences of the one before.
spec fn number_at(terms: [Int], row: Int, at: Int) -> Int {
  if row > 0 {
    return number_at(terms, row - 1, at + 1) - number_at(terms, row - 1, at)
  }

  if 0 <= at < terms.size { terms[at] } else { 0 }
}

fn arcs_into(to: Size, rule: Rule, terms: [Int]) -> List<Arc> {
  proved require rule.starting_terms() <= to < terms.size and terms[to] == expected(rule, terms, to)
  claim result.size > 0
  claim every arc in result { illustrates(arc, rule) }
  claim every arc in result {
    arc.row == 0 and arc.to == to and is_right(arc, result, terms)
  }

  match rule {
    :repeat(move) => [Arc { from: to - 1, to, label: :move(move) }]
    :alternate(first, second) => if to % 2 == 1 {
      [Arc { from: to - 1, to, label: :move(first) }]
    } else {
      [Arc { from: to - 1, to, label: :move(second), side: :below }]
    }
    :strands(first, second) => if to % 2 == 0 {
      [Arc { from: to - 2, to, label: :move(first) }]
    } else {
      [Arc { from: to - 2, to, label: :move(second), side: :below }]
    }
    :growing_factor(first) => [Arc { from: to - 1, to, label: :move(:times(first + to - 1)) }]
    :multiply_add(factor, offset) => [
      Arc { from: to - 1, to, label: :multiply_add(factor, offset) },
    ]
    :sum_of_two(offset) => [
      share_arc(to, 2, Share { term: terms[to - 2], is_first: true }),
      share_arc(to, 1, Share { term: terms[to - 1], offset }),
    ]
    :sum_of_three => [
      banded_share(to, 3, Share { term: terms[to - 3], is_first: true }),
      banded_share(to, 2, Share { term: terms[to - 2] }),
      banded_share(to, 1, Share { term: terms[to - 1] }),
    ]
    :weighted_sum(older, newer) => [
      share_arc(to, 2, Share { term: terms[to - 2], weight: older, is_first: true }),
      share_arc(to, 1, Share { term: terms[to - 1], weight: newer }),
    ]
    :differences(_, _) => panic("differences are worked out a row at a time")
  }
}

// Each earlier term sends its share along an arc. Sums take turns above and below, to keep apart.
fn share_arc(to: Size, back: Size, share: Share) -> Arc {
  side: Side = if to % 2 == 0 { :above } else { :below }
  Arc { from: to - back, to, label: :share(share), side }
}

// Each band lies below the one before, so its arc has nothing to cross on the way up to its sum.
fn banded_share(to: Size, back: Size, share: Share) -> Arc {
  Arc { from: to - back, to, label: :share(share), side: :below, band: to - 3 }
}

fn difference_arcs(depth: Depth, terms: [Int]) -> List<Arc> {
  claim every arc in result { arc.row < depth and is_rung(arc, terms) }
  claim has_full_rows(result, depth, terms)

  var all = List<Arc>(), values = copy terms
  for row in 0..depth {
    invariant values.size == terms.size - row
    invariant every at, value in values { value == number_at(terms, row, at) }

    values = List.filled_by(values.size - 1, at => values[at + 1] - values[at])
    for from, gap in values {
      all.push(Arc { from, to: from + 1, label: :move(:plus(gap)), side: :below, row })
    }
  }

  all
}

// Whether the arc joins two neighbors, and is labeled with their difference.
spec fn is_rung(arc: Arc, terms: [Int]) -> Bool {
  arc.to == arc.from + 1
    and arc.to < terms.size - arc.row
    and arc.label is :move(:plus(gap))
    and gap == number_at(terms, arc.row + 1, arc.from)
}

pub fn Label.text(self) -> Text {
  match self {
    :move(:plus(step)) => signed(step)
    :move(:times(factor)) => "×{number(factor)}"
    :multiply_add(factor, offset) => "×{number(factor)}{extra(offset)}"
    :share(Share { term, weight, offset, is_first }) =>
      "{if is_first { "" } else { "+" }}{weighted(weight, term)}{extra(offset)}"
  }
}

fn signed(n: Int) -> Text {
  if n < 0 { number(n) } else { "+{n}" }
}

fn extra(offset: Int) -> Text {
  if offset == 0 { "" } else { " {signed(offset)}" }
}

fn weighted(weight: Int, term: Int) -> Text {
  if weight == 1 { "{term}" } else { "{weight}×{term}" }
}
