// Chooses a varied set of puzzles.
import random { Rng }
import ./catalog { Term }
import ./drafting
import ./grading { Family, Grade }
import ./puzzle { Puzzle }

// Two sequences that share this many terms in a row could give each other's answers away.
const telling_run = 4

// A family is taken to be used up after this many drafts in a row give nothing new.
const attempts_per_puzzle = 500

pub type Count = Int where it >= 1

// With no grade, the puzzles are shared evenly among the grades.
pub data Request { seed: Int, count: Count, grade: Grade? = none }

pub data Booklet { request: Request, puzzles: List<Puzzle> }

pub data RanOut { grade: Grade, found: Int, wanted: Int }

// The puzzles run from easy to hard. The same request always gives the same booklet.
pub fn Booklet.new(request: Request) -> Booklet {
  var rng = random.new(request.seed), used = UsedRuns {}, puzzles = List<Puzzle>()
  for grade in Grade.all {
    puzzles.append(choose_puzzles(grade, request.share(grade), edit used, edit rng))
  }

  Booklet { request, puzzles }
}

fn Request.share(self, grade: Grade) -> Int {
  if @grade is some(only) {
    return if only == grade { @count } else { 0 }
  }

  @count / 3 + if Int(grade) < @count % 3 { 1 } else { 0 }
}

// The grade's families take turns, so none comes twice before all have come once.
fn choose_puzzles(grade: Grade, wanted: Int, edit used: UsedRuns, edit rng: Rng) -> List<Puzzle> {
  var families = Family.all.filter(family => family.grade == grade), puzzles = List<Puzzle>()
  while puzzles.size < wanted {
    if families.is_empty() { fail RanOut { grade, found: puzzles.size, wanted } }
    rng.shuffle(edit families)
    for family in copy families {
      if puzzles.size == wanted { break }
      if new_puzzle(family, edit used, edit rng) is some(found) {
        puzzles.push(found)
      } else {
        families.retain(other => other != family)
      }
    }
  }

  puzzles
}

fn new_puzzle(family: Family, edit used: UsedRuns, edit rng: Rng) -> Puzzle? {
  for _ in 0..attempts_per_puzzle {
    found = Puzzle.of(drafting.draft(family, edit rng)) else continue
    if grading.family(found.rule) == family and used.add_if_new(found.terms()) { return found }
  }

  none
}

type UsedRuns { runs: Set<List<Term>> = Set() }

// Returns false, and changes nothing, if the terms share a run with any that were added before.
fn UsedRuns.add_if_new(edit self, terms: [Term]) -> Bool {
  var runs = List<List<Term>>()
  for end in telling_run..=terms.size { runs.push(copy terms[end - telling_run..end]) }
  if runs.any(run => @runs.has(run)) { return false }
  @runs.extend(runs)
  true
}
