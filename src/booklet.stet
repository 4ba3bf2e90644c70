// Chooses a varied set of puzzles, and the patterns for the bonus page.
import random { Rng }
import ./catalog { Rule, Term }
import ./drafting
import ./grading { Family, Grade }
import ./overlap { runs_in }
import ./own { Own }
import ./puzzle { Puzzle }
import ./surprise { Surprise }

// A family is taken to be used up after this many drafts in a row give nothing new.
const attempts_per_puzzle = 500

// For this many drafts, a rule that's been used is passed over. Some families have few rules.
const choosy_attempts = 10

const surprises_per_page = 4
const bonus_drafts_per_family = 60

// A pattern is more of a surprise if its terms are no larger than this, and so easy to follow.
const small_term = 200

pub type Count = Int where it >= 0

// The count and grade are those of the puzzles to make, besides the tutor's own. With no grade,
// they're shared evenly among the grades. Wanting two numbers changes only how puzzles are asked.
pub data Request {
  seed: Int,
  count: Count,
  grade: Grade? = none,
  own: Own? = none,
  wants_two: Bool = false,
}

pub data Booklet { request: Request, puzzles: List<Puzzle>, surprises: List<Surprise> }

pub data RanOut { grade: Grade, found: Int, wanted: Int }

// The puzzles run from easy to hard. The same request always gives the same booklet.
pub fn Booklet.new(request: Request) -> Booklet {
  claim if succeeds { result.request == request and is_varied(result.surprises) }
  claim if succeeds {
    result.puzzles.size == request.count + request.own_puzzles().size
      and has_grades_asked_for(result.puzzles, request)
      and is_easiest_first(result.puzzles)
      and every puzzle in result.puzzles { 5 <= puzzle.shown.size <= 9 }
  }

  // Each grade begins with all of the tutor's puzzles of that grade, in their order.
  claim if succeeds {
    every grade: Grade {
      of_grade(grade, result.puzzles).starts_with(of_grade(grade, request.own_puzzles()))
    }
  }

  var rng = random.new(request.seed), used = Used {}, puzzles = List<Puzzle>()
  own = request.own_puzzles()
  for puzzle in own { used.runs.extend(runs_in(puzzle.terms())) }

  // These go first, since a long list of puzzles could use up every opening that they need.
  surprises = choose_surprises(edit used, edit rng)
  for done, grade in Grade.all {
    invariant every puzzle in puzzles { Int(puzzle.grade()) < done }
    invariant is_easiest_first(puzzles)
    invariant every other: Grade {
      count_of(other, puzzles)
        == if Int(other) < done { count_of(other, own) + request.share(other) } else { 0 }
    }

    invariant puzzles.size
      == count_of(:easy, puzzles) + count_of(:medium, puzzles) + count_of(:hard, puzzles)

    invariant every other: Grade {
      if Int(other) < done { of_grade(other, puzzles).starts_with(of_grade(other, own)) }
    }

    section = section_for(grade, own, request.share(grade), edit used, edit rng)
    proof adding_a_section(puzzles, section, grade)
    puzzles.append(section)
  }

  Booklet { request, puzzles, surprises }
}

// The next grade's puzzles go at the end, and change nothing about the other grades.
proof fn adding_a_section(puzzles: [Puzzle], section: [Puzzle], grade: Grade) {
  require every puzzle in puzzles { Int(puzzle.grade()) < Int(grade) }
  require every puzzle in section { puzzle.grade() == grade }
  claim every other: Grade {
    count_of(other, puzzles + section)
      == if other == grade { section.size } else { count_of(other, puzzles) }
  }

  claim every other: Grade {
    identical(
      of_grade(other, puzzles + section),
      if other == grade { section } else { of_grade(other, puzzles) },
    )
  }
}

spec fn has_grades_asked_for(puzzles: [Puzzle], request: Request) -> Bool {
  if request.grade is some(only) {
    return every grade: Grade { grade == only or count_made(grade, puzzles, request) == 0 }
  }

  hard = count_made(:hard, puzzles, request)
  hard <= count_made(:medium, puzzles, request) <= count_made(:easy, puzzles, request) <= hard + 1
}

spec fn count_made(grade: Grade, puzzles: [Puzzle], request: Request) -> Int {
  count_of(grade, puzzles) - count_of(grade, request.own_puzzles())
}

spec fn of_grade(grade: Grade, puzzles: [Puzzle]) -> [Puzzle] {
  puzzles.filter(puzzle => puzzle.grade() == grade)
}

spec fn count_of(grade: Grade, puzzles: [Puzzle]) -> Int {
  puzzles.count(puzzle => puzzle.grade() == grade)
}

spec fn is_easiest_first(puzzles: [Puzzle]) -> Bool {
  every at in 1..puzzles.size { Int(puzzles[at - 1].grade()) <= Int(puzzles[at].grade()) }
}

// Whether there are at most four patterns, each of a different kind.
spec fn is_varied(surprises: [Surprise]) -> Bool {
  surprises.size <= 4 and every at in 0..surprises.size, earlier in 0..at {
    grading.family(surprises[earlier].pattern.rule) != grading.family(surprises[at].pattern.rule)
  }
}

fn Request.own_puzzles(self) -> List<Puzzle> {
  claim if @own is some(own) {
    result.size == own.entries.size
      and every at, entry in own.entries { result[at] == entry.puzzle }
  } else {
    result.is_empty()
  }

  if @own is some(own) { own.entries.map(entry => entry.puzzle) } else { [] }
}

fn Request.share(self, grade: Grade) -> Int {
  if @grade is some(only) {
    return if only == grade { @count } else { 0 }
  }

  @count / 3 + if Int(grade) < @count % 3 { 1 } else { 0 }
}

// Returns the tutor's puzzles of this grade, and then as many new ones as are wanted.
fn section_for(
  grade: Grade,
  own: [Puzzle],
  wanted: Count,
  edit used: Used,
  edit rng: Rng,
) -> List<Puzzle> {
  claim if succeeds { result.size == count_of(grade, own) + wanted }
  claim if succeeds {
    all_suit(result, grade) and result.starts_with(of_grade(grade, own))
  }

  proof filter_is(own, puzzle => puzzle.grade() == grade)
  own.filter(puzzle => puzzle.grade() == grade) + choose_puzzles(grade, wanted, edit used, edit rng)
}

// The grade's families take turns, so none comes twice before all have come once.
fn choose_puzzles(grade: Grade, wanted: Int, edit used: Used, edit rng: Rng) -> List<Puzzle> {
  claim if succeeds { result.size == max(wanted, 0) }
  claim if succeeds { all_suit(result, grade) }

  var families = Family.all.filter(family => family.grade == grade), puzzles = List<Puzzle>()
  while puzzles.size < wanted {
    invariant all_suit(puzzles, grade)
    invariant every family in families { family.grade == grade }

    if families.is_empty() { fail RanOut { grade, found: puzzles.size, wanted } }
    rng.shuffle(edit families)
    for family in copy families {
      if puzzles.size == wanted { break }
      if new_puzzle(family, edit used, edit rng) is some(found) {
        puzzles.push(found)
      } else {
        families.retain(other => other != family)
      }
    }
  }

  puzzles
}

spec fn all_suit(puzzles: [Puzzle], grade: Grade) -> Bool {
  every puzzle in puzzles { puzzle.grade() == grade }
}

fn new_puzzle(family: Family, edit used: Used, edit rng: Rng) -> Puzzle? {
  claim if result is some(puzzle) { puzzle.grade() == family.grade }

  for attempt in 0..attempts_per_puzzle {
    found = Puzzle.of(drafting.draft(family, edit rng)) else continue
    if grading.family(found.rule) != family { continue }
    if attempt < choosy_attempts and used.rules.has(found.rule) { continue }
    if used.add_if_new(found.terms()) {
      used.rules.add(found.rule)
      return found
    }
  }

  none
}

// Saves the long agreements from a batch of drafts, and picks the most convincing.
fn choose_surprises(edit used: Used, edit rng: Rng) -> List<Surprise> {
  claim is_varied(result)

  var saved = List<Surprise>()
  for family in Family.all {
    for _ in 0..bonus_drafts_per_family {
      saved.append(surprise.surprises_near(drafting.draft(family, edit rng)))
    }
  }

  rng.shuffle(edit saved)
  saved.sort_by(
    found => (found.puzzle.shown.any(term => term > small_term), -found.confirmations())
  )

  // `usual` is the page that this seed has when the tutor has no puzzles. Those of its patterns
  // that don't clash with theirs go on first, so that a replacement for another can't push one out.
  var usual = List<Surprise>(), nothing_used = Used {}, page = List<Surprise>()
  fill_page(edit usual, saved, edit nothing_used)
  add_patterns(edit page, usual, most_alike: surprises_per_page, edit used)
  fill_page(edit page, saved, edit used)
  page
}

// At most two patterns have the same kind of real rule, unless that leaves the page short.
fn fill_page(edit page: List<Surprise>, offered: [Surprise], edit used: Used) {
  proved require is_varied(page)
  claim is_varied(page)

  add_patterns(edit page, offered, most_alike: 2, edit used)
  add_patterns(edit page, offered, most_alike: surprises_per_page, edit used)
}

// Adds those that suit, in order, until the page is full. Each has to be a new kind of pattern, and
// no more than `most_alike` may have the same kind of real rule.
fn add_patterns(edit page: List<Surprise>, offered: [Surprise], most_alike: Size, edit used: Used) {
  proved require is_varied(page)
  claim is_varied(page)

  for found in offered {
    if page.size == surprises_per_page { return }
    same_pattern = page.count(other => is_same_family(other.pattern.rule, found.pattern.rule))
    same_rule = page.count(other => is_same_family(other.puzzle.rule, found.puzzle.rule))
    if same_pattern == 0 and same_rule < most_alike and used.add_if_new(found.puzzle.shown) {
      page.push(found)
    }
  }
}

fn is_same_family(a: Rule, b: Rule) -> Bool { grading.family(a) == grading.family(b) }

type Used { runs: Set<List<Term>> = Set(), rules: Set<Rule> = Set() }

// Returns false, and changes nothing, if the terms share a run with any that were added before.
fn Used.add_if_new(edit self, terms: [Term]) -> Bool {
  runs = runs_in(terms)
  if runs.any(run => @runs.has(run)) { return false }
  @runs.extend(runs)
  true
}
