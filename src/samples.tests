// Inputs and small helpers that several modules' tests share.
import codec
import sha256
import ./defensible { defensible_answers }
import ./catalog { Term }
import ./own { Own }
import ./puzzle { Puzzle }
import ./questions { Question }
import ./reader
import ./verdict { verdict_on }

// How many puzzles a generated booklet has.
pub type SmallCount = Int where 1 <= it <= 40

pub fn own_in(file: Str) -> Own { Own("mine.txt", questions.parse(file)) }

// Stands for a text that's too long to write out in a test.
pub fn fingerprint(contents: Str) -> Text { codec.hex(sha256.sha256(contents)[..8]) }

// Returns every run of three to nine primes, with every answer that the catalog gives to it.
pub fn prime_questions() -> List<Question> {
  primes = reader.primes.filter_map(prime => Term.of(prime))
  var found = List<Question>()
  for size in 3..=9 {
    for start in 0..=primes.size - size {
      terms = primes[start..start + size]
      for answer in defensible_answers(terms).filter_map(listed => Term.of(listed.number)) {
        found.push(Question { line: found.size + 1, terms, answer })
      }
    }
  }

  found
}

// Returns the puzzle that a question is asked as, if there's one.
pub fn puzzle_for(question: Question) -> Puzzle? {
  match verdict_on(question) {
    :fair(puzzle) | :repaired(puzzle) => puzzle
    :no_rule | :beyond_repair => none
  }
}

// These show only primes. They include every puzzle that's a run of them, and some that skip one.
pub fn prime_puzzles() -> List<Puzzle> {
  prime_questions()
    .filter_map(question => puzzle_for(question))
    .filter(puzzle => puzzle.shown.all(term => reader.primes.has(term)))
}
