// The tutor's own puzzles, ready for a booklet.
import ./catalog { Term }
import ./overlap { runs_in }
import ./puzzle { Puzzle }
import ./questions { Question }
import ./verdict { verdict_on }

pub data Entry { line: Int, puzzle: Puzzle, is_repaired: Bool }

// The entries are in the file's order, and no two share a run of terms.
pub type Own { pub readonly file_name: Text, pub readonly entries: List<Entry> }

pub type Problem = no_repair(line: Int) | clash(earlier: Int, later: Int, run: List<Term>)
pub data Unusable { problems: List<Problem> }

// Fails with every line's problem, so that the tutor can mend them all at once.
pub fn Own.new(file_name: Str, questions: [Question]) -> Own {
  // No question is dropped or moved.
  claim if succeeds {
    result.entries.size == questions.size
      and every at in 0..questions.size { stands_for(result.entries[at], questions[at]) }
  }

  var entries = List<Entry>(), problems = List<Problem>(), first_lines = Map<List<Term>, Int>()
  for question in questions {
    entry = entry_for(question) else {
      problems.push(:no_repair(question.line))
      continue
    }

    runs = runs_in(entry.puzzle.terms())
    if runs.first_where(run => first_lines.has(run)) is some(run) {
      problems.push(:clash(first_lines[run], question.line, run))
    }

    for run in runs { _ = first_lines.get_or_insert(run, question.line) }
    entries.push(entry)
  }

  if not problems.is_empty() { fail Unusable { problems } }
  Own { file_name, entries }
}

fn entry_for(question: Question) -> Entry? {
  claim if result is some(entry) { stands_for(entry, question) }

  match verdict_on(question) {
    :fair(puzzle) => Entry { line: question.line, puzzle, is_repaired: false }
    :repaired(puzzle) => Entry { line: question.line, puzzle, is_repaired: true }
    :no_rule | :beyond_repair => none
  }
}

// Whether the entry begins with the tutor's terms and answer, and owns up to any that it adds.
spec fn stands_for(entry: Entry, question: Question) -> Bool {
  shown = entry.puzzle.shown
  size = question.terms.size
  entry.line == question.line
    and size <= shown.size
    and shown[..size] == question.terms
    and entry.is_repaired == (shown.size > size)
    and question.answer == if entry.is_repaired { shown[size] } else { entry.puzzle.answer }
}
