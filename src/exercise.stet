// The puzzles as a booklet asks them, and what its key says of each. The printed text and the saved
// pages only lay these out.
import ./booklet { Booklet }
import ./catalog { Term, fits }
import ./puzzle { Puzzle }
import ./wording

// `number` counts from 1, and there's an answer for each blank.
pub type Exercise {
  pub readonly number: Int,
  pub readonly puzzle: read Puzzle,
  pub readonly answers: List<Term>,
}
  claim @answers.size >= 1 and @answers[0] == @puzzle.answer
  claim fits(@puzzle.rule, @puzzle.shown + @answers, @puzzle.shown.size + @answers.size)

// The key's sentences for one exercise.
pub data Explanation { rule: Text, also_accept: Text?, ruled_out: Text? }

pub fn exercises_in(booklet: Booklet) -> List<Exercise> {
  claim result.size == booklet.puzzles.size
  claim every at, exercise in result {
    exercise.number == at + 1
      and exercise.puzzle == booklet.puzzles[at]
      and exercise.answers == booklet.puzzles[at].answers(booklet.request.wants_two)
  }

  var exercises = List<Exercise>()
  for at, puzzle in booklet.puzzles {
    answers = puzzle.answers(booklet.request.wants_two)
    exercises.push(Exercise { number: at + 1, puzzle, answers })
  }

  exercises
}

pub fn Exercise.explanation(self) -> Explanation {
  Explanation {
    rule: wording.describe(@puzzle.rule),
    also_accept: wording.describe_primes(@puzzle.shown, @answers),
    ruled_out: wording.describe_rival(@puzzle),
  }
}
