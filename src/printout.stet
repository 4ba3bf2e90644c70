// The booklet as plain text.
import ./booklet { Booklet }
import ./marks
import ./puzzle { Puzzle }
import ./surprise { Surprise }
import ./wording { describe, list_terms }

pub fn text(booklet: Booklet) -> Text {
  wants_two = booklet.request.wants_two
  sections = [
    "{wording.title.upper_ascii()}\n{wording.instructions(wants_two)}\n\n{questions(booklet.puzzles, wants_two)}",
    "KEY\n\n{key(booklet.puzzles, wants_two)}",
    "BONUS: {wording.bonus_title.upper_ascii()}\n{wording.bonus_introduction}\n\n{bonus(booklet.surprises)}",
    "{marks.footer(booklet.request)}\n",
  ]

  sections.join("\n")
}

fn questions(puzzles: [Puzzle], wants_two: Bool) -> Text {
  var out = ""
  for at, puzzle in puzzles {
    blanks = ", __".repeat(puzzle.answers(wants_two).size)
    out.add("{label(at)}{puzzle.grade().name.pad_end(8)}{list_terms(puzzle.shown)}{blanks}\n")
  }

  out
}

fn key(puzzles: [Puzzle], wants_two: Bool) -> Text {
  column = if wants_two { 12 } else { 6 }
  var out = ""
  for at, puzzle in puzzles {
    lead = "{label(at)}{list_terms(puzzle.answers(wants_two)).pad_end(column)}"
    out.add("{lead}{describe(puzzle.rule)}\n")
    if wording.describe_primes(puzzle, wants_two) is some(line) {
      out.add("{" ".repeat(lead.size)}{line}\n")
    }

    // Labels are wider from puzzle 1000 on, which this line allows for only with --two.
    indent = if wants_two { lead.size } else { 11 }
    if wording.describe_rival(puzzle) is some(line) { out.add("{" ".repeat(indent)}{line}\n") }
  }

  out
}

fn bonus(surprises: [Surprise]) -> Text {
  var out = ""
  for surprise in surprises {
    out.add("  {list_terms(surprise.puzzle.shown)}\n")
    for line in wording.describe_surprise(surprise) { out.add("     {line}\n") }
  }

  out
}

fn label(at: Size) -> Text { "{at + 1}. ".pad_start(5) }
