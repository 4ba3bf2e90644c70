// The booklet as plain text.
import ./booklet { Booklet }
import ./puzzle { Puzzle }
import ./surprise { Surprise }
import ./wording { describe, list_terms }

pub fn text(booklet: Booklet) -> Text {
  sections = [
    "{wording.title.upper_ascii()}\n{wording.instructions}\n\n{questions(booklet.puzzles)}",
    "KEY\n\n{key(booklet.puzzles)}",
    "BONUS: {wording.bonus_title.upper_ascii()}\n{wording.bonus_introduction}\n\n{bonus(booklet.surprises)}",
    "Made with {wording.options(booklet.request)}\n",
  ]

  sections.join("\n")
}

fn questions(puzzles: [Puzzle]) -> Text {
  var out = ""
  for at, puzzle in puzzles {
    out.add("{label(at)}{puzzle.grade().name.pad_end(8)}{list_terms(puzzle.shown)}, __\n")
  }

  out
}

fn key(puzzles: [Puzzle]) -> Text {
  var out = ""
  for at, puzzle in puzzles {
    out.add("{label(at)}{"{puzzle.answer}".pad_end(6)}{describe(puzzle.rule)}\n")
    if wording.describe_rival(puzzle) is some(line) { out.add("           {line}\n") }
  }

  out
}

fn bonus(surprises: [Surprise]) -> Text {
  var out = ""
  for surprise in surprises {
    out.add("  {list_terms(surprise.puzzle.shown)}\n")
    for line in wording.describe_surprise(surprise) { out.add("     {line}\n") }
  }

  out
}

fn label(at: Size) -> Text { "{at + 1}. ".pad_start(5) }
