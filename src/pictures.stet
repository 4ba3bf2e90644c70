// The booklet as pages of SVG.
import markup
import ./arcs { arcs }
import ./booklet { Booklet }
import ./diagram { Cell, diagram }
import ./exercise { Exercise, Explanation, exercises_in }
import ./marks { Part }
import ./paper { Block, Heading, Scale }
import ./surprise { Surprise }
import ./wording

const sheet_pitch = 64

pub fn pages(booklet: Booklet, part: Part) -> List<Text> {
  match part {
    :puzzles => sheet_pages(booklet)
    :key => key_pages(booklet)
    :bonus => bonus_pages(booklet)
  }
}

fn sheet_pages(booklet: Booklet) -> List<Text> {
  heading = Heading {
    title: wording.title,
    subtitle: wording.instructions(booklet.request.wants_two),
    footer: marks.footer(booklet.request),
    write_in_labels: ["Name", "Date"],
  }

  paper.pages(heading, exercises_in(booklet).map(exercise => question(exercise)))
}

fn key_pages(booklet: Booklet) -> List<Text> {
  heading = Heading {
    title: "{wording.title}: Key",
    subtitle: wording.key_introduction,
    footer: marks.footer(booklet.request),
  }

  paper.pages(heading, exercises_in(booklet).map(exercise => solution(exercise)))
}

// A drawing's height depends on its rule, so only laying the patterns out shows whether they fit on
// one page. For about one seed in twelve they don't, and they're laid out again in smaller type.
fn bonus_pages(booklet: Booklet) -> List<Text> {
  heading = Heading {
    title: wording.bonus_title,
    subtitle: wording.bonus_introduction,
    footer: marks.footer(booklet.request),
  }

  sources = paper.pages(heading, booklet.surprises.map(found => broken_pattern(found, :compact)))
  if sources.size <= 1 { return sources }
  paper.pages(heading, booklet.surprises.map(found => broken_pattern(found, :tight)))
}

fn question(exercise: Exercise) -> Block {
  Exercise { number, puzzle, answers } = exercise
  first = paper.first_tile
  var tiles = List<Html>()
  for at, term in puzzle.shown {
    tiles.push(paper.tile(first + at * sheet_pitch, 6, "{term}", :given))
  }

  for blank in 0..answers.size {
    tiles.push(paper.tile(first + (puzzle.shown.size + blank) * sheet_pitch, 6, "", :blank))
  }

  Block {
    height: 78,
    drawing: """
      {paper.badge(number, puzzle.grade(), 10)}{tiles}<text x='{paper.indent}' y='66' font-size='11' fill='{paper.gray}'>Rule</text>
      <line x1='{paper.indent + 30}' y1='67' x2='{paper.body_width}' y2='67' stroke='{paper.rule_line}'/>

      """,
  }
}

fn solution(exercise: Exercise) -> Block {
  Exercise { number, puzzle, answers } = exercise
  Explanation { rule, also_accept, ruled_out } = exercise.explanation()
  var cells = puzzle.shown.map(term => Cell { number: term, style: :given })
  for answer in answers { cells.push(Cell { number: answer, style: :answer }) }
  var blocks: List<Block> = [
    Block { height: 0, drawing: paper.badge(number, puzzle.grade(), 0) },
    paper.sentence(rule),
  ]

  if also_accept is some(line) { blocks.push(paper.sentence(line)) }
  blocks.push(diagram(cells, arcs(puzzle.rule, puzzle.shown + answers)))
  if ruled_out is some(line) { blocks.push(paper.small_print(line)) }
  paper.stack(blocks)
}

// The pattern's arcs lead to the term that it predicts. That's struck out, and the real terms
// follow. Below that are the real terms alone, with the real rule's arcs.
fn broken_pattern(surprise: Surprise, scale: Scale) -> Block {
  pattern = surprise.pattern
  puzzle = surprise.puzzle
  var real = List<Cell>()
  for at, term in puzzle.shown {
    real.push(Cell { number: term, style: if at < pattern.agreed { :given } else { :answer } })
  }

  var guessed = copy real
  guessed.insert(pattern.agreed, Cell { number: pattern.predicted, style: :mistaken })
  lines = wording.describe_surprise(surprise)
  paper.stack([
    paper.sentence(lines[0], scale),
    diagram(guessed, arcs(pattern.rule, surprise.pattern_terms()), scale),
    paper.sentence(lines[1], scale),
    paper.sentence(lines[2], scale),
    diagram(real, arcs(puzzle.rule, puzzle.shown), scale, spare_columns: 1),
  ])
}
