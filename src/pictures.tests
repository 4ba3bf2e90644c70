import random
import ./arcs { as_traced }
import ./booklet { Request }
import ./catalog { Rule, Term }
import ./drafting
import ./grading { Family, Grade }
import ./own { Own }
import ./questions { Question }
import ./reader { split_numbers }
import ./samples { SmallCount, own_in }
import ./tracing
import ./svg { Element, Plate }
import ./fitting
import ./defensible
import ./verdict

test "twelve puzzles fit on a sheet" {
  wants_two = each(false, true)
  expect pages(Booklet(Request { seed: 5, count: 12, wants_two }), :puzzles).size == 1
  expect pages(Booklet(Request { seed: 5, count: 13, wants_two }), :puzzles).size == 2
}

test "each page of the sheet has a line to write on beside Name and Date" {
  source = pages(Booklet(Request { seed: 5, count: 13 }), :puzzles)[each(0, 1)]
  frame = svg.read_page(source).frame
  wanted = each("Name", "Date")
  label = frame.first_where(part => part.text == wanted) else panic("there's no label")
  expect frame.any(part => {
    part.tag == "line"
      and part.place().x > label.place().x + 100
      and (part.place().y - label.place().y).abs() <= 3
  })
}

test "the bonus page puts the wrong guess just before the real term" {
  page = svg.read_page(pages(Booklet(Request { seed: 1, count: 1 }), :bonus)[0])
  tiles = svg.plates(drawings(page.blocks[1])[0])
  expect numbers_on(tiles) == [1, 2, 4, 8, 16, 32, 31, 57]
  expect tiles.all(tile => tile.font == Scale.compact.tile_font)
}

test "the bonus is one page" {
  expect pages(Booklet(Request { seed: each(0..40), count: 1 }), :bonus).size == 1
}

test "the tallest bonus pages are one page too, and read back" {
  made = Booklet(Request { seed: each(55, 81, 649, 2030, 3850), count: 1 })
  expect pages(made, :bonus).size == 1
  check_bonus(made)
}

// Checks each page's heading and footer, and returns the blocks of them all.
fn read_blocks(made: Booklet, part: Part, heading: [Text]) -> List<List<Element>> {
  sources = pages(made, part)
  var blocks = List<List<Element>>()
  for at, source in sources {
    page = svg.read_page(source)
    footer = marks.footer(made.request)
    expect footer.starts_with("Made with --seed {made.request.seed} ")
    expect svg.words(page.frame) == heading + [footer, "Page {at + 1} of {sources.size}"]
    check_layout(page.blocks)
    blocks.append(page.blocks)
  }

  blocks
}

// Each block lies below the one before, between the heading and the footer, and inside the margins.
fn check_layout(blocks: [List<Element>]) {
  var taken = 112
  for block in blocks {
    heights = block.filter(part => part.tag != "path").map(part => part.place().y)
    expect heights.all(y => taken < y < 1076)
    taken = heights.max() else panic("a block is empty")

    for drawing in drawings(block) {
      plates = svg.plates(drawing)
      expect plates.all(plate => plate.area.left >= 48 and plate.area.right <= 746)
      for at in 1..plates.size { expect plates[at - 1].area.right < plates[at].area.left }
    }
  }
}

// On the bonus page, a second drawing follows the real rule. It has to lie wholly below the first.
fn drawings(block: [Element]) -> List<List<Element>> {
  last = block.find_where(part => part.text.starts_with("The real rule:")) else return [copy block]
  for at, part in block {
    if part.tag != "path" {
      expect (part.place().y > block[last].place().y) == (at > last)
    }
  }

  [copy block[..last + 1], copy block[last + 1..]]
}

fn numbers_on(tiles: [Plate]) -> List<Int> {
  tiles.map(tile => {
    (form, numbers) = split_numbers(tile.text)
    expect form == "#"
    numbers[0]
  })
}

// Returns the positions of the tiles that are colored as answers.
fn highlighted(tiles: [Plate]) -> List<Int> {
  var found = List<Int>()
  for at, tile in tiles {
    if tile.fill == paper.Tile.answer.fill { found.push(at) }
  }

  found
}

// The drawing has to add up by itself, and to show this rule and not just any that fits.
fn check_arcs(block: [Element], tiles: [Plate], rule: Rule) {
  drawn = tracing.trace(block, tiles)
  expect block.any(part => part.is_band()) == (rule is :sum_of_three)
  terms = numbers_on(tiles)
  tracing.check_arithmetic(drawn, terms, reader.kind_of(wording.describe(rule)))
  expect drawn == as_traced(arcs(rule, terms))
}

fn check_sheet(made: Booklet) {
  instructions = wording.instructions(made.request.wants_two)
  blocks = read_blocks(made, :puzzles, ["Name", "What Comes Next", instructions, "Date"])
  expect blocks.size == made.puzzles.size
  for at, puzzle in made.puzzles {
    // This is all the text that there is, so nothing gives the answer or the rule away.
    plates = svg.plates(blocks[at])
    blanks: List<Text> = List.filled(puzzle.answers(made.request.wants_two).size, "")
    expect plates.map(plate => plate.text)
      == ["{at + 1}"] + puzzle.shown.map(term => "{term}") + blanks
    expect plates.all(plate => (plate.fill == paper.Tile.blank.fill) == plate.text.is_empty())
    expect plates[1..].all(tile => tile.font == 17)
    expect svg.words(blocks[at], plates) == [puzzle.grade().name, "Rule"]
    expect not blocks[at].any(part => part.tag == "path" or part.is_arc_label())
    expect not plates.any(plate => plate.is_struck_out)
  }
}

fn check_key(made: Booklet) {
  blocks = read_blocks(made, :key, ["What Comes Next: Key", wording.key_introduction])
  expect blocks.size == made.puzzles.size
  for at, puzzle in made.puzzles {
    plates = svg.plates(blocks[at])
    tiles = plates[1..]
    expect plates[0].text == "{at + 1}"
    expect numbers_on(tiles) == puzzle.shown + puzzle.answers(made.request.wants_two)
    numbers = numbers_on(tiles[puzzle.shown.size..])
    expect numbers[0] == puzzle.answer
    expect highlighted(tiles) == List.filled_by(numbers.size, later => puzzle.shown.size + later)
    expect tiles.all(tile => tile.font == 17 and not tile.is_struck_out)

    var words = svg.words(blocks[at], plates)
    if reader.line_for_primes(puzzle.shown, numbers) is some(line) {
      check_under_rule(line, words[0], blocks[at], tiles)
      _ = words.remove(words.find(line) else panic("the line is on a tile"))
    }

    [rule, grade, ..] = words else panic("expected a rule and a grade")
    expect rule == wording.describe(puzzle.rule)
    expect words.size <= 3 and words.get(2) == wording.describe_rival(puzzle)
    reader.check_solution(grade, puzzle.shown, numbers, rule)
    if words.get(2) is some(rival_line) { reader.check_rival(puzzle.shown, rival_line) }
    check_arcs(blocks[at], tiles, puzzle.rule)
  }
}

// The line has to be lined up with the rule, and to lie between that and all of the drawing.
fn check_under_rule(line: Str, rule: Str, block: [Element], tiles: [Plate]) {
  above = place_of(rule, block)
  below = place_of(line, block)
  expect below.x == above.x and below.y >= above.y + 14
  expect tiles.all(tile => tile.area.top > below.y)
  expect block.all(part => not part.is_arc_label() or part.place().y >= below.y + 14)
}

fn place_of(text: Str, block: [Element]) -> svg.Point {
  (block.first_where(part => part.text == text) else panic("this is missing: {text}")).place()
}

fn check_bonus(made: Booklet) {
  blocks = read_blocks(made, :bonus, ["Patterns That Break", wording.bonus_introduction])
  expect blocks.size == made.surprises.size
  for at, surprise in made.surprises {
    [upper, lower] = drawings(blocks[at]) else panic("expected two drawings")
    tiles = svg.plates(upper)
    terms = numbers_on(tiles.filter(tile => not tile.is_struck_out))
    expect terms == surprise.puzzle.shown

    (agreed, guess) = reader.check_surprise(terms, svg.words(upper, tiles))
    expect tiles[agreed].is_struck_out
    expect numbers_on(tiles) == terms[..agreed] + [guess] + terms[agreed..]
    expect highlighted(tiles) == List.filled_by(terms.size - agreed, later => agreed + 1 + later)

    // The pattern's arcs lead to its wrong guess, and none touches a real term after that.
    check_arcs(upper, tiles[..agreed + 1], surprise.pattern.rule)

    // The real rule's arcs make every real term, and the wrong guess is gone.
    real = svg.plates(lower)
    expect numbers_on(real) == terms and not real.any(tile => tile.is_struck_out)
    expect highlighted(real) == List.filled_by(terms.size - agreed, later => agreed + later)
    expect svg.words(lower, real) == []
    check_arcs(lower, real, surprise.puzzle.rule)
  }
}

test "the sheet and the key read back as the puzzles that were made" (
  seed: Int,
  count: SmallCount,
  grade: Grade?,
) {
  made = Booklet(Request { seed, count, grade, wants_two: each(false, true) })
  check_sheet(made)
  check_key(made)
}

test "a long booklet, with every kind of rule, reads back across its pages" {
  (seed, count) = each((5, 30), (2, 300))
  made = Booklet(Request { seed, count, wants_two: each(false, true) })
  expect Set.of(made.puzzles.map(puzzle => grading.family(puzzle.rule))).size == 15
  check_sheet(made)
  check_key(made)
}

test "a pupil who continues any run of primes finds their numbers in the saved key" {
  request = Request { seed: 1, count: 1, wants_two: each(false, true) }
  made = Booklet { request, puzzles: samples.prime_puzzles(), surprises: [] }
  check_sheet(made)
  check_key(made)
}

test "the bonus page reads back as patterns that hold and then break" (seed: Int) {
  check_bonus(Booklet(Request { seed, count: 1 }))
}

// Some kinds of pattern are often found, but seldom reach the page.
test "any pattern that's found is drawn right, whether or not it's chosen" {
  var rng = random.new(1), kinds = Set<Family>()
  for family in Family.all {
    for _ in 0..40 {
      for found in surprise.surprises_near(drafting.draft(family, edit rng)) {
        request = Request { seed: 1, count: 1 }
        check_bonus(Booklet { request, puzzles: [], surprises: [found] })
        kinds.add(grading.family(found.pattern.rule))
      }
    }
  }

  expect kinds.size >= 7
}

// Made puzzles never have nine terms, or numbers like these in their rules.
const unusual_questions = """
  5000, 5001, 4999, 5003, 4995, 5011, 4979, 5043, 4915 = 5171
  9000, 9001, 9002, 9004, 9007, 9012, 9020, 9033, 9054 = 9088
  1, 9999, 1, 9999, 1, 9999, 1, 9999, 1 = 9999
  3, 5, 5, 5, 5 = 5
  1, 1, 2, 4, 7, 13, 24, 44, 81 = 149
  1, 2, 5, 12, 29, 70, 169, 408, 985 = 2378
  1, 2, 4, 8, 16, 31, 57, 99, 163 = 256
  """

fn unusual_booklet(file_name: Str) -> Booklet {
  Booklet(Request { seed: 1, count: 0, own: Own(file_name, questions.parse(unusual_questions)) })
}

test "the tutor's puzzles read back like any others" {
  made = unusual_booklet("mine.txt")
  check_sheet(made)
  check_key(made)
  check_bonus(made)
}

test "the sheet has a second blank, and the key a second answer, only where there's just one" {
  mine = """
    3, 7, 11, 15, 19 = 23
    3, 6, 9, 12, 15, 18, 21, 24, 27 = 30
    66, 55, 44, 33, 22 = 11
    5, 8, 13, 21, 34 = 55
    5000, 5001, 4999, 5003, 4995, 5011, 4979, 5043 = 4915
    1, 1, 2, 4, 7, 13, 24, 44 = 81
    """
  made = Booklet(Request { seed: 1, count: 0, own: own_in(mine), wants_two: true })
  check_sheet(made)
  check_key(made)
  check_bonus(made)

  sheet = svg.read_page(pages(made, :puzzles)[0]).blocks.map(block => svg.plates(block))
  expect sheet.map(tiles => tiles.count(tile => tile.text.is_empty())) == [2, 1, 1, 1, 2, 2]

  key = pages(made, :key).flat_map(source => svg.read_page(source).blocks)
  marked = key.map(block => svg.plates(block).filter(tile => tile.fill == paper.Tile.answer.fill))
  expect marked.map(tiles => numbers_on(tiles))
    == [[23, 27], [30], [11], [55], [4915, 5171], [81, 149]]
}

// Returns all that's set in this size of type, on all the pages.
fn set_in(font: Int, sources: [Text]) -> List<Element> {
  sources
    .map(source => svg.read_page(source))
    .flat_map(page => page.frame + page.blocks.flat_map(block => block))
    .filter(part => part.get("font-size") == "{font}")
}

test "long labels and a long file's name are set smaller, and other text isn't" {
  small = set_in(10, pages(unusual_booklet("mine.txt"), :key))
  expect small.filter(part => part.get("font-weight") == "bold").map(part => part.text)
    == List.filled(9, "×−2 +15001")
  expect small.any(part => part.text == "Made with --seed 1 --count 0 --own mine.txt")

  name = "chapter-3-".repeat(12)
  expect set_in(7, pages(unusual_booklet(name), :puzzles)).map(part => part.text)
    == ["Made with --seed 1 --count 0 --own {name}"]
}

test "a saved footer shows both of two spaces in a file's name" {
  page = svg.read_page(pages(unusual_booklet("week  1.txt"), each(Part.all))[0])
  expect page.frame.any(part => part.shown_text().ends_with(" --own 'week  1.txt'"))
}

type Nudge = Int where 1 <= it <= 12

test "whichever listed answer the tutor gives, its repair is drawn right" (
  nudges: [Nudge; 5],
  is_large: Bool,
) {
  terms: List<Term> = nudges[..each(3..=5)].map(nudge => nudge + if is_large { 5_000 } else { 0 })
  if not fitting.can_define_some_rules(terms) { return }
  for listed in defensible.defensible_answers(terms) {
    answer = Term.of(listed.number) else continue
    :repaired(puzzle) = verdict.verdict_on(Question { line: 1, terms, answer }) else continue
    for wants_two in [false, true] {
      request = Request { seed: 1, count: 1, wants_two }
      check_key(Booklet { request, puzzles: [puzzle], surprises: [] })
    }
  }
}
