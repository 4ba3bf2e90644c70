import ./booklet { Request }

fn tile_labels(sources: [Text]) -> List<Text> { texts(sources, "font-size='17'") }

// Returns the contents of each text element that has this attribute, in order.
fn texts(sources: [Text], attribute: Str) -> List<Text> {
  sources.join("").lines().filter(line => line.contains(attribute)).map(line => {
    label = line.cut('>').1 else panic("the tag isn't closed")
    "{label.cut('<').0}"
  })
}

test "the sheet shows each puzzle's terms, and a blank for its answer" {
  made = Booklet(Request { seed: 5, count: 30 })
  expect tile_labels(pages(made, :puzzles))
    == made.puzzles.flat_map(puzzle => puzzle.shown.map(term => "{term}") + [""])
}

test "twelve puzzles fit on a sheet" {
  expect pages(Booklet(Request { seed: 5, count: 12 }), :puzzles).size == 1
  expect pages(Booklet(Request { seed: 5, count: 13 }), :puzzles).size == 2
}

test "the key shows every term and answer, and every arc's label" {
  made = Booklet(Request { seed: 5, count: 30 })
  sources = pages(made, :key)
  expect tile_labels(sources)
    == made.puzzles.flat_map(puzzle => puzzle.terms().map(term => "{term}"))
  expect texts(sources, "paint-order")
    == made.puzzles.flat_map(puzzle => arcs(puzzle.rule, puzzle.terms()).map(arc => arc.label))
}

test "the bonus page puts the wrong guess just before the real term" {
  labels = tile_labels(pages(Booklet(Request { seed: 1, count: 1 }), :bonus)).join(" ")
  expect labels.contains("1 2 4 8 16 32 31 57")
}

test "the bonus is one page" {
  expect pages(Booklet(Request { seed: each(0..40), count: 1 }), :bonus).size == 1
}
