import ./booklet { Request }

// Returns what each tile on the pages says, in order.
fn tile_labels(sources: [Text]) -> List<Text> {
  sources.join("").lines().filter(line => line.contains("font-size='17'")).map(line => {
    label = line.cut('>').1 else panic("the tag isn't closed")
    "{label.cut('<').0}"
  })
}

test "the sheet shows each puzzle's terms, and a blank for its answer" {
  made = Booklet(Request { seed: 5, count: 30 })
  expect tile_labels(pages(made, :puzzles))
    == made.puzzles.flat_map(puzzle => puzzle.shown.map(term => "{term}") + [""])
}

test "twelve puzzles fit on a sheet" {
  expect pages(Booklet(Request { seed: 5, count: 12 }), :puzzles).size == 1
  expect pages(Booklet(Request { seed: 5, count: 13 }), :puzzles).size == 2
}
