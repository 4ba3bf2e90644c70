import ./puzzle

test "the longest sequence fits across the page, and its tiles don't touch" {
  pitch = pitch_for(each(5..=puzzle.longest_sequence))
  expect pitch > paper.tile_width
}

test "a ladder's arcs join the labels of the row before" {
  space = spacing(each(Scale.all))
  upper = curve_of(Arc { from: 1, to: 2, label: :move(:plus(1)), side: :below }, 0, 80, 0, space)
  lower =
    curve_of(Arc { from: 1, to: 2, label: :move(:plus(1)), side: :below, row: 1 }, 0, 80, 0, space)
  expect lower.start - 6 == (upper.start + upper.end) / 2
  expect lower.base == upper.base + space.tier
}
