fn page_count(heights: [Int]) -> Size {
  heading = Heading { title: "", subtitle: "", footer: "" }
  pages(heading, heights.map(height => Block { height, drawing: "" })).size
}

test "a block that doesn't fit begins a new page" {
  room = body_bottom - body_top
  expect page_count([room - 1, 1]) == 1
  expect page_count([room - 1, 2]) == 2
  expect page_count([room, room, 1]) == 3
}
