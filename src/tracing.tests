// Follows the arcs on a saved page with a finger. Which numbers an arc joins, and which label is
// its own, are found only from where they're drawn.
import ./reader { Kind, evaluate }
import ./svg { Element, Plate, Point, numbers_in }

// An arc in row 0 joins two tiles, and one in a later row joins two labels of the row before.
pub data Traced { row: Size, from: Size, to: Size, label: Text, is_above: Bool }

data Stroke { start: Point, apex: Point, end: Point, label: Text, label_place: Point }

// Returns the arcs by row, then by where they end, and then by where they start. Each has to touch
// two of these tiles, or else two labels.
pub fn trace(block: [Element], tiles: [Plate]) -> List<Traced> {
  if block.any(part => part.is_band()) { return trace_bands(block, tiles) }
  var loose = strokes(block), traced = List<Traced>(), row = 0

  // An arc stops a little short of what it joins.
  var targets = tiles.map(tile => {
    svg.Area { ..tile.area, top: tile.area.top - 2, bottom: tile.area.bottom + 2 }
  })

  while not loose.is_empty() {
    in_row = loose
      .filter(stroke => targets.any(target => target.has(stroke.start)))
      .sorted_by(stroke => stroke.start.x)
    if in_row.is_empty() { panic("an arc starts from nothing") }
    for stroke in in_row {
      from = targets.find_where(target => target.has(stroke.start)) else panic("it was filtered")
      to = targets.find_where(target => target.has(stroke.end)) else panic("an arc ends at nothing")
      is_above = stroke.apex.y < stroke.start.y

      // It bends away from the numbers, and not through them.
      expect is_above == (stroke.start.y < tiles[0].area.top)
      traced.push(Traced { row, from, to, label: stroke.label, is_above })
    }

    loose.retain(stroke => not in_row.has(stroke))
    targets = in_row.map(stroke => just_below(stroke.label_place))
    row += 1
  }

  traced.sorted_by(arc => (arc.row, arc.to, arc.from))
}

fn just_below(label: Point) -> svg.Area {
  svg.Area { left: label.x - 10, top: label.y, right: label.x + 10, bottom: label.y + 6 }
}

// Every curve needs one arrowhead and one label, with none left over.
fn strokes(block: [Element]) -> List<Stroke> {
  curves = block.filter(part => part.tag == "path" and part.get("fill") == "none")
  heads = block.filter(part => part.tag == "path" and part.get("fill") != "none")
  labels = block.filter(part => part.is_arc_label())
  found = curves.map(curve => stroke_of(curve, heads, labels))
  expect heads.size == found.size and labels.size == found.size
  expect Set.of(found.map(stroke => stroke.label_place)).size == found.size
  found
}

fn stroke_of(curve: Element, heads: [Element], labels: [Element]) -> Stroke {
  [x0, y0, x1, y1, x2, y2, x3, y3] = numbers_in(curve.get("d"), "M# # C# # # # # #") else {
    panic("a curve needs four points")
  }

  apex = curve.point((x0 + 3 * x1 + 3 * x2 + x3) / 8, (y0 + 3 * y1 + 3 * y2 + y3) / 8)
  end = curve.point(x3, y3)

  // The arrowhead is at the end, and points onward, down or up as the curve does.
  expect heads.any(head => {
    [x, y, angle] = numbers_in(head.get("transform"), "translate(# #) rotate(#)") else return false
    head.point(x, y) == end and angle.abs() < 90 and angle.sign() == (y3 - y2).sign()
  })

  // The middle of a label's digits is 4 above their baseline.
  [label] = labels.filter(other => {
    (other.place().x - apex.x).abs() <= 2 and (other.place().y - 4 - apex.y).abs() <= 12
  }) else panic("an arc needs just one label beside it")

  expect label.get("fill") == curve.get("stroke")
  Stroke { start: curve.point(x0, y0), apex, end, label: label.text, label_place: label.place() }
}

// Each label in a band stands for the tile straight above it, and the band's one arc leads to their
// sum. Nothing may cross, or the sums couldn't be told apart at a glance.
fn trace_bands(block: [Element], tiles: [Plate]) -> List<Traced> {
  bands = block.filter(part => part.is_band()).map(band => band.area())
  paths = block.filter(part => part.tag == "path")
  curves = paths.filter(path => path.get("fill") == "none").map(curve => points_along(curve))
  labels = block.filter(part => part.is_arc_label())
  expect curves.size == bands.size and paths.size == 2 * bands.size

  var traced = List<Traced>(), lowest = tiles[0].area.bottom, rightmost = 0
  for band in bands {
    [points] = curves.filter(points => points.any(point => band.has(point))) else {
      panic("just one arc may touch a band")
    }

    // Each band is below the one before, and each arc is to the right of the one before.
    end = points[points.size - 1]
    expect band.top > lowest and band.has(points[0]) and points.all(point => point.x > rightmost)
    lowest = band.bottom
    rightmost = end.x

    expect paths.any(head => {
      head.get("fill") != "none"
        and numbers_in(head.get("transform"), "translate(# #) rotate(#)") is [x, y, -90]
        and head.point(x, y) == end
    })

    to = tiles.find_where(tile => tile.area.has(Point { ..end, y: end.y - 2 })) else {
      panic("an arc ends at nothing")
    }

    for label in labels.filter(label => band.has(label.place())) {
      from = tiles.find_where(tile => tile.area.left < label.place().x < tile.area.right) else {
        panic("a label is under nothing")
      }

      traced.push(Traced { row: 0, from, to, label: label.text, is_above: false })
    }
  }

  expect traced.size == labels.size
  traced
}

fn points_along(curve: Element) -> List<Point> {
  [x0, y0, x1, y1, x2, y2, x3, y3] = numbers_in(curve.get("d"), "M# # C# # # # # #") else {
    panic("a curve needs four points")
  }

  List.filled_by(11, t => curve.point(blend(x0, x1, x2, x3, t), blend(y0, y1, y2, y3, t)))
}

// Returns one coordinate of a cubic curve, `t` tenths of the way along it.
fn blend(a: Int, b: Int, c: Int, d: Int, t: Int) -> Int {
  s = 10 - t
  (s * s * s * a + 3 * s * s * t * b + 3 * s * t * t * c + t * t * t * d) / 1000
}

// Works out every arc. A lone arc does something to its number, and several add up their shares.
pub fn check_arithmetic(arcs: [Traced], terms: [Int], kind: Kind) {
  is_ladder = kind is :second_differences | :third_differences | :fourth_differences
  rows = arcs.chunks_by(arc => arc.row)
  expect rows.size == if is_ladder { kind.starting } else { 1 }

  var values = copy terms
  for in_row in rows {
    // No number that the rule makes is left unexplained.
    var to = if is_ladder { 1 } else { kind.starting }
    for into in in_row.chunks_by(arc => arc.to) {
      expect into[0].to == to and into.all(arc => arc.from < to)
      written = into.map(arc => arc.label).join("")
      if into.size == 1 {
        expect evaluate("{values[into[0].from]}{written}") == values[to]
      } else {
        expect evaluate(written) == values[to]
        expect into.all(arc => shared_term(arc.label) == values[arc.from])
      }

      to += 1
    }

    expect to == values.size
    if is_ladder { values = in_row.map(arc => evaluate(arc.label)) }
  }

  if is_ladder { expect values.all(value => value == values[0]) }
}

// Returns the 8 of "8", "+2×8" or "+8 −1".
fn shared_term(label: Str) -> Int? { reader.split_numbers(label.cut(' ').0).1.last() }
