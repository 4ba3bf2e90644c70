// Draws a row of terms with labeled arcs between them.
import markup
import ./arcs { Arc, Side }
import ./paper { Block, Scale, Tile }
import ./wording

pub data Cell { number: Int, style: Tile }

const widest_pitch = 88

// An arc rises by `rise`, and its label takes up the rest of a `tier`. There's a `gap` above and
// below the drawing, and each `band` begins with one.
data Spacing { tier: Int, rise: Int, band: Int, gap: Int, font: Int }

table spacing(scale: Scale) -> Spacing {
  :full    => Spacing { tier: 27, rise: 12, band: 23, gap: 4, font: 12 }
  :compact => Spacing { tier: 19, rise: 7, band: 18, gap: 4, font: 11 }
  :tight   => Spacing { tier: 18, rise: 6, band: 16, gap: 2, font: 11 }
}

// Where an arc's ends are, and how far it rises from them. `up` is the sign of that direction.
// Its control points lean in from its ends by `lean`.
data Curve { start: Int, end: Int, base: Int, rise: Int, up: Int, lean: Int }

// Leaving `spare_columns` on the right lines the tiles up with those of a longer row.
pub fn diagram(cells: [Cell], arcs: [Arc], scale: Scale = :full, spare_columns: Size = 0) -> Block {
  require cells.size >= 2

  space = spacing(scale)
  pitch = pitch_for(cells.size + spare_columns)
  top = room_for(arcs, :above, space)
  bottom = top + scale.tile_height
  var lines = List<Html>(), labels = List<Html>(), tiles = List<Html>()
  for into in arcs.chunks_by(arc => (arc.row, arc.to)) {
    if into[0].band is some(band) {
      lines.push(banded_sum(into, band, pitch, bottom, space))
      continue
    }

    for arc in into {
      curve = curve_of(
        arc,
        nesting(arc, arcs),
        pitch,
        if arc.side == :above { top } else { bottom },
        space,
      )
      lines.push(arrow(curve, color(arc)))
      middle = curve.base + curve.up * (curve.rise + (space.tier - space.rise + 1) / 2)
      labels.push(label((curve.start + curve.end) / 2, middle, arc, pitch, space))
    }
  }

  for at, cell in cells {
    tiles.push(
      paper.tile(paper.first_tile + at * pitch, top, wording.number(cell.number), cell.style, scale)
    )
  }

  // The labels go last, so that an arc that crosses one doesn't hide it.
  Block { height: bottom + room_for(arcs, :below, space), drawing: "{lines}{tiles}{labels}" }
}

// Returns the distance between the centers of two tiles.
fn pitch_for(tiles: Int) -> Int {
  min(widest_pitch, (paper.body_width - paper.indent - paper.tile_width) / (tiles - 1))
}

// Returns how many shorter arcs end at the same place, which this one has to clear.
fn nesting(arc: Arc, arcs: [Arc]) -> Int {
  arcs.count(other => other.row == arc.row and other.to == arc.to and other.from > arc.from)
}

fn room_for(arcs: [Arc], side: Side, space: Spacing) -> Int {
  var room = 0
  for arc in arcs {
    if arc.side != side { continue }
    reach = if arc.band is some(band) {
      (band + 1) * space.band
    } else {
      (arc.row + nesting(arc, arcs) + 1) * space.tier
    }

    room = max(room, reach)
  }

  room + space.gap
}

// `edge` is that of the tiles, on the arc's side.
fn curve_of(arc: Arc, nesting: Int, pitch: Int, edge: Int, space: Spacing) -> Curve {
  // Each row's labels lie halfway between those of the row before.
  left = paper.first_tile + arc.row * pitch / 2
  inset = if arc.row == 0 { 14 - 10 * nesting } else { 6 }
  Curve {
    start: left + arc.from * pitch + inset,
    end: left + arc.to * pitch - inset,
    base: if arc.side == :above { edge - 1 } else { edge + 1 + arc.row * space.tier },
    rise: space.rise + nesting * space.tier,
    up: if arc.side == :above { -1 } else { 1 },
    lean: if nesting == 0 { 12 } else { 4 },  // A steep arc clears the label inside it.
  }
}

fn color(arc: Arc) -> Str {
  is_first = if arc.band is some(band) {
    band % 2 == 0
  } else if arc.row > 0 {
    arc.row % 2 == 1
  } else {
    arc.side == :above
  }

  if is_first { "#1f66b3" } else { "#b4530a" }
}

fn arrow(curve: Curve, color: Str) -> Html {
  Curve { start, end, base, rise, up, lean } = curve

  // A cubic curve gets three quarters of the way to its control points.
  reach = up * rise * 4 / 3
  control = base + reach
  heading = F64(-reach).atan2(F64(lean + 6)).to_degrees().to_fixed(0)
  """
    <path d='M{start} {base} C{start + lean} {control} {end - lean} {control} {end} {base}' fill='none' stroke='{color}' stroke-width='1.4'/>
    {arrowhead(end, base, heading, color)}
    """
}

// Draws the shares of one sum under their tiles, whose lower edge is at `base`.
fn banded_sum(shares: [Arc], band: Size, pitch: Int, base: Int, space: Spacing) -> Html {
  first = shares[0]
  left = paper.first_tile + first.from * pitch - paper.tile_width / 2
  width = (shares.size - 1) * pitch + paper.tile_width
  top = base + band * space.band + space.gap
  height = space.band - space.gap
  middle = top + height / 2
  end = paper.first_tile + first.to * pitch
  labels =
    shares.map(share => label(paper.first_tile + share.from * pitch, middle, share, pitch, space))
  """
    <rect x='{left}' y='{top}' width='{width}' height='{height}' rx='{height / 2}' fill='none' stroke='{color(first)}' stroke-width='1.4'/>
    <path d='M{left + width} {middle} C{end} {middle} {end} {middle} {end} {base + 1}' fill='none' stroke='{color(first)}' stroke-width='1.4'/>
    {arrowhead(end, base + 1, "-90", color(first))}{labels}
    """
}

fn arrowhead(x: Int, y: Int, heading: Str, color: Str) -> Html {
  "<path d='M1 0 L-7 -3 L-7 3 z' transform='translate({x} {y}) rotate({heading})' fill='{color}'/>\n"
}

// Draws an arc's label, centered on this point. A long one shrinks, to keep clear of the next.
fn label(x: Int, y: Int, arc: Arc, pitch: Int, space: Spacing) -> Html {
  text = arc.label.text()
  font = paper.font_to_fit(text, pitch - 8, space.font)
  """
    <text x='{x}' y='{paper.baseline(y, font)}' font-size='{font}' font-weight='bold' text-anchor='middle' fill='{color(arc)}' stroke='#ffffff' stroke-width='{space.font / 3}' stroke-linejoin='round' paint-order='stroke'>{text}</text>

    """
}
