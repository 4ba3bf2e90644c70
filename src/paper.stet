// Lays blocks out on A4 pages of SVG, and draws the parts that every page uses.
import markup
import ./grading { Grade }
import ./marks

// Lengths are in CSS pixels, at 96 to the inch.
const page_width = 794
const page_height = 1123
const margin = 48
const body_top = 124
const body_bottom = 1066
pub const body_width = page_width - 2 * margin

// This leaves room for the page's number.
const footer_width = body_width - 90

// A block's contents begin here, to the right of its badge.
pub const indent = 62
pub const tile_width = 52
pub const first_tile = indent + tile_width / 2

pub const ink = "#1f2a37"
pub const gray = "#66717f"
pub const rule_line = "#d5dae1"

// A block is drawn from its own top left corner, and is never split between pages.
pub data Block { height: Int, drawing: Html }

// Each of the `write_in_labels`, such as "Name", gets a line to write on. There's room for two.
pub data Heading { title: Text, subtitle: Text, footer: Text, write_in_labels: List<Text> = [] }

// The sheet and the key are `full`. The bonus has two drawings for each pattern, so it's `compact`
// to stay on one page, or `tight` when its drawings are too tall even for that.
pub table Scale | line_height: Int | words_font: Int | tile_height: Int | tile_font: Int {
  full          | 24               | 14              | 32               | 17
  compact       | 15               | 12              | 20               | 14
  tight         | 14               | 12              | 18               | 13
}

pub table Tile | fill: Str | stroke: Str | dashes: Str {
  given        | "#f1f4f8" | "#9aa5b4"   | "none"
  blank        | "#ffffff" | "#1f2a37"   | "4 3"
  answer       | "#fff1b8" | "#b58900"   | "none"
  mistaken     | "#ffffff" | "#c0392b"   | "4 3"
}

// Returns the source of each page.
pub fn pages(heading: Heading, blocks: [Block]) -> List<Text> {
  var bodies = List<List<Html>>(), top = body_top
  for block in blocks {
    if bodies.is_empty() or top + block.height > body_bottom {
      bodies.push([])
      top = body_top
    }

    bodies[bodies.size - 1].push("<g transform='translate({margin} {top})'>\n{block.drawing}</g>\n")
    top += block.height
  }

  var sources = List<Text>()
  for at, label in marks.page_labels(bodies.size) {
    sources.push(page(heading, bodies[at], label).xml())
  }

  sources
}

fn page(heading: Heading, body: [Html], page_number: Str) -> Html {
  right = page_width - margin
  foot = body_bottom + 22
  """
    <svg xmlns='http://www.w3.org/2000/svg' width='210mm' height='297mm' viewBox='0 0 {page_width} {page_height}' font-family='Helvetica, Arial, sans-serif' fill='{ink}'>
    <rect width='{page_width}' height='{page_height}' fill='#ffffff'/>
    <text x='{margin}' y='74' font-family='Georgia, serif' font-size='30' font-weight='bold'>{heading.title}</text>
    <text x='{margin}' y='98' font-size='14' fill='{gray}'>{heading.subtitle}</text>
    {write_in_lines(heading.write_in_labels)}<line x1='{margin}' y1='112' x2='{right}' y2='112' stroke='{ink}' stroke-width='2'/>
    {body}{footer_line(heading.footer, foot)}
    <text x='{right}' y='{foot}' font-size='10' fill='{gray}' text-anchor='end'>{page_number}</text>
    </svg>

    """
}

fn footer_line(text: Str, y: Int) -> Html {
  font = font_to_fit(text, footer_width, 10)

  // A viewer would show a row of spaces as one, and so misspell a file's name.
  if text.contains("  ") {
    "<text x='{margin}' y='{y}' font-size='{font}' fill='{gray}' xml:space='preserve'>{text}</text>"
  } else {
    "<text x='{margin}' y='{y}' font-size='{font}' fill='{gray}'>{text}</text>"
  }
}

// These go beside the title, and so take no room from the body.
fn write_in_lines(labels: [Text]) -> List<Html> {
  var lines = List<Html>()
  for at, label in labels {
    y = 68 + 30 * at
    lines.push("""
      <text x='440' y='{y}' font-size='14'>{label}</text>
      <line x1='484' y1='{y + 2}' x2='{page_width - margin}' y2='{y + 2}' stroke='{gray}'/>

      """)
  }

  lines
}

// Puts blocks one below another, with a line to close them.
pub fn stack(blocks: [Block]) -> Block {
  var parts = List<Html>(), top = 0
  for block in blocks {
    parts.push("<g transform='translate(0 {top})'>\n{block.drawing}</g>\n")
    top += block.height
  }

  Block {
    height: top + 14,
    drawing: "{parts}<line x1='0' y1='{top + 5}' x2='{body_width}' y2='{top + 5}' stroke='{rule_line}'/>\n",
  }
}

pub fn sentence(text: Str, scale: Scale = :full) -> Block {
  y = baseline(scale.line_height / 2, scale.words_font)
  Block {
    height: scale.line_height,
    drawing: "<text x='{indent}' y='{y}' font-size='{scale.words_font}'>{text}</text>\n",
  }
}

pub fn small_print(text: Str) -> Block {
  Block {
    height: 20,
    drawing: "<text x='{indent}' y='15' font-size='10.5' fill='{gray}'>{text}</text>\n",
  }
}

// Returns the usual size of type, or a smaller one if the text needs it. A character is taken to be
// as wide as a digit, which is five ninths of the size.
pub fn font_to_fit(text: Str, width: Int, usual: Int) -> Int {
  needed = text.char_count() * 5
  if needed * usual <= width * 9 { usual } else { width * 9 / needed }
}

// Returns where text has to stand for its digits to be centered on `middle`.
pub fn baseline(middle: Int, font: Int) -> Int { middle + (font + 1) / 3 }

// Draws a box for one term, centered on x.
pub fn tile(x: Int, top: Int, label: Str, style: Tile, scale: Scale = :full) -> Html {
  height = scale.tile_height
  strike: Html = if style == :mistaken {
    "<line x1='{x - 21}' y1='{top + height - 5}' x2='{x + 21}' y2='{top + 5}' stroke='{style.stroke}' stroke-width='1.5'/>\n"
  } else {
    ""
  }

  """
    <rect x='{x - tile_width / 2}' y='{top}' width='{tile_width}' height='{height}' rx='7' fill='{style.fill}' stroke='{style.stroke}' stroke-dasharray='{style.dashes}'/>
    <text x='{x}' y='{baseline(top + height / 2, scale.tile_font)}' font-size='{scale.tile_font}' font-weight='bold' text-anchor='middle'>{label}</text>
    {strike}
    """
}

// Draws a puzzle's number, with its grade below it.
pub fn badge(number: Int, grade: Grade, top: Int) -> Html {
  color = grade_color(grade)
  """
    <rect x='2' y='{top}' width='40' height='24' rx='12' fill='{color}'/>
    <text x='22' y='{top + 17}' font-size='13' font-weight='bold' fill='#ffffff' text-anchor='middle'>{number}</text>
    <text x='22' y='{top + 38}' font-size='11' fill='{color}' text-anchor='middle'>{grade.name}</text>

    """
}

table grade_color(grade: Grade) -> Str {
  :easy   => "#2a7f4f"
  :medium => "#1f66b3"
  :hard   => "#8a3a9c"
}
