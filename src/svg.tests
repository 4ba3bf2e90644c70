// Reads a saved page back into what's drawn and where. Like the reader of sentences, it mustn't
// import any of the program. It fails the test if the tags don't nest.
import ./reader

pub data Point { x: Int, y: Int }
pub data Area { left: Int, top: Int, right: Int, bottom: Int }

// `origin` is where the enclosing groups have moved the element to.
pub data Element { tag: Text, attributes: Map<Text, Text>, text: Text, origin: Point }

// Each outermost group is a block. The frame is all that's outside them.
pub data Page { frame: List<Element> = [], blocks: List<List<Element>> = [] }

pub fn read_page(source: Str) -> Page {
  var page = Page {}, open = List<Element>()
  for piece in source.split('<').list()[1..] {
    (tag, some(text)) = piece.cut('>') else panic("a tag doesn't end: {piece}")
    if tag.strip_prefix("/") is some(name) {
      expect open.pop()?.tag == name
      continue
    }

    var element =
      read_tag(tag.trim_suffix("/"), text, open.last()?.origin else Point { x: 0, y: 0 })
    if element.tag == "g" {
      [x, y] = numbers_in(element.get("transform"), "translate(# #)") else panic("no offset")
      element.origin = element.point(x, y)
      if open.size == 1 { page.blocks.push([]) }
    } else if open.size <= 1 {
      page.frame.push(element)
    } else {
      page.blocks[page.blocks.size - 1].push(element)
    }

    if not tag.ends_with("/") { open.push(element) }
  }

  expect open.is_empty() and page.frame[0].get("viewBox") == "0 0 794 1123"
  page
}

fn read_tag(source: Str, text: Str, origin: Point) -> Element {
  (tag, rest) = source.cut(' ')
  parts = (rest else "").split('\'').list()
  var attributes = Map<Text, Text>()
  for at in 0..parts.size - 1 by 2 {
    name = parts[at].trim().strip_suffix("=") else panic("a value has no name: {source}")
    expect not attributes.has(name)
    attributes[name] = parts[at + 1]
  }

  Element { tag, attributes, text: text.trim(), origin }
}

// Returns the numbers in a value, which has to have this form.
pub fn numbers_in(value: Str, form: Str) -> List<Int> {
  (found, numbers) = reader.split_numbers(value.replace("-", "−"))
  expect found == form
  numbers
}

pub fn Element.get(self, name: Str) -> Text { @attributes.get(name) else "" }

// Returns the text as a viewer shows it. Unless it's told to keep them, it shows a row of spaces as
// one.
pub fn Element.shown_text(self) -> Text {
  spaced = if @get("xml:space") == "preserve" { @text } else { @text.words().list().join(" ") }
  spaced
    .replace("&#39;", "'")
    .replace("&quot;", "\"")
    .replace("&lt;", "<")
    .replace("&gt;", ">")
    .replace("&amp;", "&")
}

fn Element.number(self, name: Str) -> Int { numbers_in(@get(name), "#")[0] }

pub fn Element.font(self) -> Int { @number("font-size") }

// Returns where on the page a point in the element's own coordinates is.
pub fn Element.point(self, x: Int, y: Int) -> Point { Point { x: @origin.x + x, y: @origin.y + y } }

// For text, this is on its baseline. For a line, it's halfway along.
pub fn Element.place(self) -> Point {
  if @tag == "line" {
    return @point((@number("x1") + @number("x2")) / 2, (@number("y1") + @number("y2")) / 2)
  }

  @point(@number("x"), @number("y"))
}

pub fn Element.area(self) -> Area {
  Point { x, y } = @place()
  Area { left: x, top: y, right: x + @number("width"), bottom: y + @number("height") }
}

// A band is an outline around the terms of one sum.
pub fn Element.is_band(self) -> Bool { @tag == "rect" and @get("fill") == "none" }

pub fn Area.has(self, point: Point) -> Bool {
  @left <= point.x <= @right and @top <= point.y <= @bottom
}

// A rectangle with a text in it, which is a term's tile or a puzzle's badge.
pub data Plate { area: Area, text: Text, font: Int, fill: Text, is_struck_out: Bool }

// Returns a block's plates from left to right.
pub fn plates(block: [Element]) -> List<Plate> {
  block
    .filter(element => element.tag == "rect" and not element.is_band())
    .map(rect => {
      area = rect.area()
      inside = block.filter(other => other.tag is "text" | "line" and area.has(other.place()))
      [label] = inside.filter(other => other.tag == "text") else panic("a plate needs one text")
      Plate {
        area,
        text: label.text,
        font: label.font(),
        fill: rect.get("fill"),
        is_struck_out: inside.size > 1,
      }
    })
    .sorted_by(plate => plate.area.left)
}

// An arc's label has a white outline, to stand out from the arcs that cross it.
pub fn Element.is_arc_label(self) -> Bool { @get("paint-order") == "stroke" }

// Returns the texts that aren't on a plate or an arc, from the top down.
pub fn words(elements: [Element], on: [Plate] = []) -> List<Text> {
  elements
    .filter(element => element.tag == "text" and not element.is_arc_label())
    .filter(element => not on.any(plate => plate.area.has(element.place())))
    .sorted_by(element => (element.place().y, element.place().x))
    .map(element => element.text)
}
