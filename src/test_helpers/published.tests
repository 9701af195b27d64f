// Reads a figure back from the SVG text that a team publishes. It goes by how each shape is painted
// and placed, and refuses any shape that it doesn't expect, since that could cover something.
import html
import ../cards { Role }
import ../drawing { Anchor, Arrow, Drawing, Frame, Label, Panel, Point, Rect }
import ../typeset { Font }

// The sheet is in points, and `origin` and `scale` put the figure on it.
pub data Picture { width: F64, height: F64, origin: (F64, F64), scale: F64, figure: Drawing }

data Shape { tag: html.Tag, text: Text = "" }

fn Shape.get(self, name: Str) -> Str { @tag.get(name) else panic("an attribute is missing") }
fn Shape.int(self, name: Str) -> Int { @get(name).to_int() else panic("not a whole number") }
fn Shape.is_dashed(self) -> Bool { (@tag.get("stroke-dasharray") else "none") != "none" }

fn Shape.area(self) -> Rect {
  Rect { x: @int("x"), y: @int("y"), width: @int("width"), height: @int("height") }
}

fn numbers_in(text: Str) -> List<F64> {
  text.replace("(", " ").replace(")", " ").words().filter_map(word => word.to_float())
}

// An element's text is all that comes before its end tag.
fn shapes_of(source: Str) -> List<Shape> {
  var shapes = List<Shape>(), open = List<Text>()
  for token in html.tokens(source) {
    match token {
      :start(tag) => {
        if not tag.is_self_closing { open.push(tag.name) }
        shapes.push(Shape { tag })
      }
      :end(name) => {
        expect open.pop() == name
        if name == "g" { shapes.push(Shape { tag: html.Tag { name: "/g" } }) }
      }
      :text(text) => if not text.is_blank() { shapes[shapes.size - 1].text.add(text) }
      :comment(_) => panic("a figure has no comments")
    }
  }

  expect open.is_empty()
  shapes
}

fn names_of(shapes: [Shape]) -> Text { shapes.map(shape => shape.tag.name).join(" ") }

pub fn read_svg(source: Str) -> Picture {
  shapes = shapes_of(source)
  expect names_of(shapes[..4]) == "svg title rect g"
  (root, transform) = (shapes[0], shapes[3].get("transform"))
  [_, _, width, height] = numbers_in(root.get("viewbox")) else panic("not a view box")
  expect root.get("viewbox").starts_with("0 0 ")
  expect (root.get("width"), root.get("height")) == ("{width}pt", "{height}pt")
  [x, y, scale] = numbers_in(transform) else panic("not a placement")
  expect transform.starts_with("translate(") and transform.contains(") scale(")

  var figure = Drawing { panels: [], arrows: [] }
  for group in shapes[4..shapes.size - 1].split_where(shape => shape.tag.name == "/g") {
    if not names_of(group).starts_with("g ") {
      figure.captions.append(group.map(shape => label_of(shape, "white")))
    } else if Role.from_name(group[0].get("class")) is some(role) {
      figure.panels.push(panel_of(role, group[1], group[2..]))
    } else {
      figure.arrows.push(arrow_of(group[1..]))
    }
  }

  Picture { width, height, origin: (x, y), scale, figure }
}

fn label_of(shape: Shape, background: Str) -> Label {
  expect shape.tag.name == "text" and shape.get("fill") != background
  size = shape.int("font-size")
  is_bold = shape.get("font-weight") == "bold"
  font = Font.all.first_where(each => each.size == size and each.is_bold == is_bold)
    else panic("not one of the fonts")
  anchor: Anchor = match (shape.get("text-anchor"), shape.tag.get("direction") else "ltr") {
    ("start", "ltr") => :start
    ("middle", "ltr") => :middle
    ("end", "ltr") => :end
    ("start", "rtl") => :start_on_right
    else => panic("not an anchor")
  }

  Label(shape.text, font, Point { x: shape.int("x"), y: shape.int("y") + 1 - size }, anchor)
}

// All the text that runs from right to left, because its element says so or it's in an isolate.
// Each element starts afresh, as it does in a browser.
pub fn right_to_left_text(source: Str) -> Text {
  var found = ""
  for shape in shapes_of(source).filter(each => each.tag.name == "text") {
    var is_isolated = false
    for char in shape.text.chars {
      if char is '\u{2067}' | '\u{2069}' {
        is_isolated = char == '\u{2067}'
      } else if is_isolated or shape.tag.get("direction") == "rtl" {
        found.push_char(char)
      }
    }
  }

  found
}

// A frame has to stand out from the box, and the words after it are its own.
fn panel_of(role: Role, outline: Shape, contents: [Shape]) -> Panel {
  expect outline.tag.name == "rect"
  end = contents.find_where(shape => shape.tag.name == "rect") else contents.size
  labels = contents[..end].map(text => label_of(text, outline.get("fill")))
  frame = contents.get(end).map(inner => {
    expect inner.get("fill") != outline.get("fill") and inner.get("stroke") != outline.get("fill")
    Frame {
      area: inner.area(),
      labels: contents[end + 1..].map(text => label_of(text, inner.get("fill"))),
    }
  })

  Panel { role, area: outline.area(), labels, splits_a_word: false, frame }
}

// An arrow counts as a bypass if its line is dashed, whatever its class.
fn arrow_of(shapes: [Shape]) -> Arrow {
  var count = label_of(shapes[shapes.size - 1], "white")
  if names_of(shapes) == "path path text" { return joined(shapes[0], shapes[1], count) }

  expect names_of(shapes) == "path path path rect text"
  (underlay, line, head, badge) = (shapes[0], shapes[1], shapes[2], shapes[3].area())
  expect underlay.get("d") == line.get("d") and underlay.get("fill") == "none"
  expect badge.x <= count.area.x and count.area.right() <= badge.right()
  expect badge.y <= count.area.y and count.area.bottom() <= badge.bottom()
  count.area = badge
  joined(line, head, count)
}

// The line has to stop inside the head, and the head has to point along it.
fn joined(line: Shape, head: Shape, count: Label) -> Arrow {
  expect line.get("fill") == "none" and line.get("stroke") != "white"
  expect head.get("fill") == line.get("stroke")
  [tip, left, right] = corners_of(head.get("d")) else panic("a head is a triangle")
  base = Point { x: (left.x + right.x) / 2, y: (left.y + right.y) / 2 }
  var points = corners_of(line.get("d"))
  stop = points.pop() else panic("a line has an end")
  expect is_between(base, stop, tip) and is_between(points[points.size - 1], base, tip)
  Arrow { points: points + [tip], count, is_bypass: line.is_dashed() }
}

fn is_between(from: Point, point: Point, to: Point) -> Bool {
  distance(from, point) + distance(point, to) == distance(from, to)
}

fn distance(a: Point, b: Point) -> Int { (a.x - b.x).abs() + (a.y - b.y).abs() }

// A round corner, "L before Q corner after", is read as just its corner.
fn corners_of(path: Str) -> List<Point> {
  var corners = List<Point>()
  for word in path.words() {
    if word.starts_with("Q") { _ = corners.pop() }
    if word[0] is 'M' | 'L' | 'Q' {
      [x, y] = word[1..].split(',').filter_map(part => part.to_int()) else panic("not a point")
      corners.push(Point { x, y })
    }
  }

  corners
}

// Every shape is at least a quarter of an inch inside the sheet, where a printer can reach.
pub fn Picture.expect_on_sheet(self) {
  labels = @figure.captions + @figure.arrows.map(arrow => arrow.count)
  var corners = @figure.arrows.flat_map(arrow => arrow.points)
  for area in labels.map(label => label.area) + @figure.panels.map(panel => panel.area) {
    corners.extend([Point { x: area.x, y: area.y }, Point { x: area.right(), y: area.bottom() }])
  }

  expect @scale > 0.0
  for corner in corners {
    expect 18.0 <= @origin.0 + F64(corner.x) * @scale <= @width - 18.0
    expect 18.0 <= @origin.1 + F64(corner.y) * @scale <= @height - 18.0
  }
}
