// The shapes that a figure is made of. Lengths are in the same units as a font's size, and y runs
// down the page.
import ./cards { Card, FrameLines, Line, Role, SideBox }
import ./direction
import ./typeset { Font }

pub data Point { x: Int, y: Int }
pub data Rect { x: Int, y: Int, width: Int, height: Int }

pub fn Rect.right(self) -> Int { @x + @width }
pub fn Rect.bottom(self) -> Int { @y + @height }

fn Rect.union(self, other: Rect) -> Rect {
  (x, y) = (min(@x, other.x), min(@y, other.y))
  Rect { x, y, width: max(@right(), other.right()) - x, height: max(@bottom(), other.bottom()) - y }
}

// The part of a label that stays put if the reader's font has other widths. A label that runs from
// right to left has its start on the right.
pub type Anchor = start | middle | end | start_on_right

// One line of text.
pub data Label { text: Text, font: Font, area: Rect, anchor: Anchor }

// `at` is on the label's top edge.
pub fn Label.new(text: Str, font: Font, at: Point, anchor: Anchor = :start) -> Label {
  width = font.width(text)
  x = match anchor {
    :start => at.x
    :middle => at.x - width / 2
    :end | :start_on_right => at.x - width
  }

  Label { text, font, area: Rect { x, y: at.y, width, height: font.line_height }, anchor }
}

pub fn paragraph(text: Str, font: Font, at: Point, width: Int) -> List<Label> {
  var lines = font.wrap(text, width)
  direction.isolate_each_line(edit lines)
  (x, anchor): (Int, Anchor) = if direction.is_right_to_left(text) {
    (at.x + width, :start_on_right)
  } else {
    (at.x, :start)
  }

  List.filled_by(lines.size, n => {
    Label(lines[n], font, Point { x, y: at.y + n * font.line_height }, anchor)
  })
}

pub data Panel {
  role: Role,
  area: Rect,
  labels: List<Label>,
  splits_a_word: Bool,
  frame: Frame? = none,
}

// A frame inside a box, below its own lines, for those who missed it.
pub data Frame { area: Rect, labels: List<Label> }

const padding = 7
const line_gap = 3
const count_gap = 8
const frame_margin = 3
const reason_indent = 8

// The part of the box above any frame is at least `min_height` tall.
pub fn Panel.of_card(card: Card, at: Point, width: Int, min_height: Int) -> Panel {
  own = Block(card.heading, card.lines(), at, width)
  var area = Rect { x: at.x, y: at.y, width, height: max(own.bottom - at.y, min_height) }
  panel = Panel { role: :stage, area, labels: own.labels, splits_a_word: own.splits_a_word }
  FrameLines { total, reasons } = card.frame else return panel

  top = area.bottom()
  missed = Block(total.text, reasons, Point { ..at, y: top }, width, total.count, reason_indent)
  frame = Rect {
    x: at.x + frame_margin,
    y: top,
    width: width - 2 * frame_margin,
    height: missed.bottom - top,
  }

  area.height += frame.height + frame_margin
  Panel {
    ..panel,
    area,
    splits_a_word: own.splits_a_word or missed.splits_a_word,
    frame: Frame { area: frame, labels: missed.labels },
  }
}

pub fn Panel.of_side_box(side: SideBox, at: Point, width: Int) -> Panel {
  block = Block(side.heading, side.lines, at, width)
  area = Rect { x: at.x, y: at.y, width, height: block.bottom - at.y }
  Panel { role: side.role, area, labels: block.labels, splits_a_word: block.splits_a_word }
}

// Bypasses meet a box above its frame, so that none seems to carry those who missed it.
pub fn Panel.port_height(self) -> Int { (@frame?.area.y else @area.bottom()) - @area.y }

// A heading in bold, which may have a total, and the lines under it, which may be indented. The
// counts have a column to themselves, which ends at `right`.
data Block {
  labels: List<Label> = [],
  right: Int,
  counts_width: Int,
  bottom: Int,
  splits_a_word: Bool = false,
}

fn Block.new(
  heading: Str,
  lines: [Line],
  at: Point,
  width: Int,
  total: Int? = none,
  indent: Int = 0,
) -> Block {
  largest = total else lines.map(line => line.count).max() else panic("a block has a count")
  var block = Block {
    right: at.x + width - padding,
    counts_width: count_gap + Font.body.width(largest.with_commas()),  // Bold digits are as wide.
    bottom: at.y + 2 * line_gap,
  }

  block.add_line(heading, total, :strong, at.x + padding)
  for line in lines {
    block.add_line(line.text, line.count, :body, at.x + padding + indent)
  }

  block.bottom += line_gap
  block
}

fn Block.add_line(edit self, words: Str, count: Int?, font: Font, left: Int) {
  room = @right - left - if count is none { 0 } else { @counts_width }
  if font.widest_word(words) > room { @splits_a_word = true }
  wrapped = paragraph(words, font, Point { x: left, y: @bottom }, room)
  @labels.extend(wrapped)
  if count is some(number) {
    @labels.push(Label(number.with_commas(), font, Point { x: @right, y: @bottom }, :end))
  }

  @bottom += wrapped.size * font.line_height + line_gap
}

// Each stretch between two points is level or upright, and the head is at the last point.
pub data Arrow { points: List<Point>, count: Label, is_bypass: Bool = false } where points.size >= 2

pub data Drawing { panels: List<Panel>, arrows: List<Arrow>, captions: List<Label> = [] }

pub spec fn Rect.covers(self, inner: Rect) -> Bool {
  @x <= inner.x
    and inner.x + inner.width <= @x + @width
    and @y <= inner.y
    and inner.y + inner.height <= @y + @height
}

// Every box, caption, count and corner of a route is in this area.
pub spec fn Drawing.is_within(self, area: Rect) -> Bool {
  (every panel in @panels { area.covers(panel.area) })
    and (every label in @captions { area.covers(label.area) })
    and every arrow in @arrows { arrow.is_within(area) }
}

spec fn Arrow.is_within(self, area: Rect) -> Bool {
  area.covers(@count.area) and every point in @points {
    area.covers(Rect { x: point.x, y: point.y, width: 0, height: 0 })
  }
}

pub fn Drawing.bounds(self) -> Rect {
  claim @is_within(result)

  var bounds = @panels[0].area
  for panel in @panels { bounds = bounds.union(panel.area) }
  for label in @captions { bounds = bounds.union(label.area) }
  for arrow in @arrows {
    bounds = bounds.union(arrow.count.area)
    for point in arrow.points {
      bounds = bounds.union(Rect { x: point.x, y: point.y, width: 0, height: 0 })
    }
  }

  bounds
}
