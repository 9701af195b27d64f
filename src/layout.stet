// Gives each box its position, and joins the boxes with arrows.
import ./bypasses { Crossing, Lanes }
import ./cards { SideBox }
import ./diagram { Diagram, trunk }
import ./drawing { Arrow, Drawing, Label, Panel, Point, Rect }
import ./typeset { Font }

// A group's side boxes are next to its boxes, or else tucked under them, which is narrower and
// taller.
pub type Sides = beside(width: Int) | tucked

pub data Style { box_width: Int, sides: Sides }

const column_gap = 18
const clearance = 10

// The height that an arrow needs for its count and its head.
const drop = 30

pub fn draw(plan: Diagram, lanes: Lanes, style: Style) -> Drawing {
  columns = arrange_columns(plan, style, lanes)
  var members = List.filled(plan.row_count, List<Int>())
  for index, node in plan.nodes { members[node.row].push(index) }

  var figure = Drawing { panels: [], arrows: [] }, boxes = Map<Int, Panel>(), y = 0, fork_y = 0
  for row, indexes in members {
    var panels = List<Panel>(), height = 0
    for index in indexes {
      node = plan.nodes[index]
      corner = Point { x: columns[node.column].x, y }
      panel = Panel.of_card(node.card, corner, style.box_width, lanes.edge_height(index))
      height = max(height, panel.area.height)
      panels.push(panel)
    }

    y += height + drop
    for at, index in indexes {
      node = plan.nodes[index]
      area = Rect { ..panels[at].area, height }
      boxes[index] = Panel { ..panels[at], area }
      figure.panels.push(boxes[index])
      if node.side is some(side) {
        (panel, arrow) = columns[node.column].side_box(side, area)
        y = max(y, panel.area.bottom() + clearance)
        figure.panels.push(panel)
        figure.arrows.push(arrow)
      }
    }

    if row == plan.last_shared and (plan.group_count > 1 or lanes.channels_height() > 0) {
      fork_y = y
      y += drop + lanes.channels_height()
    }
  }

  for link in plan.links {
    if link.is_bypass { continue }
    from = Point {
      x: columns[plan.nodes[link.from].column].spine_x(),
      y: boxes[link.from].area.bottom(),
    }

    to = Point { x: columns[plan.nodes[link.to].column].spine_x(), y: boxes[link.to].area.y }
    figure.arrows.push(descent(from, to, fork_y, link.count))
  }

  // A bypass enters a group on the half of its box that the spine's count isn't over.
  half = style.box_width / 2
  entry_x = if style.sides is :tucked { half } else { 0 }
  figure.arrows.append(lanes.arrows(boxes, Crossing {
    y: fork_y + drop - 5,
    entry_x,
    entry_width: half,
  }))

  figure
}

// `x` is the left edge of the column's boxes, and the offsets are from there. The spine is the line
// of arrows down the column.
data Column {
  x: Int = 0,
  spine_offset: Int,
  side_offset: Int,
  side_width: Int,
  is_tucked: Bool = false,
}

fn Column.spine_x(self) -> Int { @x + @spine_offset }

// Above two or more groups there's room to spare for a side box.
const trunk_side_width = 220

// Returns the trunk, midway between the groups, and then the groups from left to right.
fn arrange_columns(plan: Diagram, style: Style, lanes: Lanes) -> List<Column> {
  most_leaving = plan.nodes.filter_map(node => node.side?.count).max() else 0
  roomy = Column {
    spine_offset: style.box_width / 2,
    side_offset: style.box_width + Font.body.width(most_leaving.with_commas()) + 16,
    side_width: trunk_side_width,
  }

  group = match style.sides {
    :beside(width) => Column { ..roomy, side_width: width }
    :tucked => Column {
      spine_offset: 14,
      side_offset: 28,
      side_width: style.box_width - 14,
      is_tucked: true,
    }
  }

  has_sides = plan.nodes.any(node => node.column != trunk and node.side is not none)
  width = if has_sides { group.side_offset + group.side_width } else { style.box_width }
  var gutter = 0
  for column in 2..=plan.group_count { gutter = max(gutter, lanes.width(column)) }
  pitch = width + column_gap + gutter

  middle = (plan.group_count - 1) * pitch / 2 + group.spine_offset
  shared = if plan.group_count > 1 {
    Column { ..roomy, x: middle - roomy.spine_offset }
  } else {
    group
  }

  var columns: List<Column> = [shared]
  for index in 0..plan.group_count { columns.push(Column { ..group, x: index * pitch }) }
  columns
}

fn Column.side_box(self, side: SideBox, source: Rect) -> (Panel, Arrow) {
  x = source.x + @side_offset
  if @is_tucked {
    from = Point { x: x + @side_width / 2, y: source.bottom() }
    to = Point { ..from, y: from.y + drop - 4 }
    arrow = Arrow { points: [from, to], count: count_below(from, side.count) }
    return (Panel.of_side_box(side, Point { x, y: to.y }, @side_width), arrow)
  }

  y = source.y + 24
  count = Label(
    side.count.with_commas(),
    :body,
    Point { x: (source.right() + x) / 2, y: y - 18 },
    :middle,
  )
  arrow = Arrow { points: [Point { x: source.right(), y }, Point { x, y }], count }
  (Panel.of_side_box(side, Point { x, y: source.y }, @side_width), arrow)
}

// An arrow to the next box down. One that leads into a group runs along the fork first.
fn descent(from: Point, to: Point, fork_y: Int, count: Int) -> Arrow {
  if not (from.y < fork_y < to.y) {
    return Arrow { points: [from, to], count: count_below(from, count) }
  }

  turn = Point { ..to, y: fork_y }
  Arrow { points: [from, Point { ..from, y: fork_y }, turn, to], count: count_below(turn, count) }
}

fn count_below(top: Point, count: Int) -> Label {
  Label(count.with_commas(), :body, Point { x: top.x + 6, y: top.y + 6 })
}
