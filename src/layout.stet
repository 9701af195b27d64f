// Gives each box its position, and joins the boxes with arrows.
import ./bypasses { Crossing, Lanes }
import ./diagram { Diagram, Side, trunk }
import ./drawing { Arrow, Drawing, Label, Panel, Point, Rect }
import ./typeset { Font }

pub data Style { box_width: Int, side_width: Int }

const column_gap = 18
const clearance = 10

// The height that an arrow needs for its count and its head.
const drop = 30

pub fn draw(plan: Diagram, style: Style) -> Drawing {
  column = Column.of(plan, style)
  lanes = Lanes.of(plan)
  var gutter = 0
  for group in 2..=plan.group_count { gutter = max(gutter, lanes.width(group)) }
  pitch = column.width + column_gap + gutter

  var members = List.filled(plan.row_count, List<Int>())
  for index, node in plan.nodes { members[node.row].push(index) }

  var figure = Drawing { panels: [], arrows: [] }, boxes = Map<Int, Rect>(), y = 0, fork_y = 0
  last_shared = plan.nodes.count(node => node.column == trunk) - 1
  for row, indexes in members {
    panels = indexes.map(index => {
      node = plan.nodes[index]
      x = if node.column == trunk {
        max(plan.group_count - 1, 0) * pitch / 2
      } else {
        (node.column - 1) * pitch
      }

      Panel(node.card, Point { x, y }, style.box_width)
    })

    var height = 0
    for at, index in indexes {
      height = max(height, max(panels[at].area.height, lanes.edge_height(index)))
    }

    var next_y = y + height + drop
    for at, index in indexes {
      area = Rect { ..panels[at].area, height }
      boxes[index] = area
      figure.panels.push(Panel { ..panels[at], area })
      if plan.nodes[index].side is some(side) {
        (panel, arrow) = column.side_box(side, area)
        next_y = max(next_y, panel.area.bottom() + clearance)
        figure.panels.push(panel)
        figure.arrows.push(arrow)
      }
    }

    y = next_y
    if row == last_shared and (plan.group_count > 1 or lanes.channels_height() > 0) {
      fork_y = y
      y += drop + lanes.channels_height()
    }
  }

  for link in plan.links {
    if link.is_bypass { continue }
    figure.arrows.push(column.descent(boxes[link.from], boxes[link.to], fork_y, link.count))
  }

  crossing = Crossing { y: fork_y + drop - 5, entry_x: 0, entry_width: column.spine }
  figure.arrows.append(lanes.arrows(boxes, crossing))
  figure
}

// Distances from the left edge of a column's boxes. The spine is the line of arrows down it.
data Column { spine: Int, side_x: Int, side_width: Int, width: Int }

fn Column.of(plan: Diagram, style: Style) -> Column {
  most_leaving = plan.nodes.filter_map(node => node.side?.count).max() else 0
  side_x = style.box_width + Font.body.width(most_leaving.with_commas()) + 16
  has_sides = plan.nodes.any(node => node.column != trunk and node.side is not none)
  width = if has_sides { side_x + style.side_width } else { style.box_width }
  Column { spine: style.box_width / 2, side_x, side_width: style.side_width, width }
}

fn Column.side_box(self, side: Side, source: Rect) -> (Panel, Arrow) {
  panel = Panel(side.card, Point { x: source.x + @side_x, y: source.y }, @side_width)
  from = Point { x: source.right(), y: source.y + 24 }
  to = Point { ..from, x: panel.area.x }
  count = Label(
    side.count.with_commas(),
    :body,
    Point { x: (from.x + to.x) / 2, y: from.y - 18 },
    :middle,
  )
  (panel, Arrow { points: [from, to], count })
}

// An arrow to the next box down. One that leads into a group runs along the fork first.
fn Column.descent(self, source: Rect, target: Rect, fork_y: Int, count: Int) -> Arrow {
  from = Point { x: source.x + @spine, y: source.bottom() }
  to = Point { x: target.x + @spine, y: target.y }
  if not (from.y < fork_y < to.y) {
    return Arrow { points: [from, to], count: count_below(from, count) }
  }

  turn = Point { ..to, y: fork_y }
  Arrow { points: [from, Point { ..from, y: fork_y }, turn, to], count: count_below(turn, count) }
}

fn count_below(top: Point, count: Int) -> Label {
  Label(count.with_commas(), :body, Point { x: top.x + 6, y: top.y + 6 })
}
