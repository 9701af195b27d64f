// Routes the households that missed a stage. A bypass leaves a box on the left, and runs down a
// lane to the box where they return. One that leads from the shared stages into a group crosses
// over in a channel of its own below the fork, and comes in from above.
import ./diagram { Diagram, Link, trunk }
import ./drawing { Arrow, Label, Panel, Point }
import ./typeset { Font }

// The distance between neighboring level stretches.
const spacing = 9

// Lane 0 is nearest to the boxes.
data Bypass { link: Link, column: Int, lane: Int, crosses: Bool }

// `all` is sorted by lane. `widths` has each lane's width, by column.
pub type Lanes { all: List<Bypass>, widths: List<List<Int>> }

// Short bypasses choose first, so that one within another's span runs inside it and they don't
// cross.
pub fn Lanes.of(plan: Diagram) -> Lanes {
  nodes = plan.nodes
  links = plan.links
    .filter(link => link.is_bypass)
    .sorted_by(link => (nodes[link.to].row - nodes[link.from].row, link.from, -link.to))

  var all = List<Bypass>(), widths = List.filled(plan.group_count + 1, List<Int>())
  var taken = Set<(Int, Int, Int)>()
  for link in links {
    (column, top, bottom) = (nodes[link.from].column, nodes[link.from].row, nodes[link.to].row)
    rows = List.filled_by(bottom - top, offset => top + offset)
    var lane = 0
    while rows.any(row => taken.has((column, lane, row))) { lane += 1 }
    for row in rows { taken.add((column, lane, row)) }

    edit lanes = widths[column]
    if lane == lanes.size { lanes.push(0) }
    lanes[lane] = max(lanes[lane], Font.body.width(link.count.with_commas()) + 12)
    all.push(Bypass { link, column, lane, crosses: nodes[link.to].column != column })
  }

  all.sort_by(bypass => bypass.lane)
  Lanes { all, widths }
}

// The room between a box and its first lane, for an arrow's head.
const arrowhead_room = 6

// The width to keep free on the left of a column.
pub fn Lanes.width(self, column: Int) -> Int {
  if @widths[column].is_empty() { 0 } else { arrowhead_room + @widths[column].sum() }
}

// The height that a box needs for the bypasses on its left edge.
pub fn Lanes.edge_height(self, node: Int) -> Int { (@ports(node).size + 1) * spacing }

pub fn Lanes.channels_height(self) -> Int { @all.count(bypass => bypass.crosses) * spacing }

// The bypasses on a box's left edge, from the top, in the order in which none of them cross there.
fn Lanes.ports(self, node: Int) -> List<Bypass> {
  @all.filter(bypass => bypass.link.to == node and not bypass.crosses)
    + @all.filter(bypass => bypass.link.from == node).reversed()
}

// Where the channels begin, and the part of a group's top edge that they may lead to.
pub data Crossing { y: Int, entry_x: Int, entry_width: Int }

pub fn Lanes.arrows(self, boxes: Map<Int, Panel>, crossing: Crossing) -> List<Arrow> {
  crossers = @all.filter(bypass => bypass.crosses)
  @all.map(bypass => {
    Link { from, to, count, .. } = bypass.link
    (source, target) = (boxes[from].area, boxes[to].area)

    // Lanes that pass the fork stay to the left of the first group, whose boxes start at 0.
    edge = if bypass.column == trunk and not crossers.is_empty() { 0 } else { source.x }
    widths = @widths[bypass.column]
    x = edge - arrowhead_room - widths[..bypass.lane].sum() - widths[bypass.lane] / 2

    exit_y = source.y + share(boxes[from].port_height(), @ports(from), bypass)
    var points: List<Point> = [Point { x: source.x, y: exit_y }, Point { x, y: exit_y }]
    if crossers.find(bypass) is some(channel) {
      y = crossing.y + channel * spacing
      entering = crossers.filter(other => other.link.to == to).reversed()
      entry_x = target.x + crossing.entry_x + share(crossing.entry_width, entering, bypass)
      points.extend([Point { x, y }, Point { x: entry_x, y }, Point { x: entry_x, y: target.y }])
    } else {
      y = target.y + share(boxes[to].port_height(), @ports(to), bypass)
      points.extend([Point { x, y }, Point { x: target.x, y }])
    }

    // Nothing runs across the lanes just below a box.
    label = Label(count.with_commas(), :body, Point { x, y: source.bottom() + 8 }, :middle)
    Arrow { points, count: label, is_bypass: true }
  })
}

// Spreads some bypasses evenly along an edge, and returns the offset of one of them.
fn share(length: Int, sharing: [Bypass], bypass: Bypass) -> Int {
  position = sharing.find(bypass) else panic("the bypass is one of those that share the edge")
  length * (position + 1) / (sharing.size + 1)
}
