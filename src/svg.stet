// Writes a page as SVG. It uses plain attributes and no markers or styles, which some publishers'
// tools drop.
import markup
import ./cards { Role }
import ./drawing { Arrow, Frame, Label, Panel, Point }
import ./page { Page }

const ink = "#1c2733"
const route_color = "#3d4f63"
const bypass_color = "#a34a00"
const missed_color = "#5b3f86"

data Paint { fill: Str, stroke: Str, dashes: Str = "none" }

table paint(role: Role) -> Paint {
  :stage      => Paint { fill: "#e6eff8", stroke: "#2f5d8a" }
  :departures => Paint { fill: "#f6f6f3", stroke: "#85898c" }
  :set_aside  => Paint { fill: "#fff5f4", stroke: "#a8322b", dashes: "2 2" }
}

pub fn render(finished: Page) -> Text {
  page.Sheet { width, height } = finished.sheet
  page.Placement { scale, origin } = finished.placement
  name = if finished.title.is_empty() { "Participant flow" } else { finished.title[..] }

  // Bypasses go underneath, so that a direct route is never broken where they cross it.
  arrows = finished.figure.arrows.sorted_by(arrow => not arrow.is_bypass)
  document: Html = """
    <svg xmlns="http://www.w3.org/2000/svg" width="{width}pt" height="{height}pt" viewBox="0 0 {width} {height}">
    <title>{name}</title>
    <rect width="{width}" height="{height}" fill="white"/>
    <g transform="translate({thousandths(origin.x)} {thousandths(origin.y)}) scale({thousandths(scale)})" font-family="Arial, Helvetica, 'Liberation Sans', sans-serif">
    {arrows.map(route)}{finished.figure.panels.map(box)}{finished.figure.captions.map(label => words(label, ink))}</g>
    </svg>

    """
  document.xml()
}

fn thousandths(amount: Int) -> Text { (F64(amount) / 1000.0).to_fixed(3) }

fn box(panel: Panel) -> Html {
  drawing.Rect { x, y, width, height } = panel.area
  colors = paint(panel.role)
  frame: Html = if panel.frame is some(missed) { missed_frame(missed) } else { "" }
  """
    <g class="{panel.role.name}">
    <rect x="{x}" y="{y}" width="{width}" height="{height}" rx="3" fill="{colors.fill}" stroke="{colors.stroke}" stroke-dasharray="{colors.dashes}"/>
    {panel.labels.map(label => words(label, ink))}{frame}</g>

    """
}

fn missed_frame(frame: Frame) -> Html {
  drawing.Rect { x, y, width, height } = frame.area
  """
    <rect class="missed" x="{x}" y="{y}" width="{width}" height="{height}" rx="2" fill="white" stroke="{missed_color}" stroke-width="0.8"/>
    {frame.labels.map(label => words(label, missed_color))}
    """
}

fn words(label: Label, color: Str) -> Html {
  area = label.area
  x = match label.anchor {
    :start => area.x
    :middle => area.x + area.width / 2
    :end | :start_on_right => area.right()
  }

  baseline = area.y + label.font.size - 1
  weight = if label.font.is_bold { "bold" } else { "normal" }
  (anchor, direction): (Str, Str?) = if label.anchor == :start_on_right {
    ("start", "rtl")
  } else {
    (label.anchor.name, none)
  }

  """
    <text x="{x}" y="{baseline}" font-size="{label.font.size}" font-weight="{weight}" text-anchor="{anchor}" direction="{direction}" fill="{color}">{label.text}</text>

    """
}

const head_length = 7
const head_half_width = 3
const corner_radius = 5

fn route(arrow: Arrow) -> Html {
  (line, head) = (line_path(arrow), head_path(arrow.points))
  if not arrow.is_bypass {
    return """
      <g class="route">
      <path d="{line}" fill="none" stroke="{route_color}" stroke-width="1.3"/>
      <path d="{head}" fill="{route_color}"/>
      {words(arrow.count, ink)}</g>

      """
  }

  // The white line underneath makes a crossing look like a bridge, and not like a junction.
  area = arrow.count.area
  """
    <g class="bypass">
    <path d="{line}" fill="none" stroke="white" stroke-width="6"/>
    <path d="{line}" fill="none" stroke="{bypass_color}" stroke-width="1.3" stroke-dasharray="5 2"/>
    <path d="{head}" fill="{bypass_color}"/>
    <rect x="{area.x - 4}" y="{area.y - 1}" width="{area.width + 8}" height="{area.height + 2}" rx="6" fill="white" stroke="{bypass_color}" stroke-width="0.8"/>
    {words(arrow.count, bypass_color)}</g>

    """
}

// The line stops inside the head, so that it doesn't blunt the tip.
fn line_path(arrow: Arrow) -> Text {
  points = arrow.points
  last = points.size - 1
  var path = "M{pair(points[0])}"
  for at in 1..last {
    corner = points[at]
    if arrow.is_bypass {
      before = toward(corner, points[at - 1], corner_radius)
      after = toward(corner, points[at + 1], corner_radius)
      path.add(" L{pair(before)} Q{pair(corner)} {pair(after)}")
    } else {
      path.add(" L{pair(corner)}")
    }
  }

  "{path} L{pair(toward(points[last], points[last - 1], head_length - 1))}"
}

fn head_path(points: [Point]) -> Text {
  tip = points[points.size - 1]
  base = toward(tip, points[points.size - 2], head_length)
  (dx, dy) = if base.x == tip.x { (head_half_width, 0) } else { (0, head_half_width) }
  "M{pair(tip)} L{base.x + dx},{base.y + dy} L{base.x - dx},{base.y - dy} Z"
}

fn toward(from: Point, to: Point, distance: Int) -> Point {
  Point {
    x: from.x + (to.x - from.x).sign() * distance,
    y: from.y + (to.y - from.y).sign() * distance,
  }
}

fn pair(point: Point) -> Text { "{point.x},{point.y}" }
