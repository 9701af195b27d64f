// Turns the counts into the figure's boxes, words and links, on a grid of rows and columns.
import ./flow { Place, Point, Route }
import ./study { Study }

pub data Line { text: Text, count: Int? = none }
pub type Role = stage | departures | set_aside

// The first line is the heading.
pub data Card { role: Role, lines: List<Line> }

// The column of the stages that all groups share. The groups have the columns from 1 up.
pub const trunk = 0

pub data Side { card: Card, count: Int }

// `point` is the part of the flow that a node stands for. The top box is the start, if there are
// impossible histories to set aside there.
pub data Node { point: Point, row: Int, column: Int, card: Card, side: Side? }

// `from` and `to` are positions in the list of nodes.
pub data Link { from: Int, to: Int, count: Int, is_bypass: Bool }

// The nodes are sorted by column, and then by row.
pub data Diagram { nodes: List<Node>, links: List<Link>, row_count: Size, group_count: Size }

// What became of the households at one box. `left` is by the reason's rank.
data Tally { arrived: Int = 0, finished: Int = 0, left: Map<Size, Int> = Map() }

pub fn Diagram.of(found: Study) -> Diagram {
  tallies = tally_boxes(found)
  places = tallies.keys().sorted_by(place => (place.group else "", place.stage))
  rows = Set.of(places.map(place => place.stage)).keys().sorted()
  groups = Set.of(places.filter_map(place => place.group)).keys()

  var nodes = List<Node>()
  if not found.impossible.is_empty() {
    possible = tallies.get(flow.doorstep)?.arrived else 0
    nodes.push(set_aside_node(possible, found.impossible.size))
  }

  first_row = nodes.size
  for at, place in places {
    is_last =
      at == places.size - 1 or (place.group is not none and places[at + 1].group != place.group)
    nodes.push(Node {
      point: :box(place),
      row: first_row + rows.partition_point(stage => stage < place.stage),
      column: if place.group is some(name) {
        1 + groups.partition_point(each => each < name)
      } else {
        trunk
      },
      card: stage_card(found, place, tallies[place], is_last),
      side: departures(found.ranking, tallies[place]),
    })
  }

  links = links_between(nodes, found.flow.counts)
  Diagram { nodes, links, row_count: first_row + rows.size, group_count: groups.size }
}

fn links_between(nodes: [Node], counts: Map<Route, Int>) -> List<Link> {
  var node_at = Map<Point, Int>(), links = List<Link>()
  for at, node in nodes { node_at[node.point] = at }

  last_shared = nodes.count(node => node.column == trunk) - 1
  for route, count in counts {
    (some(from), some(to)) = (node_at.get(route.from), node_at.get(route.to)) else continue
    above = if nodes[to - 1].column == nodes[to].column { to - 1 } else { last_shared }
    links.push(Link { from, to, count, is_bypass: from != above })
  }

  links.sort_by(link => (link.from, link.to))
  links
}

fn tally_boxes(found: Study) -> Map<Place, Tally> {
  var tallies = Map<Place, Tally>()
  for route, count in found.flow.counts {
    match (route.from, route.to) {
      (_, :box(place)) => tallies.get_or_insert(place, Tally {}).arrived += count
      (:box(place), :end(:finished)) => tallies.get_or_insert(place, Tally {}).finished = count
      (:box(place), :end(:left(rank))) => tallies.get_or_insert(place, Tally {}).left[rank] = count
      else => panic("every journey passes through a box")
    }
  }

  tallies
}

// Households with impossible histories were approached too, so the figure accounts for them first.
fn set_aside_node(possible: Int, impossible: Int) -> Node {
  lines: List<Line> = [
    Line { text: "All households" },
    Line { text: "Approached", count: possible + impossible },
  ]
  side_lines: List<Line> = [
    Line { text: "Set aside" },
    Line { text: "Impossible history, listed separately", count: impossible },
  ]
  Node {
    point: :start,
    row: 0,
    column: trunk,
    card: Card { role: :stage, lines },
    side: Side { card: Card { role: :set_aside, lines: side_lines }, count: impossible },
  }
}

fn stage_card(found: Study, place: Place, tally: Tally, is_last: Bool) -> Card {
  stage = found.stages[place.stage]
  (heading, verb): (Text, Str) = match stage.kind {
    :approached if found.impossible.is_empty() => ("All households", stage.kind.verb)
    :approached => ("Usable histories", "Households")
    :assigned => (place.group else panic("an assignment has a group"), stage.kind.verb)
    :screened | :interviewed => (stage.title(), stage.kind.verb)
  }

  var lines: List<Line> = [Line { text: heading }, Line { text: verb, count: tally.arrived }]
  if tally.finished > 0 {
    lines.push(Line {
      text: if is_last { "Finished here" } else { "No later record" },
      count: tally.finished,
    })
  }

  Card { role: :stage, lines }
}

fn departures(ranking: [Text], tally: Tally) -> Side? {
  if tally.left.is_empty() { return none }
  var lines: List<Line> = [Line { text: "Left the study" }]
  for rank in tally.left.keys().sorted() {
    lines.push(Line { text: ranking[rank], count: tally.left[rank] })
  }

  Side { card: Card { role: :departures, lines }, count: tally.left.values().sum() }
}
