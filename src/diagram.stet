// Turns the counts into the figure's boxes and links, on a grid of rows and columns.
part proofs/diagram

import ./cards { Card, SideBox, Tally }
import ./flow { Ending, Place, Route, Waypoint }
import ./stages { Stage }
import ./study { Study }

// The column of the stages that all groups share. The groups have the columns from 1 up.
pub const trunk = 0

// `waypoint` is the part of the flow that a node stands for. The top box is the start, if there are
// impossible histories to set aside there.
pub data Node { waypoint: Waypoint, row: Int, column: Int, card: Card, side: SideBox? }

// `from` and `to` are positions in the list of nodes.
pub data Link { from: Int, to: Int, count: Int, is_bypass: Bool }

// The nodes are sorted by column, and then by row. `last_shared` is the position of the trunk's
// last node, and also its row, since the trunk skips none.
pub type Diagram {
  pub readonly nodes: List<Node>,
  pub readonly links: List<Link>,
  pub readonly last_shared: Int,
  pub readonly row_count: Size,
  pub readonly group_count: Size,
  pub readonly omitted: Set<Stage>,
}
  // At every box, the printed households arriving equal those continuing, leaving or finishing.
  claim every at, node in @nodes {
    arriving(@links, at) == (if at == 0 { 0 } else { households(node) })
      and households(node) == continuing(@links, at) + stopping(node)
      and side_adds_up(node)
  }

  // No frame gives the same reason twice.
  claim every node in @nodes { cards.has_distinct_reasons(node.card.frame) }

spec fn arriving(links: [Link], at: Int) -> Int {
  links.sum(link => if link.to == at { link.count } else { 0 })
}

spec fn continuing(links: [Link], at: Int) -> Int {
  links.sum(link => if link.from == at { link.count } else { 0 })
}

spec fn households(node: Node) -> Int { node.card.arrived.count }

// Those that end in a box, and those that go to its side box.
spec fn stopping(node: Node) -> Int {
  Card { finished, no_later_record, did_not_return, .. } = node.card
  finished + no_later_record + did_not_return + (node.side?.count else 0)
}

spec fn side_adds_up(node: Node) -> Bool {
  if node.side is some(side) { side.count == cards.printed(side.lines) } else { true }
}

spec fn ending_at(found: Study, place: Place, ending: Ending) -> Int {
  flow.along(found.flow.counts, Route { from: :box(place), to: :end(ending) })
}

// A stage's box has the number that arrived and the number for each ending, and beside it is
// each reason for leaving from there, with its own number.
spec fn shows_its_counts(node: Node, found: Study) -> Bool {
  :box(place) = node.waypoint else return node.side?.count == found.impossible.size
  households(node) == flow.into(found.flow.counts, :box(place))
    and node.card.finished == ending_at(found, place, :finished)
    and node.card.no_later_record == ending_at(found, place, :no_later_record)
    and node.card.did_not_return == ending_at(found, place, :did_not_return)
    and every rank: Size {
      count = ending_at(found, place, :left(rank))
      if count > 0 { cards.gives_reason(node.side, found.ranking, rank, count) }
    }
}

// A screening or a round has its own heading, and households only finish at the last stage.
spec fn has_true_words(node: Node, found: Study) -> Bool {
  :box(place) = node.waypoint else return true
  cards.has_its_heading(node.card, place, found)
    and if place.stage == found.last_stage {
      node.card.no_later_record == 0
    } else {
      node.card.finished == 0
    }
}

spec fn shows_who_missed(node: Node, found: Study) -> Bool {
  :box(place) = node.waypoint else return node.card.frame is none
  cards.says_who_missed(node.card, place, found)
}

spec fn carries_its_count(link: Link, nodes: [Node], counts: Map<Route, Int>) -> Bool {
  nodes.get(link.from) is some(from)
    and nodes.get(link.to) is some(to)
    and counts.get(Route { from: from.waypoint, to: to.waypoint }) == link.count
}

pub fn Diagram.of(found: Study) -> Diagram {
  // The top box has every household.
  claim flow.out_of(found.flow.counts, :start) + found.impossible.size
    == if result.nodes.first() is some(top) { households(top) } else { 0 }

  // Each box that a household reached is there once, and each number is the flow's own.
  claim result.nodes.all_distinct(node => node.waypoint)
  claim every place: Place {
    if flow.into(found.flow.counts, :box(place)) > 0 {
      result.nodes.any(node => node.waypoint == :box(place))
    }
  }

  claim every node in result.nodes { shows_its_counts(node, found) }
  claim every node in result.nodes { has_true_words(node, found) }
  claim every node in result.nodes { shows_who_missed(node, found) }
  claim every link in result.links { carries_its_count(link, result.nodes, found.flow.counts) }

  // An omitted round has no box, and is passed on for the footnote.
  claim identical(result.omitted, found.omitted)
  claim every node in result.nodes {
    if node.waypoint is :box(place) {
      found.stages.get(place.stage) is some(stage) and not found.omitted.has(stage)
    }
  }

  // A stage has one row, whatever the group.
  claim every a in result.nodes {
    every b in result.nodes {
      if a.waypoint is :box(one) and b.waypoint is :box(other) and one.stage == other.stage {
        a.row == b.row
      }
    }
  }

  tallies = tally_boxes(found)
  proof all_start_at_the_doorstep(found)
  places = in_drawing_order(tallies)
  rows = Set.of(places.map(place => place.stage)).keys().sorted()
  groups = Set.of(places.filter_map(place => place.group)).keys()

  var nodes = List<Node>()
  if not found.impossible.is_empty() {
    possible = tallies.get(flow.doorstep)?.arrived else 0
    nodes.push(set_aside_node(possible, found.impossible.size))
  }

  first_row = nodes.size
  for at, place in places {
    invariant nodes.size == first_row + at
    invariant if first_row > 0 { nodes[0].waypoint == :start }
    invariant every index in 0..at { nodes[first_row + index].waypoint == :box(places[index]) }
    invariant every index in first_row..nodes.size {
      nodes[index].waypoint == :box(places[index - first_row])
    }

    invariant every node in nodes { stands_for(node, found) }
    invariant every node in nodes { shows_its_counts(node, found) }
    invariant every node in nodes { has_true_words(node, found) }
    invariant every node in nodes { shows_who_missed(node, found) }
    invariant every node in nodes { cards.has_distinct_reasons(node.card.frame) }
    invariant every node in nodes {
      if node.waypoint is :box(its) {
        node.row == first_row + rows.partition_point(stage => stage < its.stage)
      }
    }

    proof only_the_last_stage_finishes(found, place)
    nodes.push(Node {
      waypoint: :box(place),
      row: first_row + rows.partition_point(stage => stage < place.stage),
      column: if place.group is some(name) {
        1 + groups.partition_point(each => each < name)
      } else {
        trunk
      },
      card: Card.of(found, place, tallies[place]),
      side: cards.departures(found.ranking, tallies[place]),
    })
  }

  last_shared = nodes.count(node => node.column == trunk) - 1
  links = links_between(nodes, last_shared, found.flow.counts)
  prove nodes.all_distinct(node => node.waypoint)
  prove every place in places { has_node(nodes, :box(place)) }
  prove covers(nodes, found)
  prove every at, node in nodes {
    arriving(links, at) == (if at == 0 { 0 } else { households(node) })
      and households(node) == continuing(links, at) + stopping(node)
  } by {
    node_balances(nodes, found, at)
  }

  Diagram {
    nodes,
    links,
    last_shared,
    row_count: first_row + rows.size,
    group_count: groups.size,
    omitted: found.omitted,
  }
}

fn in_drawing_order(tallies: Map<Place, Tally>) -> List<Place> {
  proved require every place, _ in tallies { place.stage > 0 or place == flow.doorstep }
  claim result.all_distinct(place => place)
  claim every place: Place { result.has(place) == tallies.has(place) }
  claim if tallies.has(flow.doorstep) { result.first() == flow.doorstep }

  tallies.keys().sorted_by(place => (place.group else "", place.stage))
}

fn links_between(nodes: [Node], last_shared: Int, counts: Map<Route, Int>) -> List<Link> {
  proved require nodes.all_distinct(node => node.waypoint)
  claim every link in result { carries_its_count(link, nodes, counts) }
  claim every at, node in nodes {
    arriving(result, at) == drawn_into(counts.entry_list(), nodes, node.waypoint)
      and continuing(result, at) == drawn_out_of(counts.entry_list(), nodes, node.waypoint)
  }

  var node_at = Map<Waypoint, Int>(), links = List<Link>()
  for at, node in nodes {
    invariant every index in 0..at { node_at.get(nodes[index].waypoint) == index }
    invariant every waypoint, index in node_at {
      0 <= index < at and nodes[index].waypoint == waypoint
    }

    node_at[node.waypoint] = at
  }

  entries = counts.entry_list()
  for done, entry in entries {
    invariant every link in links { carries_its_count(link, nodes, counts) }
    invariant every at, node in nodes {
      arriving(links, at) == drawn_into(entries[..done], nodes, node.waypoint)
        and continuing(links, at) == drawn_out_of(entries[..done], nodes, node.waypoint)
    }

    (route, count) = (entry.key, entry.value)
    (some(from), some(to)) = (node_at.get(route.from), node_at.get(route.to)) else continue
    above = if nodes[to - 1].column == nodes[to].column { to - 1 } else { last_shared }
    links.push(Link { from, to, count, is_bypass: from != above })
  }

  links.sort_by(link => (link.from, link.to))
  links
}

fn tally_boxes(found: Study) -> Map<Place, Tally> {
  claim result.is_empty() or result.has(flow.doorstep)
  claim every place: Place {
    every ending: Ending {
      tallied_in(result, place, ending) == ending_at(found, place, ending)
    }
  }

  claim every place: Place {
    arrived_in(result, place) == flow.into(found.flow.counts, :box(place))
      and ended_in(result, place) == ended_at(found.flow.counts.entry_list(), place)
  }

  claim every place, _ in result { place.stage > 0 or place == flow.doorstep }

  var tallies = Map<Place, Tally>()
  proof all_start_at_the_doorstep(found)
  entries = found.flow.counts.entry_list()
  for done, entry in entries {
    invariant done > 0 or tallies.is_empty()
    invariant every place: Place {
      every ending: Ending {
        tallied_in(tallies, place, ending)
          == on_route(entries[..done], Route { from: :box(place), to: :end(ending) })
      }
    }

    invariant every place: Place {
      arrived_in(tallies, place) == arrived_at(entries[..done], place)
        and ended_in(tallies, place) == ended_at(entries[..done], place)
    }

    invariant every place, _ in tallies { place.stage > 0 or place == flow.doorstep }

    (route, count) = (entry.key, entry.value)
    match (route.from, route.to) {
      (_, :box(place)) => tallies.get_or_insert(place, Tally {}).arrived += count
      (:box(place), :end(:finished)) => tallies.get_or_insert(place, Tally {}).finished += count
      (:box(place), :end(:no_later_record)) =>
        tallies.get_or_insert(place, Tally {}).no_later_record += count
      (:box(place), :end(:did_not_return)) =>
        tallies.get_or_insert(place, Tally {}).did_not_return += count
      (:box(place), :end(:left(rank))) =>
        tallies.get_or_insert(place, Tally {}).left.get_or_insert(rank, 0) += count
      else => panic("every journey passes through a box")
    }
  }

  prove every route: Route {
    on_route(entries, route) == flow.along(found.flow.counts, route)
  } by {
    adds_up_to_its_count(found.flow.counts, route)
  }

  prove arrived_in(tallies, flow.doorstep) == flow.into(found.flow.counts, :box(flow.doorstep))
  tallies
}

// Households with impossible histories were approached too, so the figure accounts for them first.
fn set_aside_node(possible: Int, impossible: Int) -> Node {
  Node {
    waypoint: :start,
    row: 0,
    column: trunk,
    card: cards.all_households(possible + impossible),
    side: cards.set_aside(impossible),
  }
}
