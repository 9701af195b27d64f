// Why the boxes and links balance, given that the flow does.
part of diagram

spec fn ended_at(entries: [MapEntry<Route, Int>], place: Place) -> Int {
  entries.sum(entry => if entry.key.from == :box(place) and entry.key.to is :end(_) {
    entry.value
  } else {
    0
  })
}

spec fn arrived_at(entries: [MapEntry<Route, Int>], place: Place) -> Int {
  entries.sum(entry => if entry.key.to == :box(place) { entry.value } else { 0 })
}

spec fn arrived_in(tallies: Map<Place, Tally>, place: Place) -> Int {
  if tallies.get(place) is some(tally) { tally.arrived } else { 0 }
}

spec fn ended_in(tallies: Map<Place, Tally>, place: Place) -> Int {
  if tallies.get(place) is some(tally) {
    tally.finished + tally.no_later_record + tally.did_not_return + tally.left.values().sum()
  } else {
    0
  }
}

spec fn has_node(nodes: [Node], waypoint: Waypoint) -> Bool {
  any node in nodes { node.waypoint == waypoint }
}

spec fn drawn_into(entries: [MapEntry<Route, Int>], nodes: [Node], waypoint: Waypoint) -> Int {
  entries.sum(entry => if entry.key.to == waypoint and has_node(nodes, entry.key.from) {
    entry.value
  } else {
    0
  })
}

spec fn drawn_out_of(entries: [MapEntry<Route, Int>], nodes: [Node], waypoint: Waypoint) -> Int {
  entries.sum(entry => if entry.key.from == waypoint and has_node(nodes, entry.key.to) {
    entry.value
  } else {
    0
  })
}

spec fn stands_for(node: Node, found: Study) -> Bool {
  counts = found.flow.counts
  side_adds_up(node) and match node.waypoint {
    :start => households(node) == flow.out_of(counts, :start) + found.impossible.size
      and stopping(node) == found.impossible.size
    :box(place) => households(node) == flow.into(counts, :box(place))
      and stopping(node) == ended_at(counts.entry_list(), place)
    :end(_) => false
  }
}

spec fn covers(nodes: [Node], found: Study) -> Bool {
  nodes.all_distinct(node => node.waypoint)
    and (every node in nodes { stands_for(node, found) })
    and (every place: Place {
      if flow.into(found.flow.counts, :box(place)) > 0 { has_node(nodes, :box(place)) }
    })
    and every at, node in nodes {
      (at == 0)
        == (node.waypoint == :start
          or (node.waypoint == :box(flow.doorstep) and not has_node(nodes, :start)))
    }
}

proof fn boxes_are_reached(counted: flow.Flow, at: Int) {
  require 0 <= at < counted.counts.size

  spec entries = counted.counts.entry_list()
  claim flow.into(counted.counts, entries[at].key.to) > 0
  claim if entries[at].key.from is :box(place) { flow.into(counted.counts, :box(place)) > 0 }
}

proof fn all_start_at_the_doorstep(found: Study) {
  claim flow.out_of(found.flow.counts, :start) == flow.into(found.flow.counts, :box(flow.doorstep))
}

proof fn only_the_last_stage_finishes(found: Study, place: Place) {
  claim if place.stage == found.last_stage {
    ending_at(found, place, :no_later_record) == 0
  } else {
    ending_at(found, place, :finished) == 0
  }
}

proof fn node_balances(nodes: [Node], found: Study, at: Int) {
  require covers(nodes, found), 0 <= at < nodes.size

  spec entries = found.flow.counts.entry_list()
  claim drawn_into(entries, nodes, nodes[at].waypoint)
    == if at == 0 { 0 } else { households(nodes[at]) }
  claim households(nodes[at])
    == drawn_out_of(entries, nodes, nodes[at].waypoint) + stopping(nodes[at])

  prove every index, entry in entries {
    (if entry.key.to is :box(_) { has_node(nodes, entry.key.to) })
      and (if entry.key.from is :box(_) { has_node(nodes, entry.key.from) })
  } by {
    boxes_are_reached(found.flow, index)
  }

  prove every entry in entries { study.leads_onward(entry.key) }
  prove every entry in entries { has_node(nodes, entry.key.to) == (entry.key.to is :box(_)) }
  if nodes[at].waypoint is :box(place) {
    prove flow.out_of(found.flow.counts, :box(place))
      == drawn_out_of(entries, nodes, :box(place)) + ended_at(entries, place)
  }
}

spec fn on_route(entries: [MapEntry<Route, Int>], route: Route) -> Int {
  entries.sum(entry => if entry.key == route { entry.value } else { 0 })
}

proof fn adds_up_to_its_count(counts: Map<Route, Int>, route: Route) {
  claim on_route(counts.entry_list(), route) == flow.along(counts, route)
}

spec fn tallied(tally: Tally, ending: Ending) -> Int {
  match ending {
    :finished => tally.finished
    :no_later_record => tally.no_later_record
    :did_not_return => tally.did_not_return
    :left(rank) => tally.left.get(rank) else 0
  }
}

spec fn tallied_in(tallies: Map<Place, Tally>, place: Place, ending: Ending) -> Int {
  if tallies.get(place) is some(tally) { tallied(tally, ending) } else { 0 }
}
