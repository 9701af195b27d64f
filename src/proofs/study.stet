// Why a list of a household's boxes takes just the routes that its history does.
part of study

spec fn lists_boxes(places: [Place], visits: [Visit], order: Order) -> Bool {
  places.first() == flow.doorstep
    and is_in_order(places)
    and (every place in places { was_at(visits, order, place) })
    and every visit in visits {
      any place in places { order.positions.get(visit.stage) == place.stage }
    }
}

spec fn is_journey_of(journey: Journey, record: History, design: Design) -> Bool {
  lists_boxes(journey.places, record.visits, design.order)
    and ends_with(record.departures, design.ranking, journey.ending)
}

proof fn has_each_box(places: [Place], visits: [Visit], order: Order, place: Place) {
  require lists_boxes(places, visits, order)
  claim places.has(place) == was_at(visits, order, place)
}

proof fn counts_a_box_once(places: [Place], place: Place) {
  require is_in_order(places)
  claim places.count(each => each == place) == Int(places.has(place))

  if places.size > 0 { counts_a_box_once(places[..places.size - 1], place) }
}

proof fn has_one_ending(departures: [Departure], ranking: [Text], a: Ending, b: Ending) {
  require ends_with(departures, ranking, a), ends_with(departures, ranking, b)
  claim a == b
}

spec fn is_step(journey: Journey, step: Int, route: Route) -> Bool {
  flow.point_after(journey, step) == route.from and flow.point_after(journey, step + 1) == route.to
}

proof fn takes_a_route_once(journey: Journey, steps: Int, route: Route) {
  require is_in_order(journey.places), 0 <= steps <= journey.places.size + 1
  claim flow.times_taken(journey, steps, route)
    == Int(any step in 0..steps { is_step(journey, step, route) })

  if steps > 0 {
    takes_a_route_once(journey, steps - 1, route)
    prove flow.times_taken(journey, steps, route)
      == flow.times_taken(journey, steps - 1, route) + Int(is_step(journey, steps - 1, route))
    prove every step in 0..steps - 1 {
      flow.point_after(journey, step) != flow.point_after(journey, steps - 1)
    }
  }
}

proof fn each_step_was_taken(
  journey: Journey,
  record: History,
  design: Design,
  step: Int,
  route: Route,
) {
  require is_journey_of(journey, record, design), 0 <= step <= journey.places.size
  require is_step(journey, step, route)
  claim takes(record, design, route)
}

proof fn no_step_is_missing(journey: Journey, record: History, design: Design, route: Route) {
  require is_journey_of(journey, record, design), takes(record, design, route)
  claim any step in 0..journey.places.size + 1 { is_step(journey, step, route) }

  places = journey.places
  if route.from is :box(from) {
    has_each_box(places, record.visits, design.order, from)
    if places.find(from) is some(at) {
      if route.to is :box(to) {
        has_each_box(places, record.visits, design.order, to)
        prove at + 1 < places.size
        prove was_at(record.visits, design.order, places[at + 1])
        prove places[at + 1].stage <= to.stage
        prove places[at + 1] == to
      }

      if route.to is :end(ending) {
        has_one_ending(record.departures, design.ranking, ending, journey.ending)
        prove if at + 1 < places.size { was_at(record.visits, design.order, places[at + 1]) }
        prove at + 1 == places.size
      }

      prove is_step(journey, at + 1, route)
    }
  } else {
    prove is_step(journey, 0, route)
  }
}

proof fn takes_its_routes(journey: Journey, record: History, design: Design, route: Route) {
  require is_journey_of(journey, record, design)
  claim flow.times_taken(journey, journey.places.size + 1, route)
    == Int(takes(record, design, route))

  takes_a_route_once(journey, journey.places.size + 1, route)
  if takes(record, design, route) { no_step_is_missing(journey, record, design, route) }
  prove every step in 0..journey.places.size + 1 {
    if is_step(journey, step, route) { takes(record, design, route) }
  } by {
    each_step_was_taken(journey, record, design, step, route)
  }
}
