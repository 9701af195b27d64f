// Why a list of a household's boxes takes just the routes that its history does.
part of journeys

spec fn lists_boxes(places: [Place], visits: [Visit], order: Order) -> Bool {
  places.first() == flow.doorstep
    and is_in_order(places)
    and (every place in places { was_at(visits, order, place) })
    and every visit in visits {
      if order.positions.has(visit.stage) {
        any place in places { order.positions.get(visit.stage) == place.stage }
      }
    }
}

spec fn is_journey_of(journey: Journey, record: History, design: Design, last_stage: Int) -> Bool {
  lists_boxes(journey.places, record.visits, design.shown)
    and ends_with(
      record,
      design,
      journey.places[journey.places.size - 1].stage,
      last_stage,
      journey.ending,
    )
}

spec fn is_step(journey: Journey, step: Int, route: Route) -> Bool {
  flow.waypoint_after(journey, step) == route.from
    and flow.waypoint_after(journey, step + 1) == route.to
}

proof fn no_step_is_missing(
  journey: Journey,
  record: History,
  design: Design,
  last_stage: Int,
  route: Route,
) {
  require is_journey_of(journey, record, design, last_stage),
    takes(record, design, last_stage, route)
  claim any step in 0..journey.places.size + 1 { is_step(journey, step, route) }
}

proof fn takes_its_routes(
  journey: Journey,
  record: History,
  design: Design,
  last_stage: Int,
  route: Route,
) {
  require is_journey_of(journey, record, design, last_stage)
  claim flow.times_taken(journey, journey.places.size + 1, route)
    == Int(takes(record, design, last_stage, route))

  if takes(record, design, last_stage, route) {
    no_step_is_missing(journey, record, design, last_stage, route)
  }
}
