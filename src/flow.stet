// Counts the households on each route through the study.

// A box in the figure. `stage` is a position in the study's order, and there's no group before the
// assignment.
pub data Place { stage: Size, group: Text? }

// The box of the approach, where every household starts.
pub const doorstep = Place { stage: 0, group: none }

// `left` holds the rank of the reason that the household is counted under.
pub type Ending = finished | no_later_record | did_not_return | left(Size)

// One household's way through the study.
pub data Journey { places: List<Place>, ending: Ending }

pub type Waypoint = start | box(Place) | end(Ending)
pub data Route { from: Waypoint, to: Waypoint }

pub type Flow { pub readonly counts: Map<Route, Int> }
  // At every box, the households arriving equal those continuing, leaving or finishing there.
  claim every place: Place { into(@counts, :box(place)) == out_of(@counts, :box(place)) }
  claim are_positive(@counts)

pub spec fn are_positive(counts: Map<Route, Int>) -> Bool {
  every _, count in counts { count > 0 }
}

pub spec fn into(counts: Map<Route, Int>, waypoint: Waypoint) -> Int {
  counts.entry_list().sum(entry => if entry.key.to == waypoint { entry.value } else { 0 })
}

pub spec fn out_of(counts: Map<Route, Int>, waypoint: Waypoint) -> Int {
  counts.entry_list().sum(entry => if entry.key.from == waypoint { entry.value } else { 0 })
}

pub spec fn along(counts: Map<Route, Int>, route: Route) -> Int { counts.get(route) else 0 }

pub spec fn waypoint_after(journey: Journey, steps: Int) -> Waypoint {
  if steps <= 0 { return :start }
  if steps <= journey.places.size { :box(journey.places[steps - 1]) } else { :end(journey.ending) }
}

// How many of a journey's first steps take this route.
pub spec fn times_taken(journey: Journey, steps: Int, route: Route) -> Int {
  range_list(0, steps).count(step => {
    waypoint_after(journey, step) == route.from and waypoint_after(journey, step + 1) == route.to
  })
}

pub spec fn travelers(journeys: [Journey], route: Route) -> Int {
  journeys.sum(journey => times_taken(journey, journey.places.size + 1, route))
}

pub fn Flow.of(journeys: [Journey]) -> Flow {
  claim every route: Route { along(result.counts, route) == travelers(journeys, route) }

  // Each household starts once, ends once in its own way, and is counted just where it has been.
  claim out_of(result.counts, :start) == journeys.size
  claim every ending: Ending {
    into(result.counts, :end(ending)) == journeys.count(journey => journey.ending == ending)
  }

  claim every place: Place {
    into(result.counts, :box(place))
      == journeys.sum(journey => journey.places.count(each => each == place))
  }

  var counts = Map<Route, Int>()
  for journey in journeys { add_journey(edit counts, journey) }

  Flow { counts }
}

pub fn Flow.boxes(self) -> Set<Place> {
  claim every place: Place { result.has(place) == (into(@counts, :box(place)) > 0) }

  var boxes = Set<Place>()
  for route, _ in @counts {
    if route.to is :box(place) { boxes.add(place) }
  }

  boxes
}

// No household got past this stage, and one reached it, unless it's the approach.
pub spec fn is_furthest(stage: Int, counts: Map<Route, Int>) -> Bool {
  (every route, _ in counts {
    if route.to is :box(place) { place.stage <= stage }
  }) and (stage == 0 or any route, _ in counts { route.to is :box(place) and place.stage == stage })
}

fn add_journey(edit counts: Map<Route, Int>, journey: Journey) {
  claim if are_positive(old counts) { are_positive(counts) }
  claim every route: Route {
    along(counts, route)
      == along(old counts, route) + times_taken(journey, journey.places.size + 1, route)
  }

  claim out_of(counts, :start) == out_of(old counts, :start) + 1
  claim every ending: Ending {
    into(counts, :end(ending)) == into(old counts, :end(ending)) + Int(journey.ending == ending)
  }

  claim every place: Place {
    visits = journey.places.count(each => each == place)
    into(counts, :box(place)) == into(old counts, :box(place)) + visits
      and out_of(counts, :box(place)) == out_of(old counts, :box(place)) + visits
  }

  var from = Waypoint.start
  for done, next in journey.places {
    invariant from == waypoint_after(journey, done)
    invariant every route: Route {
      along(counts, route) == along(old counts, route) + times_taken(journey, done, route)
    }

    invariant every ending: Ending { into(counts, :end(ending)) == into(old counts, :end(ending)) }
    invariant every place: Place {
      visits = journey.places[..done].count(each => each == place)
      into(counts, :box(place)) == into(old counts, :box(place)) + visits
        and out_of(counts, :box(place)) + Int(from == :box(place))
          == out_of(old counts, :box(place)) + visits
    }

    add_one(edit counts, Route { from, to: :box(next) })
    from = :box(next)
  }

  add_one(edit counts, Route { from, to: :end(journey.ending) })
}

fn add_one(edit counts: Map<Route, Int>, route: Route) {
  claim if are_positive(old counts) { are_positive(counts) }
  claim every other: Route {
    along(counts, other) == along(old counts, other) + Int(other == route)
  }

  claim every waypoint: Waypoint {
    into(counts, waypoint) == into(old counts, waypoint) + Int(route.to == waypoint)
      and out_of(counts, waypoint) == out_of(old counts, waypoint) + Int(route.from == waypoint)
  }

  counts.get_or_insert(route, 0) += 1
}
