// Follows one counted household from box to box, and says how its journey ends.
part proofs/journeys

import ./designs { Design }
import ./faults
import ./flow { Ending, Journey, Place, Route }
import ./history { History, Visit }
import ./ordering { Order }
import ./reasons
import ./stages

// Every household was approached, whether or not that has a row.
pub spec fn has_reached(visits: [Visit], order: Order, stage: Int) -> Bool {
  stage == 0 or any visit in visits { order.positions.get(visit.stage) is some(at) and at == stage }
}

// A household is in its group from its assignment on, and in none before that.
pub spec fn group_at(visits: [Visit], order: Order, stage: Int) -> Text? {
  assigned = visits.first_where(visit => visit.stage == stages.assignment) else return none
  split = order.positions.get(stages.assignment) else return none
  if split <= stage { assigned.detail } else { none }
}

pub spec fn was_at(visits: [Visit], order: Order, place: Place) -> Bool {
  has_reached(visits, order, place.stage) and place.group == group_at(visits, order, place.stage)
}

// It either gave no reason for leaving, or is counted under the highest-ranked one that it gave.
// `reached` is the stage of its last box, and `last_stage` is the study's.
spec fn ends_with(
  record: History,
  design: Design,
  reached: Int,
  last_stage: Int,
  ending: Ending,
) -> Bool {
  missed_later = any miss in record.misses {
    design.shown.positions.get(miss.visit.stage) is some(at) and reached < at
  }

  match ending {
    :finished => record.departures.size == 0 and not missed_later and reached == last_stage
    :no_later_record => record.departures.size == 0 and not missed_later and reached != last_stage
    :did_not_return => record.departures.size == 0 and missed_later
    :left(rank) => reasons.is_highest(rank, design.ranking, record.departures)
  }
}

// A household goes from each box to the next that it visited, and ends at its last.
pub spec fn takes(record: History, design: Design, last_stage: Int, route: Route) -> Bool {
  (visits, order) = (record.visits, design.shown)
  match (route.from, route.to) {
    (:start, :box(to)) => to == flow.doorstep
    (:box(from), :box(to)) => was_at(visits, order, from)
      and was_at(visits, order, to)
      and from.stage < to.stage
      and every visit in visits {
        not (order.positions.get(visit.stage) is some(at) and from.stage < at < to.stage)
      }
    (:box(from), :end(ending)) => was_at(visits, order, from)
      and ends_with(record, design, from.stage, last_stage, ending)
      and every visit in visits {
        not (order.positions.get(visit.stage) is some(at) and from.stage < at)
      }
    else => false
  }
}

pub fn journey_of(record: History, design: Design, last_stage: Int) -> Journey {
  proved require faults.has_no_repeat(record.visits)
  claim every route: Route {
    flow.times_taken(result, result.places.size + 1, route)
      == Int(takes(record, design, last_stage, route))
  } by {
    takes_its_routes(result, record, design, last_stage, route)
  }

  claim every place: Place {
    result.places.count(each => each == place) == Int(was_at(record.visits, design.shown, place))
  }

  places = places_of(record.visits, design.shown)
  ending = ending_of(record, design, places[places.size - 1].stage, last_stage)
  Journey { places, ending }
}

spec fn is_in_order(places: [Place]) -> Bool {
  every at, place in places {
    every earlier in places[..at] { earlier.stage < place.stage }
  }
}

fn places_of(visits: [Visit], order: Order) -> List<Place> {
  proved require faults.has_no_repeat(visits)

  // No visit to a stage of the order is dropped, and none is made up.
  claim every visit in visits {
    if order.positions.has(visit.stage) {
      any place in result { order.positions.get(visit.stage) == place.stage }
    }
  }

  claim every place in result { was_at(visits, order, place) }

  // The boxes are in the study's order, so none is repeated.
  claim result.first() == flow.doorstep
  claim is_in_order(result)

  var sorted = visits.filter(visit => order.positions.has(visit.stage))
  sorted.sort_by(visit => order.positions[visit.stage])

  prove every j in 0..sorted.size {
    every i in 0..j {
      order.positions[sorted[i].stage] < order.positions[sorted[j].stage]
    }
  }

  var places: List<Place> = [flow.doorstep], group: Text? = none
  for done, visit in sorted {
    invariant every place in places {
      place.stage == 0 or (done > 0 and place.stage <= order.positions[sorted[done - 1].stage])
    }

    invariant group
      == if done == 0 {
        none
      } else {
        group_at(visits, order, order.positions[sorted[done - 1].stage])
      }

    invariant every each in sorted[..done] {
      any place in places { order.positions.get(each.stage) == place.stage }
    }

    if visit.stage == stages.assignment { group = visit.group() }
    stage = order.positions[visit.stage]
    prove group == group_at(visits, order, stage)
    if stage > 0 { places.push(Place { stage, group }) }
  }

  places
}

fn ending_of(record: History, design: Design, reached: Size, last_stage: Int) -> Ending {
  claim ends_with(record, design, reached, last_stage, result)

  if not record.departures.is_empty() {
    rank = reasons.highest(design.ranking, record.departures)
    return :left(rank else panic("a design ranks every reason"))
  }

  rounds = record.misses.filter_map(miss => design.shown.positions.get(miss.visit.stage))
  if rounds.any(at => at > reached) { return :did_not_return }
  if reached == last_stage { :finished } else { :no_later_record }
}
