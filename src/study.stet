// Decides what became of each household: it's either counted in the flow or set aside.
part proofs/study

import ./absences { Reasons }
import ./faults { Fault, Screening }
import ./flow { Ending, Flow, Journey, Place, Route }
import ./history { History, Visit }
import ./ordering { Order }
import ./reasons
import ./stages { Stage }

// A history is judged against the whole order, and then counted at the stages that are shown.
pub type Design {
  pub readonly order: Order,
  pub readonly is_listed: Bool,  // Whether the team gave the order.
  pub readonly screening: Screening,
  pub readonly ranking: List<Text>,
  pub readonly omitted: Set<Stage>,
  pub readonly shown: Order,
}
  claim every stage in @omitted { stage.kind == :round }
  claim @shown.is_without(@order, @omitted)

pub type IncompleteList = unranked(List<Text>) | unlisted(List<Stage>)

// A history that contradicts itself has no say in the design.
pub fn Design.of(
  histories: [History],
  take ranking: List<Text>,
  take listed: Order?,
  take omitted: Set<Stage> = Set(),
) -> Design {
  proved require every stage in omitted { stage.kind == :round }
  claim if succeeds { identical(result.omitted, old omitted) }
  claim if succeeds {
    result.ranking == old ranking
      and every record in histories { reasons.are_ranked(result.ranking, record) }
  }

  claim if succeeds { result.is_listed == (old listed is not none) }
  claim if succeeds and old listed is some(order) {
    identical(result.order, order) and result.screening.agrees_with(order)
  }

  claim if succeeds and old listed is none {
    match result.screening {
      :needed(except) => except.is_empty() and any record in histories { shows_screening(record) }
      :not_needed => every record in histories { not shows_screening(record) }
    }
  }

  unranked = reasons.unranked(ranking, histories)
  if not unranked.is_empty() { fail IncompleteList.unranked(unranked) }

  screening: Screening = match listed {
    some(given) => Screening.of(given)
    none if histories.any(record => shows_screening(record)) => :needed(except: [])
    none => :not_needed
  }

  consistent = histories.filter(record => faults.contradiction(record, screening) is none)
  is_listed = listed is not none
  order = listed else ordering.discover(consistent)
  unlisted = ordering.unlisted(order, consistent)
  if not unlisted.is_empty() { fail IncompleteList.unlisted(unlisted) }

  Design { shown: order.without(omitted), order, is_listed, screening, ranking, omitted }
}

fn shows_screening(record: History) -> Bool {
  claim result
    == (faults.is_consistent(record, :not_needed)
      and any visit in record.visits { visit.stage.kind == :screening })

  record.visits.any(visit => visit.stage.kind == :screening)
    and faults.contradiction(record, :not_needed) is none
}

// `problem` is the fault in words.
pub data Impossible { household: Text, fault: Fault, problem: Text }

pub type Study {
  pub readonly stages: List<Stage>,  // Just those that are shown.
  pub readonly last_stage: Int,      // A position in `stages`.
  pub readonly omitted: Set<Stage>,
  pub readonly ranking: List<Text>,
  pub readonly flow: Flow,
  pub readonly missed: Map<Place, Reasons>,
  pub readonly impossible: List<Impossible>,
}
  claim every route, _ in @flow.counts { leads_onward(route) }
  claim @flow.counts.is_empty() or flow.out_of(@flow.counts, :start) > 0

  claim absences.are_told_apart(@missed, @ranking)

  // No two stages of one kind have the same heading.
  claim @stages.all_distinct(stage => (stage.kind, stage.heading))

  // Boxes and columns are only for these stages.
  claim every stage in @stages { not @omitted.has(stage) }

// Households enter only at the approach, never go back, and stay in their group.
pub spec fn leads_onward(route: Route) -> Bool {
  match (route.from, route.to) {
    (:start, :box(to)) => to == flow.doorstep
    (:box(from), :box(to)) =>
      from.stage < to.stage and (from.group is none or from.group == to.group)
    (:box(from), :end(_)) => from.stage > 0 or from == flow.doorstep
    else => false
  }
}

pub spec fn is_possible(record: History, design: Design) -> Bool {
  faults.is_consistent(record, design.screening)
    and faults.follows_order(faults.judged(record), design.order)
}

// The design has to come from these histories.
pub fn Study.of(histories: [History], design: Design) -> Study {
  // No household is lost or counted twice.
  claim flow.out_of(result.flow.counts, :start) + result.impossible.size == histories.size
  claim result.impossible.map(each => each.household)
    == histories.filter(record => not is_possible(record, design)).map(record => record.household)

  // Each route and each box counts just the possible households whose own histories lead there.
  claim every route: Route {
    flow.along(result.flow.counts, route)
      == histories.count(record => is_possible(record, design) and takes(record, design, route))
  }

  claim every place: Place {
    flow.into(result.flow.counts, :box(place)) == histories.count(record => {
      is_possible(record, design) and was_at(record.visits, design.shown, place)
    })
  }

  claim absences.counts_who_missed(result.missed, histories, design, result.flow)

  // The positions and ranks in those counts name the stages and reasons that they were taken from.
  claim every stage, position in design.shown.positions { result.stages.get(position) == stage }
  claim result.ranking == design.ranking and identical(result.omitted, design.omitted)

  // A discovered order can end in stages that only impossible histories have.
  claim if design.is_listed {
    result.last_stage == design.shown.positions.size - 1
  } else {
    flow.is_furthest(result.last_stage, result.flow.counts)
  }

  var journeys = List<Journey>(), impossible = List<Impossible>()
  for done, record in histories {
    invariant journeys.size + impossible.size == done
    invariant impossible.map(each => each.household)
      == histories[..done].filter(each => not is_possible(each, design)).map(each => each.household)
    invariant every route: Route {
      flow.travelers(journeys, route)
        == histories[..done].count(each => is_possible(each, design) and takes(each, design, route))
    }

    invariant every place: Place {
      journeys.sum(journey => journey.places.count(each => each == place))
        == histories[..done].count(each => {
          is_possible(each, design) and was_at(each.visits, design.shown, place)
        })
    }

    match first_fault(record, design) {
      some(fault) => impossible.push(Impossible {
        household: record.household,
        fault,
        problem: fault.message(record),
      })
      none => journeys.push(journey_of(record, design))
    }
  }

  counted = Flow.of(journeys)
  prove every route, _ in counted.counts { leads_onward(route) } by {
    prove flow.along(counted.counts, route) > 0
    prove any record in histories { takes(record, design, route) }
  }

  last_stage = if design.is_listed {
    design.shown.positions.size - 1
  } else {
    counted.furthest_stage()
  }

  Study {
    stages: design.shown.stages(),
    last_stage,
    omitted: design.omitted,
    ranking: design.ranking,
    missed: absences.tally(histories, design, counted),
    flow: counted,
    impossible,
  }
}

pub fn first_fault(record: History, design: Design) -> Fault? {
  claim (result is none) == is_possible(record, design)
  claim if result is none { faults.are_listed(record.visits, design.order) }

  faults.first_fault(record, design.screening, design.order)
}

// Every household was approached, whether or not that has a row.
pub spec fn has_reached(visits: [Visit], order: Order, stage: Int) -> Bool {
  stage == 0 or any visit in visits { order.positions.get(visit.stage) is some(at) and at == stage }
}

// A household is in its group from its assignment on, and in none before that.
pub spec fn group_at(visits: [Visit], order: Order, stage: Int) -> Text? {
  assigned = visits.first_where(visit => visit.stage == stages.assignment) else return none
  split = order.positions.get(stages.assignment) else return none
  if split <= stage { assigned.group() } else { none }
}

pub spec fn was_at(visits: [Visit], order: Order, place: Place) -> Bool {
  has_reached(visits, order, place.stage) and place.group == group_at(visits, order, place.stage)
}

// It either gave no reason for leaving, or is counted under the highest-ranked one that it gave.
// `last` is the stage of its last box.
spec fn ends_with(record: History, design: Design, last: Int, ending: Ending) -> Bool {
  missed_later = any miss in record.misses {
    design.shown.positions.get(miss.visit.stage) is some(at) and last < at
  }

  match ending {
    :finished => record.departures.size == 0 and not missed_later
    :did_not_return => record.departures.size == 0 and missed_later
    :left(rank) => reasons.is_highest(rank, design.ranking, record.departures)
  }
}

// A household goes from each box to the next that it visited, and ends at its last.
spec fn takes(record: History, design: Design, route: Route) -> Bool {
  (visits, order) = (record.visits, design.shown)
  match (route.from, route.to) {
    (:start, :box(to)) => to == flow.doorstep
    (:box(from), :box(to)) => was_at(visits, order, from)
      and was_at(visits, order, to)
      and from.stage < to.stage
      and every visit in visits {
        not (order.positions.get(visit.stage) is some(at) and from.stage < at < to.stage)
      }
    (:box(from), :end(ending)) => was_at(visits, order, from)
      and ends_with(record, design, from.stage, ending)
      and every visit in visits {
        not (order.positions.get(visit.stage) is some(at) and from.stage < at)
      }
    else => false
  }
}

pub fn journey_of(record: History, design: Design) -> Journey {
  proved require faults.has_no_repeat(record.visits)
  claim every route: Route {
    flow.times_taken(result, result.places.size + 1, route) == Int(takes(record, design, route))
  } by {
    takes_its_routes(result, record, design, route)
  }

  claim every place: Place {
    result.places.count(each => each == place) == Int(was_at(record.visits, design.shown, place))
  }

  places = places_of(record.visits, design.shown)
  ending = ending_of(record, design, places[places.size - 1].stage)
  Journey { places, ending }
}

spec fn is_in_order(places: [Place]) -> Bool {
  every at, place in places {
    every earlier in places[..at] { earlier.stage < place.stage }
  }
}

fn places_of(visits: [Visit], order: Order) -> List<Place> {
  proved require faults.has_no_repeat(visits)

  // No visit to a stage of the order is dropped, and none is made up.
  claim every visit in visits {
    if order.positions.has(visit.stage) {
      any place in result { order.positions.get(visit.stage) == place.stage }
    }
  }

  claim every place in result { was_at(visits, order, place) }

  // The boxes are in the study's order, so none is repeated.
  claim result.first() == flow.doorstep
  claim is_in_order(result)

  var sorted = visits.filter(visit => order.positions.has(visit.stage))
  sorted.sort_by(visit => order.positions[visit.stage])

  prove every j in 0..sorted.size {
    every i in 0..j {
      order.positions[sorted[i].stage] < order.positions[sorted[j].stage]
    }
  }

  var places: List<Place> = [flow.doorstep], group: Text? = none
  for done, visit in sorted {
    invariant every place in places {
      place.stage == 0 or (done > 0 and place.stage <= order.positions[sorted[done - 1].stage])
    }

    invariant group
      == if done == 0 {
        none
      } else {
        group_at(visits, order, order.positions[sorted[done - 1].stage])
      }

    invariant every each in sorted[..done] {
      any place in places { order.positions.get(each.stage) == place.stage }
    }

    if visit.stage == stages.assignment { group = visit.group() }
    stage = order.positions[visit.stage]
    prove group == group_at(visits, order, stage)
    if stage > 0 { places.push(Place { stage, group }) }
  }

  places
}

fn ending_of(record: History, design: Design, last: Size) -> Ending {
  claim ends_with(record, design, last, result)

  if not record.departures.is_empty() {
    rank = reasons.highest(design.ranking, record.departures)
    return :left(rank else panic("a design ranks every reason"))
  }

  rounds = record.misses.filter_map(miss => design.shown.positions.get(miss.visit.stage))
  if rounds.any(at => at > last) { :did_not_return } else { :finished }
}
