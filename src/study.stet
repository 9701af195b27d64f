// Decides what became of each household: it's either counted in the flow or set aside.
import ./absences { CountsByRank }
import ./designs { Design, is_possible }
import ./faults { Fault }
import ./flow { Flow, Journey, Place, Route }
import ./history { History }
import ./journeys { group_at, has_reached, journey_of, takes, was_at }
import ./stages { Stage }

// `problem` is the fault in words.
pub data Impossible { household: Text, fault: Fault, problem: Text }

pub type Study {
  pub readonly stages: List<Stage>,  // Just those that are shown.
  pub readonly last_stage: Int,      // A position in `stages`.
  pub readonly omitted: Set<Stage>,
  pub readonly ranking: List<Text>,
  pub readonly flow: Flow,
  pub readonly missed: Map<Place, CountsByRank>,
  pub readonly impossible: List<Impossible>,
}
  claim every route, _ in @flow.counts { leads_onward(route) }
  claim every route, _ in @flow.counts { ends_rightly(route, @last_stage) }
  claim @flow.counts.is_empty() or flow.out_of(@flow.counts, :start) > 0

  claim absences.are_told_apart(@missed, @ranking)

  // No two stages of one kind have the same heading.
  claim @stages.all_distinct(stage => (stage.kind, stage.heading))

  // Boxes and columns are only for these stages.
  claim every stage in @stages { not @omitted.has(stage) }

// Households enter only at the approach, never go back, and stay in their group.
pub spec fn leads_onward(route: Route) -> Bool {
  match (route.from, route.to) {
    (:start, :box(to)) => to == flow.doorstep
    (:box(from), :box(to)) =>
      from.stage < to.stage and (from.group is none or from.group == to.group)
    (:box(from), :end(_)) => from.stage > 0 or from == flow.doorstep
    else => false
  }
}

// Households only finish at the study's last stage, and only have no later record at another.
pub spec fn ends_rightly(route: Route, last_stage: Int) -> Bool {
  match (route.from, route.to) {
    (:box(from), :end(:finished)) => from.stage == last_stage
    (:box(from), :end(:no_later_record)) => from.stage != last_stage
    else => true
  }
}

// The design has to come from these histories.
pub fn Study.of(histories: [History], design: Design) -> Study {
  // No household is lost or counted twice.
  claim flow.out_of(result.flow.counts, :start) + result.impossible.size == histories.size
  claim result.impossible.map(each => each.household)
    == histories.filter(record => not is_possible(record, design)).map(record => record.household)

  // Each route and each box counts just the possible households whose own histories lead there.
  claim every route: Route {
    flow.along(result.flow.counts, route) == histories.count(
      record => is_possible(record, design) and takes(record, design, result.last_stage, route)
    )
  }

  claim every place: Place {
    flow.into(result.flow.counts, :box(place)) == histories.count(record => {
      is_possible(record, design) and was_at(record.visits, design.shown, place)
    })
  }

  claim absences.counts_who_missed(result.missed, histories, design, result.flow)

  // The positions and ranks in those counts name the stages and reasons that they were taken from.
  claim every stage, position in design.shown.positions { result.stages.get(position) == stage }
  claim result.ranking == design.ranking and identical(result.omitted, design.omitted)

  // A discovered order can end in stages that only impossible histories have.
  claim if design.is_listed {
    result.last_stage == design.shown.positions.size - 1
  } else {
    flow.is_furthest(result.last_stage, result.flow.counts)
  }

  last_stage = if design.is_listed {
    design.shown.positions.size - 1
  } else {
    furthest_stage(histories, design)
  }

  var journeys = List<Journey>(), impossible = List<Impossible>()
  for done, record in histories {
    invariant journeys.size + impossible.size == done
    invariant impossible.map(each => each.household)
      == histories[..done].filter(each => not is_possible(each, design)).map(each => each.household)
    invariant every route: Route {
      flow.travelers(journeys, route) == histories[..done].count(
        each => is_possible(each, design) and takes(each, design, last_stage, route)
      )
    }

    invariant every place: Place {
      journeys.sum(journey => journey.places.count(each => each == place))
        == histories[..done].count(each => {
          is_possible(each, design) and was_at(each.visits, design.shown, place)
        })
    }

    match designs.first_fault(record, design) {
      some(fault) => impossible.push(Impossible {
        household: record.household,
        fault,
        problem: fault.message(record),
      })
      none => journeys.push(journey_of(record, design, last_stage))
    }
  }

  counted = Flow.of(journeys)
  prove every route, _ in counted.counts {
    leads_onward(route) and ends_rightly(route, last_stage)
  } by {
    prove flow.along(counted.counts, route) > 0
    prove any record in histories { takes(record, design, last_stage, route) }
  }

  // A household that reached the last stage gives it a box.
  prove every record in histories {
    if is_possible(record, design) and has_reached(record.visits, design.shown, last_stage) {
      group = group_at(record.visits, design.shown, last_stage)
      flow.into(counted.counts, :box(Place { stage: last_stage, group })) > 0
    }
  }

  Study {
    stages: design.shown.stages(),
    last_stage,
    omitted: design.omitted,
    ranking: design.ranking,
    missed: absences.tally(histories, design, counted),
    flow: counted,
    impossible,
  }
}

// The last of the stages that are shown at which a counted household has a visit.
fn furthest_stage(histories: [History], design: Design) -> Size {
  claim every record in histories {
    if is_possible(record, design) {
      every visit in record.visits { (design.shown.positions.get(visit.stage) else 0) <= result }
    }
  }

  claim result == 0 or any record in histories {
    is_possible(record, design) and has_reached(record.visits, design.shown, result)
  }

  var furthest: Size = 0
  for record in histories {
    reached =
      record.visits.filter_map(visit => design.shown.positions.get(visit.stage)).max() else 0
    if reached > furthest and designs.first_fault(record, design) is none { furthest = reached }
  }

  furthest
}
