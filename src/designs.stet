// Works out what the histories are judged against: the order, the screening and the ranking.
import ./faults { Fault, Screening }
import ./history { History }
import ./ordering { Order }
import ./reasons
import ./stages { Stage }

// A history is judged against the whole order, and then counted at the stages that are shown.
pub type Design {
  pub readonly order: Order,
  pub readonly is_listed: Bool,  // Whether the team gave the order.
  pub readonly screening: Screening,
  pub readonly ranking: List<Text>,
  pub readonly omitted: Set<Stage>,
  pub readonly shown: Order,
}
  claim every stage in @omitted { stage.kind == :round }
  claim @shown.is_without(@order, @omitted)

pub type IncompleteList = unranked(List<Text>) | unlisted(List<Stage>)

// A history that contradicts itself has no say in the design.
pub fn Design.of(
  histories: [History],
  take ranking: List<Text>,
  take listed: Order?,
  take omitted: Set<Stage> = Set(),
) -> Design {
  proved require every stage in omitted { stage.kind == :round }
  claim if succeeds { identical(result.omitted, old omitted) }
  claim if succeeds {
    result.ranking == old ranking
      and every record in histories { reasons.are_ranked(result.ranking, record) }
  }

  claim if succeeds { result.is_listed == (old listed is not none) }
  claim if succeeds and old listed is some(order) {
    identical(result.order, order) and result.screening.agrees_with(order)
  }

  claim if succeeds and old listed is none {
    match result.screening {
      :needed(except) => except.is_empty() and any record in histories { shows_screening(record) }
      :not_needed => every record in histories { not shows_screening(record) }
    }
  }

  unranked = reasons.unranked(ranking, histories)
  if not unranked.is_empty() { fail IncompleteList.unranked(unranked) }

  screening: Screening = match listed {
    some(given) => Screening.of(given)
    none if histories.any(record => shows_screening(record)) => :needed(except: [])
    none => :not_needed
  }

  consistent = histories.filter(record => faults.contradiction(record, screening) is none)
  is_listed = listed is not none
  order = listed else ordering.discover(consistent)
  unlisted = ordering.unlisted(order, consistent)
  if not unlisted.is_empty() { fail IncompleteList.unlisted(unlisted) }

  Design { shown: order.without(omitted), order, is_listed, screening, ranking, omitted }
}

fn shows_screening(record: History) -> Bool {
  claim result
    == (faults.is_consistent(record, :not_needed)
      and any visit in record.visits { visit.stage.kind == :screening })

  record.visits.any(visit => visit.stage.kind == :screening)
    and faults.contradiction(record, :not_needed) is none
}

pub spec fn is_possible(record: History, design: Design) -> Bool {
  faults.is_consistent(record, design.screening)
    and faults.follows_order(faults.judged(record), design.order)
}

pub fn first_fault(record: History, design: Design) -> Fault? {
  claim (result is none) == is_possible(record, design)
  claim if result is none { faults.are_listed(record.visits, design.order) }

  faults.first_fault(record, design.screening, design.order)
}
