// Says what makes a history impossible, and which fault it's listed for. Nothing here changes one.
import ./history { BadRow, Departure, History, Visit }
import ./ordering { Order }
import ./stages { Stage }

pub type Fault =
  | unreadable(BadRow)
  | repeated(Visit, first: Visit)
  | after_leaving(Visit, Departure)
  | too_early(Visit, should_follow: Visit)
  | overlapping(Visit, again: Visit, between: Visit)
  | unscreened(Visit)
  | unassigned(Visit)

// The line of the file to look at first.
pub fn Fault.line(self) -> Int {
  match self {
    :unreadable(row) => row.line
    :repeated(visit, _) | :after_leaving(visit, _) | :too_early(visit, _) => visit.line
    :overlapping(visit, _, _) | :unscreened(visit) | :unassigned(visit) => visit.line
  }
}

// The fault has to be this history's.
pub fn Fault.message(self, record: History) -> Text {
  match self {
    :unreadable(row) => row.flaw.message()
    :repeated(visit, first) =>
      "{describe(visit, record)}, but also {describe(first, record)} (line {first.line})"
    :after_leaving(visit, departure) =>
      "{describe(visit, record)}, after leaving on {departure.date} (line {departure.line})"
    :too_early(visit, other) =>
      "{describe(visit, record)}, before being {describe(other, record)} (line {other.line})"
    :overlapping(visit, again, between) => "{describe(visit, record)}, and again on {again.date} (line {again.line}), but {describe(between, record)} in between (line {between.line})"
    :unscreened(visit) => "{describe(visit, record)}, without having been screened"
    :unassigned(visit) => "{describe(visit, record)}, but never assigned to a group"
  }
}

fn describe(visit: Visit, record: History) -> Text {
  var text: Text = record.event_of(visit).name
  if visit.group() is some(group) { text.add(" to \"{group}\"") }
  if not visit.name().is_empty() { text.add(" at \"{visit.name()}\"") }
  "{text} on {visit.date}"
}

// Whether a household has to be screened before it's assigned or interviewed.
pub type Screening = not_needed | needed(except: List<Stage>)

pub fn Screening.is_needed_for(self, stage: Stage) -> Bool {
  stage.kind is :assignment | :round and self is :needed(except) and not except.has(stage)
}

pub fn Screening.of(order: Order) -> Screening {
  claim result.agrees_with(order)

  listed = order.positions.keys()
  first = listed.find_where(stage => stage.kind == :screening) else return :not_needed
  :needed(listed[..first])
}

// An assignment or a round needs a screening just if the order has one before it.
pub spec fn Screening.agrees_with(self, order: Order) -> Bool {
  every stage, _ in order.positions {
    if stage.kind is :assignment | :round {
      @is_needed_for(stage) == any earlier, _ in order.positions {
        earlier.kind == :screening and precedes(order, earlier, stage)
      }
    }
  }
}

pub spec fn judged(record: History) -> [Visit] {
  record.visits + record.misses.map(miss => miss.visit)
}

// A history could have happened, in some order of the stages that screens in this way.
pub spec fn is_consistent(record: History, screening: Screening) -> Bool {
  record.bad_rows.size == 0
    and has_no_repeat(record.visits)
    and misses_no_visit(record)
    and ends_on_leaving(judged(record), record.departures)
    and begins_with_approach(judged(record))
    and has_no_overlap(judged(record))
    and is_screened_first(judged(record), screening)
}

// Returns the one fault that a household is listed for.
pub fn first_fault(record: History, screening: Screening, order: Order) -> Fault? {
  claim (result is none)
    == (is_consistent(record, screening) and follows_order(judged(record), order))
  claim if result is none { are_listed(record.visits, order) }

  contradiction(record, screening, order) else misplaced_visit(record, order)
}

// Finds a fault that no order of the stages would mend. If an order is given, it only helps to say
// which row is to blame.
pub fn contradiction(
  record: History,
  screening: Screening,
  order: Order = ordering.approach_only,
) -> Fault? {
  claim (result is none) == is_consistent(record, screening)

  if record.bad_rows.first() is some(row) { return :unreadable(row) }
  can_overlap = not record.misses.is_empty()  // Only a missed round may have several rows.
  judge(record, visits => {
    repeat(record.visits)
      else missed_visit(record)
      else visit_after_leaving(visits, record.departures)
      else visit_before_approach(visits)
      else (if can_overlap { overlap(visits, order) } else { none })
      else visit_before_screening(visits, screening)
  })
}

// Passes `check` the visits and the missed rounds. Most histories miss nothing, and needn't be
// copied.
fn judge(record: History, check: fn([Visit]) -> Fault?) -> Fault? {
  if record.misses.is_empty() { check(record.visits) } else { check(record.visits_and_misses()) }
}

pub spec fn has_no_repeat(visits: [Visit]) -> Bool {
  every at, visit in visits {
    every first in visits[..at] { first.stage != visit.stage }
  }
}

fn repeat(visits: [Visit]) -> Fault? {
  claim (result is none) == has_no_repeat(visits)

  for at, visit in visits {
    if visits[..at].first_where(first => first.stage == visit.stage) is some(first) {
      return :repeated(visit, first)
    }
  }

  none
}

spec fn misses_no_visit(record: History) -> Bool {
  every miss in record.misses {
    every visit in record.visits { visit.stage != miss.visit.stage }
  }
}

fn missed_visit(record: History) -> Fault? {
  claim (result is none) == misses_no_visit(record)

  for miss in record.misses {
    if record.visits.first_where(visit => visit.stage == miss.visit.stage) is some(visit) {
      return :repeated(miss.visit, visit)
    }
  }

  none
}

spec fn ends_on_leaving(visits: [Visit], departures: [Departure]) -> Bool {
  every visit in visits {
    every departure in departures { visit.date <= departure.date }
  }
}

fn visit_after_leaving(visits: [Visit], departures: [Departure]) -> Fault? {
  claim (result is none) == ends_on_leaving(visits, departures)

  for visit in visits {
    if departures.first_where(departure => departure.date < visit.date) is some(departure) {
      return :after_leaving(visit, departure)
    }
  }

  none
}

spec fn begins_with_approach(visits: [Visit]) -> Bool {
  every first in visits {
    if first.stage == stages.approach {
      every visit in visits { first.date <= visit.date }
    }
  }
}

fn visit_before_approach(visits: [Visit]) -> Fault? {
  claim (result is none) == begins_with_approach(visits)

  for first in visits {
    if first.stage == stages.approach
        and visits.first_where(each => each.date < first.date) is some(visit) {
      return :too_early(visit, first)
    }
  }

  none
}

spec fn is_before_stage(visit: Visit, stage: Stage, visits: [Visit]) -> Bool {
  any later in visits { later.stage == stage and visit.date < later.date }
}

// No two stages are each before the other, as they can be if a round is missed on several days.
spec fn has_no_overlap(visits: [Visit]) -> Bool {
  every one in visits {
    every other in visits {
      one.stage == other.stage
        or not is_before_stage(one, other.stage, visits)
        or not is_before_stage(other, one.stage, visits)
    }
  }
}

// Where it can, the order says which of the rows is out of place.
fn overlap(visits: [Visit], order: Order) -> Fault? {
  claim (result is none) == has_no_overlap(visits)

  latest = latest_visits(visits)
  for done, first in visits {
    invariant every one in visits[..done] {
      every other in visits { not is_between(other, one, latest[one.stage], latest) }
    }

    again = latest[first.stage]
    if again.date == first.date { continue }
    if visits.first_where(other => is_between(other, first, again, latest)) is some(other) {
      return visit_out_of_order(visits, order) else :overlapping(first, again, other)
    }
  }

  none
}

// The visit is between two rows of another stage, and its own stage goes on after the first of
// them.
fn is_between(visit: Visit, first: Visit, again: Visit, latest: Map<Stage, Visit>) -> Bool {
  first.date <= visit.date < again.date
    and visit.stage != first.stage
    and first.date < latest[visit.stage].date
}

fn latest_visits(visits: [Visit]) -> Map<Stage, Visit> {
  claim every stage, last in result { last.stage == stage and visits.has(last) }
  claim every visit in visits {
    result.get(visit.stage) is some(last) and visit.date <= last.date
  }

  var latest = Map<Stage, Visit>()
  for visit in visits {
    if latest.get(visit.stage) is some(last) and visit.date <= last.date { continue }
    latest[visit.stage] = visit
  }

  latest
}

spec fn is_screened_first(visits: [Visit], screening: Screening) -> Bool {
  :needed(except) = screening else return true
  every visit in visits {
    if visit.stage.kind is :assignment | :round and not except.has(visit.stage) {
      any other in visits { other.stage.kind == :screening and other.date <= visit.date }
    }
  }
}

fn visit_before_screening(visits: [Visit], screening: Screening) -> Fault? {
  claim (result is none) == is_screened_first(visits, screening)

  for visit in visits {
    if not screening.is_needed_for(visit.stage) { continue }
    if not visits.any(each => each.stage.kind == :screening and each.date <= visit.date) {
      return :unscreened(visit)
    }
  }

  none
}

pub spec fn precedes(order: Order, first: Stage, second: Stage) -> Bool {
  order.positions.has(first)
    and order.positions.has(second)
    and order.positions[first] < order.positions[second]
}

// The dates never go backward through the stages, and nobody gets past the assignment without one.
pub spec fn follows_order(visits: [Visit], order: Order) -> Bool {
  keeps_order(visits, order) and not lacks_group(visits, order)
}

spec fn keeps_order(visits: [Visit], order: Order) -> Bool {
  every visit in visits {
    every other in visits {
      if precedes(order, other.stage, visit.stage) { other.date <= visit.date }
    }
  }
}

pub spec fn are_listed(visits: [Visit], order: Order) -> Bool {
  every visit in visits { order.positions.has(visit.stage) }
}

// A history with an overlap is out of order in every order of its stages.
pub proof fn overlap_fits_no_order(visits: [Visit], order: Order) {
  require are_listed(visits, order), keeps_order(visits, order)
  claim has_no_overlap(visits)
}

// The order has to have each visit's stage. A missed round that it lacks can't be out of place.
fn misplaced_visit(record: History, order: Order) -> Fault? {
  claim (result is none) == follows_order(judged(record), order)
  claim if result is none { are_listed(record.visits, order) }

  // The lack of a group comes first, whatever the order of the rows.
  claim (result is some(:unassigned(_))) == lacks_group(judged(record), order)

  if not record.visits.all(visit => order.positions.has(visit.stage)) {
    panic("an order has every stage of a consistent history")
  }

  judge(record, visits => visit_without_group(visits, order) else visit_out_of_order(visits, order))
}

spec fn lacks_group(visits: [Visit], order: Order) -> Bool {
  (any visit in visits { precedes(order, stages.assignment, visit.stage) })
    and every visit in visits { visit.stage != stages.assignment }
}

fn visit_without_group(visits: [Visit], order: Order) -> Fault? {
  claim if lacks_group(visits, order) { result is some(:unassigned(_)) } else { result is none }

  if visits.any(visit => visit.stage == stages.assignment) { return none }
  split = try order.positions.get(stages.assignment)
  :unassigned(
    try visits.first_where(visit => order.positions.get(visit.stage) is some(at) and at > split)
  )
}

fn visit_out_of_order(visits: [Visit], order: Order) -> Fault? {
  claim if keeps_order(visits, order) { result is none } else { result is some(:too_early(_, _)) }

  // Every pair of visits is compared, so each one's stage is only looked up once.
  placed = visits.map(visit => (order.positions.get(visit.stage), visit.date))
  for done, visit in visits {
    invariant every each in visits[..done] {
      every other in visits {
        if precedes(order, other.stage, each.stage) { other.date <= each.date }
      }
    }

    position = placed[done].0 else continue
    skipped =
      placed.find_where(((its, date)) => date > visit.date and its is some(at) and at < position)
    if skipped is some(other) { return :too_early(visit, visits[other]) }
  }

  none
}
