// Says which screenings and rounds one household was at, which it missed, and why.
import ./designs { Design, is_possible }
import ./faults
import ./flow { Place }
import ./history { History }
import ./journeys { group_at, has_reached, was_at }
import ./ordering { Order }
import ./reasons
import ./stages

// The box that a household would be in at this stage.
pub fn place_at(record: History, order: Order, stage: Size) -> Place {
  claim result.stage == stage and result.group == group_at(record.visits, order, stage)

  assigned = record.visits.first_where(visit => visit.stage == stages.assignment)
  is_in_group = order.positions.get(stages.assignment) is some(split) and split <= stage
  Place { stage, group: if is_in_group { assigned?.group() } else { none } }
}

// `missed` holds the rank of the reason that the household is counted under, if it gave any.
pub type Attendance = present | missed(Size?) | not_due

// The household wasn't at this screening or round, but has a row at that stage or a later one.
pub spec fn has_missed(record: History, order: Order, place: Place) -> Bool {
  stage = order.positions.keys().get(place.stage) else return false
  stage.kind is :screening | :round
    and place.group == group_at(record.visits, order, place.stage)
    and not has_reached(record.visits, order, place.stage)
    and any row in faults.judged(record) {
      order.positions.get(row.stage) is some(at) and place.stage <= at
    }
}

pub spec fn has_missed_for(rank: Size?, record: History, design: Design, place: Place) -> Bool {
  stage = design.shown.positions.keys().get(place.stage) else return false
  has_missed(record, design.shown, place)
    and reasons.is_highest_for(stage, rank, design.ranking, record.misses)
}

// Says what a counted household did at each stage that's shown.
pub fn by_stage(record: History, design: Design, boxes: Set<Place>) -> List<Attendance> {
  claim result.size == design.shown.positions.size
  claim every at, each in result {
    place = Place { stage: at, group: group_at(record.visits, design.shown, at) }
    (each is :present) == was_at(record.visits, design.shown, place)
      and (each is :missed(_)) == (boxes.has(place) and has_missed(record, design.shown, place))
      and every rank: Size? {
        (each == :missed(rank))
          == (boxes.has(place) and has_missed_for(rank, record, design, place))
      }
  }

  claim every each in result {
    if each is :missed(rank) { reasons.has_own_words(rank, design.ranking) }
  }

  positions = design.shown.positions
  furthest = record.visits_and_misses().filter_map(row => positions.get(row.stage)).max() else 0
  List.filled_by(positions.size, at => {
    stage = positions.key_at(at)
    if at == 0 or record.visits.any(visit => visit.stage == stage) { return :present }
    is_due = stage.kind is :screening | :round
      and at <= furthest
      and boxes.has(place_at(record, design.shown, at))
    if is_due {
      :missed(reasons.highest_for(stage, design.ranking, record.misses))
    } else {
      :not_due
    }
  })
}

// No household is both in a box and counted as missing it, and no `missed` row goes uncounted.
pub proof fn misses_are_true(record: History, design: Design, place: Place) {
  require is_possible(record, design)
  claim not (was_at(record.visits, design.shown, place) and has_missed(record, design.shown, place))
  claim every miss in record.misses {
    if design.shown.positions.get(miss.visit.stage) == place.stage
        and place.group == group_at(record.visits, design.shown, place.stage) {
      has_missed(record, design.shown, place)
    }
  }
}

// The household is counted, and has a `missed` row for a round that's shown.
pub fn counts_with_misses(record: History, design: Design) -> Bool {
  record.misses.any(miss => not design.omitted.has(miss.visit.stage))
    and designs.first_fault(record, design) is none
}
