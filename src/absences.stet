// Says who missed each screening and round, and why.
import ./faults
import ./flow { Flow, Place }
import ./history { History, Visit }
import ./ordering { Order }
import ./reasons
import ./stages { Stage }
import ./study { Design }

// The box that a household would be in at this stage.
pub fn place_at(record: History, order: Order, stage: Size) -> Place {
  claim result.stage == stage and result.group == study.group_at(record.visits, order, stage)

  assigned = record.visits.first_where(visit => visit.stage == stages.assignment)
  is_in_group = order.positions.get(stages.assignment) is some(split) and split <= stage
  Place { stage, group: if is_in_group { assigned?.group() } else { none } }
}

// `missed` holds the rank of the reason that the household is counted under, if it gave any.
pub type Attendance = present | missed(Size?) | not_due

// The household wasn't at this screening or round, but has a row at that stage or a later one.
pub spec fn has_missed(record: History, order: Order, place: Place) -> Bool {
  stage = order.positions.keys().get(place.stage) else return false
  stage.kind is :screening | :round
    and place.group == study.group_at(record.visits, order, place.stage)
    and not study.has_reached(record.visits, order, place.stage)
    and any row in faults.judged(record) {
      order.positions.get(row.stage) is some(at) and place.stage <= at
    }
}

spec fn has_missed_for(rank: Size?, record: History, design: Design, place: Place) -> Bool {
  stage = design.shown.positions.keys().get(place.stage) else return false
  has_missed(record, design.shown, place)
    and reasons.is_highest_for(stage, rank, design.ranking, record.misses)
}

// Says what a counted household did at each stage that's shown.
pub fn attendance(record: History, design: Design, boxes: Set<Place>) -> List<Attendance> {
  claim result.size == design.shown.positions.size
  claim every at, each in result {
    place = Place { stage: at, group: study.group_at(record.visits, design.shown, at) }
    (each is :present) == study.was_at(record.visits, design.shown, place)
      and (each is :missed(_)) == (boxes.has(place) and has_missed(record, design.shown, place))
      and every rank: Size? {
        (each == :missed(rank))
          == (boxes.has(place) and has_missed_for(rank, record, design, place))
      }
  }

  claim every each in result {
    if each is :missed(rank) { reasons.has_own_words(rank, design.ranking) }
  }

  positions = design.shown.positions
  furthest = record.visits_and_misses().filter_map(row => positions.get(row.stage)).max() else 0
  List.filled_by(positions.size, at => {
    stage = positions.key_at(at)
    if at == 0 or record.visits.any(visit => visit.stage == stage) { return :present }
    is_due = stage.kind is :screening | :round
      and at <= furthest
      and boxes.has(place_at(record, design.shown, at))
    if is_due {
      :missed(reasons.highest_for(stage, design.ranking, record.misses))
    } else {
      :not_due
    }
  })
}

// How many missed one box, by their reason's rank.
pub type Reasons = Map<Size?, Int>

pub spec fn under(missed: Map<Place, Reasons>, place: Place, rank: Size?) -> Int {
  if missed.get(place) is some(counts) { counts.get(rank) else 0 } else { 0 }
}

pub spec fn in_all(missed: Map<Place, Reasons>, place: Place) -> Int {
  if missed.get(place) is some(counts) { counts.values().sum() } else { 0 }
}

// No two reasons that are counted have the same words.
pub spec fn are_told_apart(missed: Map<Place, Reasons>, ranking: [Text]) -> Bool {
  every _, counts in missed {
    every rank, _ in counts { reasons.has_own_words(rank, ranking) }
  }
}

// Each box counts just the possible households that missed it, once each, under their
// highest-ranked reason. But nothing is counted unless one of them has a `missed` row for a round
// that isn't omitted.
pub spec fn counts_who_missed(
  missed: Map<Place, Reasons>,
  histories: [History],
  design: Design,
  counted: Flow,
) -> Bool {
  is_recorded = any record in histories {
    study.is_possible(record, design)
      and any miss in record.misses { not design.omitted.has(miss.visit.stage) }
  }

  if not is_recorded { return missed.is_empty() }
  every place: Place {
    if flow.into(counted.counts, :box(place)) > 0 {
      in_all(missed, place) == histories.count(record => {
        study.is_possible(record, design) and has_missed(record, design.shown, place)
      })
        and every rank: Size? {
          under(missed, place, rank) == histories.count(record => {
            study.is_possible(record, design) and has_missed_for(rank, record, design, place)
          })
        }
    }
  }
}

// The design and the flow have to come from these histories.
pub fn tally(histories: [History], design: Design, counted: Flow) -> Map<Place, Reasons> {
  claim counts_who_missed(result, histories, design, counted)
  claim are_told_apart(result, design.ranking)

  var missed = Map<Place, Reasons>()
  if not histories.any(record => counts_with_misses(record, design)) { return missed }
  boxes = counted.boxes()
  for done, record in histories {
    invariant are_told_apart(missed, design.ranking)
    invariant every place: Place {
      in_all(missed, place) == histories[..done].count(each => {
        boxes.has(place)
          and study.is_possible(each, design)
          and has_missed(each, design.shown, place)
      })
    }

    invariant every place: Place {
      every rank: Size? {
        under(missed, place, rank) == histories[..done].count(each => {
          boxes.has(place)
            and study.is_possible(each, design)
            and has_missed_for(rank, each, design, place)
        })
      }
    }

    if study.first_fault(record, design) is none {
      add_household(edit missed, record, design, boxes)
    }
  }

  missed
}

fn add_household(
  edit missed: Map<Place, Reasons>,
  record: History,
  design: Design,
  boxes: Set<Place>,
) {
  claim if are_told_apart(old missed, design.ranking) { are_told_apart(missed, design.ranking) }
  claim every place: Place {
    in_all(missed, place)
      == in_all(old missed, place)
        + Int(boxes.has(place) and has_missed(record, design.shown, place))
  }

  claim every place: Place {
    every rank: Size? {
      under(missed, place, rank)
        == under(old missed, place, rank)
          + Int(boxes.has(place) and has_missed_for(rank, record, design, place))
    }
  }

  for stage, each in attendance(record, design, boxes) {
    invariant if are_told_apart(old missed, design.ranking) {
      are_told_apart(missed, design.ranking)
    }

    invariant every place: Place {
      in_all(missed, place)
        == in_all(old missed, place) + Int(
          place.stage < stage and boxes.has(place) and has_missed(record, design.shown, place)
        )
    }

    invariant every place: Place {
      every rank: Size? {
        under(missed, place, rank)
          == under(old missed, place, rank) + Int(
            place.stage < stage and boxes.has(place) and has_missed_for(rank, record, design, place)
          )
      }
    }

    if each is :missed(rank) {
      add_one(edit missed, place_at(record, design.shown, stage), rank)
    }
  }
}

fn add_one(edit missed: Map<Place, Reasons>, place: Place, rank: Size?) {
  claim every other: Place {
    in_all(missed, other) == in_all(old missed, other) + Int(other == place)
  }

  claim every other: Place {
    every its: Size? {
      under(missed, other, its)
        == under(old missed, other, its) + Int(other == place and its == rank)
    }
  }

  claim every other, counts in missed {
    every its, _ in counts {
      its == rank or ((old missed).get(other) is some(had) and had.has(its))
    }
  }

  missed.get_or_insert(place, Map()).get_or_insert(rank, 0) += 1
}

fn counts_with_misses(record: History, design: Design) -> Bool {
  record.misses.any(miss => not design.omitted.has(miss.visit.stage))
    and study.first_fault(record, design) is none
}

// `group` is none if the round is a shared one, or has no place in the order.
pub data Boxless { household: Text, group: Text?, missed: Visit }

pub fn Boxless.message(self) -> Text {
  within = if @group is some(group) { " in \"{group}\"" } else { "" }
  "{@missed.stage.heading}{within}, missed by {@household} (line {@missed.line})"
}

// For each round and group, it has a row of the first such household in the file.
pub data NoBox { rows: List<Boxless> }

spec fn has_box(round: Stage, record: History, order: Order, counted: Flow) -> Bool {
  stage = order.positions.get(round) else return false
  place = Place { stage, group: study.group_at(record.visits, order, stage) }
  flow.into(counted.counts, :box(place)) > 0
}

spec fn can_be_shown(record: History, design: Design, counted: Flow) -> Bool {
  if study.is_possible(record, design) {
    every miss in record.misses {
      design.omitted.has(miss.visit.stage)
        or has_box(miss.visit.stage, record, design.shown, counted)
    }
  }
}

// The design and the flow have to come from these histories.
pub fn check(histories: [History], design: Design, counted: Flow) {
  claim succeeds == every record in histories { can_be_shown(record, design, counted) }

  boxes = counted.boxes()
  var boxless = Map<(Stage, Text?), Boxless>()
  for done, record in histories {
    invariant boxless.is_empty()
      == every each in histories[..done] { can_be_shown(each, design, counted) }

    if not counts_with_misses(record, design) { continue }
    spec was_empty = boxless.is_empty()
    for at, miss in record.misses {
      invariant boxless.is_empty()
        == (was_empty and every each in record.misses[..at] {
          design.omitted.has(each.visit.stage)
            or has_box(each.visit.stage, record, design.shown, counted)
        })

      round = miss.visit.stage
      if design.omitted.has(round) { continue }
      place = design.shown.positions.get(round).map(stage => place_at(record, design.shown, stage))
      if place is some(its) and boxes.has(its) { continue }
      row = Boxless { household: record.household, group: place?.group, missed: miss.visit }
      _ = boxless.get_or_insert((round, row.group), row)
    }
  }

  if not boxless.is_empty() { fail NoBox { rows: boxless.values() } }
}

// No household is both in a box and counted as missing it, and no `missed` row goes uncounted.
pub proof fn misses_are_true(record: History, design: Design, place: Place) {
  require study.is_possible(record, design)
  claim not (study.was_at(record.visits, design.shown, place)
    and has_missed(record, design.shown, place))
  claim every miss in record.misses {
    if design.shown.positions.get(miss.visit.stage) == place.stage
        and place.group == study.group_at(record.visits, design.shown, place.stage) {
      has_missed(record, design.shown, place)
    }
  }
}
