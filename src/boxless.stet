// Stops for a missed round that has no box to show who missed it.
import ./attendance
import ./designs { Design, is_possible }
import ./flow { Flow, Place }
import ./history { History, Visit }
import ./journeys { group_at }
import ./ordering { Order }
import ./stages { Stage }

// `group` is none if the round is a shared one, or has no place in the order.
pub data Boxless { household: Text, group: Text?, missed: Visit }

pub fn Boxless.message(self) -> Text {
  within = if @group is some(group) { " in \"{group}\"" } else { "" }
  "{@missed.stage.heading}{within}, missed by {@household} (line {@missed.line})"
}

// For each round and group, it has a row of the first such household in the file.
pub data NoBox { rows: List<Boxless> }

spec fn has_box(round: Stage, record: History, order: Order, counted: Flow) -> Bool {
  stage = order.positions.get(round) else return false
  place = Place { stage, group: group_at(record.visits, order, stage) }
  flow.into(counted.counts, :box(place)) > 0
}

spec fn can_be_shown(record: History, design: Design, counted: Flow) -> Bool {
  if is_possible(record, design) {
    every miss in record.misses {
      design.omitted.has(miss.visit.stage)
        or has_box(miss.visit.stage, record, design.shown, counted)
    }
  }
}

// The design and the flow have to come from these histories.
pub fn check(histories: [History], design: Design, counted: Flow) {
  claim succeeds == every record in histories { can_be_shown(record, design, counted) }

  boxes = counted.boxes()
  var boxless = Map<(Stage, Text?), Boxless>()
  for done, record in histories {
    invariant boxless.is_empty()
      == every each in histories[..done] { can_be_shown(each, design, counted) }

    if not attendance.counts_with_misses(record, design) { continue }
    spec was_empty = boxless.is_empty()
    for at, miss in record.misses {
      invariant boxless.is_empty()
        == (was_empty and every each in record.misses[..at] {
          design.omitted.has(each.visit.stage)
            or has_box(each.visit.stage, record, design.shown, counted)
        })

      round = miss.visit.stage
      if design.omitted.has(round) { continue }
      place = design.shown.positions.get(round)
        .map(stage => attendance.place_at(record, design.shown, stage))
      if place is some(its) and boxes.has(its) { continue }
      row = Boxless { household: record.household, group: place?.group, missed: miss.visit }
      _ = boxless.get_or_insert((round, row.group), row)
    }
  }

  if not boxless.is_empty() { fail NoBox { rows: boxless.values() } }
}
