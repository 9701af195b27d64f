// Says who missed each screening and round, and why.
import ./flow { Flow, Place }
import ./history { History, Stage, Visit }
import ./stages { Order }
import ./study { Design }

// The box that a household would be in at this stage.
pub fn place_at(record: History, order: Order, stage: Size) -> Place {
  claim result.stage == stage and result.group == study.group_at(record.visits, order, stage)

  assigned = record.visits.first_where(visit => visit.stage == history.assignment)
  is_in_group = order.positions.get(history.assignment) is some(split) and split <= stage
  Place { stage, group: if is_in_group { assigned?.group } else { none } }
}

// `group` is none if the round is a shared one, or has no place in the order.
pub data Boxless { household: Text, group: Text?, missed: Visit }

pub fn Boxless.message(self) -> Text {
  within = if @group is some(group) { " in \"{group}\"" } else { "" }
  "{@missed.stage.title}{within}, missed by {@household} (line {@missed.line})"
}

// It has the first row for each round and group.
pub data NoBox { rows: List<Boxless> }

spec fn has_box(round: Stage, record: History, order: Order, counted: Flow) -> Bool {
  stage = order.positions.get(round) else return false
  place = Place { stage, group: study.group_at(record.visits, order, stage) }
  flow.into(counted.counts, :box(place)) > 0
}

spec fn can_be_shown(record: History, design: Design, counted: Flow) -> Bool {
  if study.is_possible(record, design) {
    every miss in record.misses { has_box(miss.visit.stage, record, design.order, counted) }
  }
}

// The design and the flow have to come from these histories.
pub fn check(histories: [History], design: Design, counted: Flow) {
  claim succeeds == every record in histories { can_be_shown(record, design, counted) }

  boxes = counted.boxes()
  var boxless = Map<(Stage, Text?), Boxless>()
  for record in histories {
    if record.misses.is_empty() or study.first_fault(record, design) is not none { continue }
    for miss in record.misses {
      round = miss.visit.stage
      place = design.order.positions.get(round).map(stage => place_at(record, design.order, stage))
      if place is some(its) and boxes.has(its) { continue }
      row = Boxless { household: record.household, group: place?.group, missed: miss.visit }
      _ = boxless.get_or_insert((round, row.group), row)
    }
  }

  if not boxless.is_empty() { fail NoBox { rows: boxless.values() } }
}
