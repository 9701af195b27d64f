// Says when the design that was guessed from the histories is too doubtful to draw.
import ./cards { Line }
import ./designs { Design, is_possible }
import ./faults { Screening }
import ./history { History }
import ./stages { Kind, Stage }
import ./study { Impossible }

// One history is enough to give a study a screening, or an assignment.
pub table Guess | kind: Kind  | lack: Str                  | gain: Str     | row: Str {
  screening     | :screening  | "not having been screened" | "a screening" | "a screening"
  assignment    | :assignment | "never assigned"           | "a group"     | "an assignment"
}

// `line` has one of the rows that the guess came from.
pub data Cost { guess: Guess, set_aside: Int, counted: Int, line: Int }

pub fn Cost.message(self) -> Text {
  "{@set_aside.with_noun("household")} would be set aside as {@guess.lack}, "
    + "against {@counted.with_commas()} counted with {@guess.gain}. "
    + "Line {@line} has {@guess.row}. Correct the rows, or give --stages"
}

// Households would be set aside for having the `undated` stages without a group, though nothing
// shows that those come after the assignment.
pub data Doubts { costs: List<Cost>, undated: List<Stage> }

// The design and the impossible histories have to come from these histories.
pub fn check(histories: [History], design: Design, impossible: [Impossible]) {
  spec is_costly = impossible.count(each => each.fault is :unscreened(_))
      > counted_at(:screening, histories, design)
    or impossible.count(each => each.fault is :unassigned(_))
      > counted_at(:assignment, histories, design)
  claim if design.is_listed { succeeds } else if is_costly { fails }
  claim if fails and not is_costly { impossible.any(each => each.fault is :unassigned(_)) }

  if design.is_listed { return }
  unscreened = impossible.count(each => each.fault is :unscreened(_))
  unassigned = impossible.count(each => each.fault is :unassigned(_))
  var costs = List<Cost>()
  if excess(:screening, unscreened, histories, design) is some(cost) { costs.push(cost) }
  if excess(:assignment, unassigned, histories, design) is some(cost) { costs.push(cost) }
  undated = if unassigned > 0 { undated_stages(histories, design) } else { List<Stage>() }
  if not costs.is_empty() or not undated.is_empty() { fail Doubts { costs, undated } }
}

spec fn counted_at(kind: Kind, histories: [History], design: Design) -> Int {
  histories.count(record => {
    is_possible(record, design) and any visit in record.visits { visit.stage.kind == kind }
  })
}

fn excess(guess: Guess, set_aside: Size, histories: [History], design: Design) -> Cost? {
  claim (result is not none) == (set_aside > counted_at(guess.kind, histories, design))

  var counted = 0
  for record in histories {
    if counted >= set_aside { break }
    if record.visit_of(guess.kind) is not none and designs.first_fault(record, design) is none {
      counted += 1
    }
  }

  if counted >= set_aside { return none }
  Cost { guess, set_aside, counted, line: source_line(guess, histories, design) }
}

// A history that contradicts itself led to no guess, so correcting it wouldn't help.
fn source_line(guess: Guess, histories: [History], design: Design) -> Int {
  screening: Screening = if guess == :screening { :not_needed } else { design.screening }
  for record in histories {
    visit = record.visit_of(guess.kind) else continue
    if faults.contradiction(record, screening) is none { return visit.line }
  }

  panic("a guess comes from some history")
}

// A household needs a group if the dates put any one of its stages after the assignment.
fn undated_stages(histories: [History], design: Design) -> List<Stage> {
  ordered = design.order.stages()
  grouped = Set.of(ordered[design.order.positions[stages.assignment] + 1..])
  dated = seen_after_assignment(histories, design.screening)
  var undated = Set<Stage>()
  for record in histories {
    if record.visit_of(:assignment) is not none { continue }  // This is quicker than judging it.
    if designs.first_fault(record, design) is not some(:unassigned(_)) { continue }
    to_blame =
      record.visits_and_misses().map(visit => copy visit.stage).filter(stage => grouped.has(stage))
    if not to_blame.any(stage => dated.has(stage)) { undated.extend(to_blame) }
  }

  ordered.filter(stage => undated.has(stage))
}

// The stages that some history with a say in the order has on a later day than its assignment.
// A `missed` row has no such say.
fn seen_after_assignment(histories: [History], screening: Screening) -> Set<Stage> {
  var seen = Set<Stage>()
  for record in histories {
    assigned = record.visit_of(:assignment) else continue
    if faults.contradiction(record, screening) is not none { continue }
    for visit in record.visits {
      if visit.date > assigned.date { seen.add(visit.stage) }
    }
  }

  seen
}
