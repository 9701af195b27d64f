// Puts the study's stages in order, from the histories or from the team's own list.
import csv
import graph
import time
import ./cleaning
import ./history { Flaw, History }
import ./stages { Event, Stage }

// Each stage's position, counted from the approach at 0.
pub type Order { pub readonly positions: Map<Stage, Size> }
  claim @positions.get(stages.approach) == 0

  // No two stages share a position, and none is skipped.
  claim every at, entry in @positions.entry_list() { entry.value == at }

// All that's known before the order is worked out: the approach comes first.
pub const approach_only = order_of([])

pub fn Order.stages(self) -> List<Stage> {
  claim every stage, position in @positions { result.get(position) == stage }

  @positions.keys()
}

// It has just the stages of `whole` that aren't omitted, and in the same order.
pub spec fn Order.is_without(self, whole: Order, omitted: Set<Stage>) -> Bool {
  @positions.keys() == whole.positions.keys().filter(stage => not omitted.has(stage))
}

pub fn Order.without(self, omitted: Set<Stage>) -> Order {
  proved require not omitted.has(stages.approach)
  claim result.is_without(self, omitted)

  var positions = Map<Stage, Size>()
  for done, stage in @stages() {
    invariant positions.keys() == @positions.keys()[..done].filter(each => not omitted.has(each))
    invariant if done > 0 { positions.get(stages.approach) == 0 }

    prove not @positions.keys()[..done].has(stage)
    prove not positions.keys().has(stage)
    prove not positions.has(stage)
    if not omitted.has(stage) { positions[stage] = positions.size }
  }

  Order { positions }
}

// The histories disagree about the order of these stages, and no majority settles it.
pub data Unsettled { stages: List<Stage> }

// One stage comes before another if more households have it on an earlier day than on a later one.
// Where that says nothing, stages keep their usual order.
pub fn discover(histories: [History]) -> Order {
  usual = usual_order(histories).positions
  votes = count_votes(histories, usual)
  var edges = List<(Int, Int)>()
  for (first, second), support in votes {
    against = votes.get((second, first)) else 0
    if support > against or (support == against and first < second) { edges.push((first, second)) }
  }

  // A guess between two rounds would decide whose history is called impossible.
  edges.sort()
  for (first, second) in edges {
    is_tie = votes.get((first, second)) == votes.get((second, first))
    if is_tie and usual.key_at(first).kind == usual.key_at(second).kind {
      fail Unsettled { stages: [usual.key_at(first), usual.key_at(second)] }
    }
  }

  precedes = graph.Graph.from_edges(usual.size, edges) else panic("votes are between known stages")
  _ = precedes.reverse_toposort() catch cycle {
    fail Unsettled { stages: cycle.nodes.map(node => copy usual.key_at(node)) }
  }

  order_of(lowest_first(precedes, usual.size).map(node => copy usual.key_at(node)))
}

fn order_of(listed: [Stage]) -> Order {
  var positions = Map<Stage, Size>()
  positions[stages.approach] = 0
  for stage in listed { _ = positions.get_or_insert(stage, positions.size) }
  Order { positions }
}

// Screening comes before assignment, and that before interviews. Then the median date decides.
fn usual_order(histories: [History]) -> Order {
  var dates = Map<Stage, List<time.Date>>()
  for each in histories {
    for visit in each.visits { dates.get_or_insert(visit.stage, []).push(visit.date) }
  }

  names = stage_names(histories)
  medians = dates.map((stage, days) => (copy stage, days.sorted()[days.size / 2]))
  sorted = medians.sorted_by(((stage, median)) => (Int(stage.kind), median, names[stage][..]))
  order_of(sorted.map(((stage, _)) => copy stage))
}

// For each pair of positions in `usual`, counts the households that have the first on an earlier
// day.
fn count_votes(histories: [History], usual: Map<Stage, Size>) -> Map<(Int, Int), Int> {
  var votes = Map<(Int, Int), Int>()
  for each in histories {
    visits = each.visits.map(visit => (Int(usual[visit.stage]), visit.date))
    for (first, first_date) in visits {
      for (second, second_date) in visits {
        if first_date < second_date { votes.increment((first, second)) }
      }
    }
  }

  votes
}

// Sorts a graph that has no cycle, always taking the lowest node whose predecessors are all taken.
// The library's sort makes no promise about nodes that no path connects.
fn lowest_first(precedes: graph.Graph, node_count: Size) -> List<Int> {
  follows = precedes.reversed()
  var waiting_for = List.filled_by(node_count, node => Int(follows.successors(node).size))
  var ready = Heap<Int>(), sorted = List<Int>()
  for node, count in waiting_for {
    if count == 0 { ready.push(node, (a, b) => a < b) }
  }

  while ready.pop((a, b) => a < b) is some(node) {
    sorted.push(node)
    for next in precedes.successors(node) {
      waiting_for[next] -= 1
      if waiting_for[next] == 0 { ready.push(next, (a, b) => a < b) }
    }
  }

  sorted
}

pub data BadList { line: Int, message: Text }

// Reads one stage from each line, as an event and a detail, such as "interviewed,6 months".
pub fn parse(text: Str) -> Order {
  strict = cleaning.trim_around_quotes(text, ',')
  var reader = csv.reader(strict, ','), listed = List<Stage>()
  while cleaning.next_filled_row(edit reader) {
    line = reader.line
    cells = reader.row.map(cell => cleaning.tidy(cell))
    if cells.size > 2 {
      fail BadList { line, message: "expected only an event and a detail" }
    }

    (word, detail) = (cells[0], cells.get(1) else "")
    stage = match Event.read(word) {
      none | some(:missed) | some(:left) => fail BadList {
        line,
        message: "\"{word}\" isn't approached, screened, assigned or interviewed",
      }
      some(event) => event.stage(detail)
        else fail BadList { line, message: Flaw.no_round.message() }
    }

    if listed.has(stage) {
      fail BadList { line, message: "\"{stage.heading}\" is listed twice" }
    }

    if stage == stages.approach and not listed.is_empty() {
      fail BadList { line, message: "the approach can only come first" }
    }

    listed.push(stage)
  }

  order_of(listed)
}

// Lists the stages that some household reached, and that the order leaves out.
pub fn unlisted(order: Order, histories: [History]) -> List<Stage> {
  var missing = Set<Stage>()
  for each in histories {
    for visit in each.visits {
      if not order.positions.has(visit.stage) { missing.add(visit.stage) }
    }
  }

  missing.keys()
}

pub data UnknownRounds { names: List<Text> }

// Each name has to be a round's, in the histories or in the team's list.
pub fn rounds_named(names: [Text], histories: [History], listed: Order?) -> Set<Stage> {
  claim if succeeds {
    every round in result { round.kind == :round }
  }

  var rounds = Set<Stage>(), unknown = List<Text>()
  if names.is_empty() { return rounds }  // Most runs needn't look through the histories.

  var known = Set<Stage>()
  if listed is some(order) { known.extend(order.stages()) }
  for record in histories { known.extend(record.rounds()) }
  for name in names {
    tidied = cleaning.tidy(name)
    round = Stage(:round, tidied)
    if not tidied.is_empty() and known.has(round) {
      rounds.add(round)
    } else {
      unknown.push_unique(name)
    }
  }

  if not unknown.is_empty() { fail UnknownRounds { names: unknown } }
  rounds
}

// How the histories spell each stage. Of two spellings it's the lower, whatever the rows' order.
fn stage_names(histories: [History]) -> Map<Stage, Text> {
  var names = Map<Stage, Text>()
  for each in histories {
    for visit in each.visits {
      edit name = names.get_or_insert(visit.stage, visit.name())
      if visit.name() < name { name = visit.name() }
    }
  }

  names
}

// Writes stages as lines for the team to put in its list.
pub fn as_lines(list: [Stage], histories: [History]) -> Text {
  names = stage_names(histories)
  var writer = csv.Writer.for_programs(',', line_ending: :lf)
  for stage in list { writer.write_row([stage.kind.event.name, names[stage][..]]) }
  writer.take_text().trim_end()
}
