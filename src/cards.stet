// Words the figure's boxes, the frames in them and the side boxes.
import ./absences { CountsByRank }
import ./flow { Place }
import ./history
import ./reasons
import ./study { Study }

pub data Line { text: Text, count: Int }

pub spec fn printed(lines: [Line]) -> Int { lines.sum(line => line.count) }

// What became of the households at one box. `left` is by the reason's rank.
pub data Tally {
  arrived: Int = 0,
  finished: Size = 0,
  no_later_record: Size = 0,
  did_not_return: Size = 0,
  left: Map<Size, Int> = Map(),
}

// What a stage's box says. Those that missed it are no part of its balance.
pub data Card {
  heading: Text,
  arrived: Line,
  finished: Size = 0,
  no_later_record: Size = 0,
  did_not_return: Size = 0,
  frame: FrameLines? = none,
}

pub data FrameLines { total: Line, reasons: List<Line> }

pub type Role = stage | departures | set_aside

// `count` is the number on the arrow that leads to it.
pub data SideBox { role: Role, heading: Text, lines: List<Line>, count: Int }

pub fn Card.of(found: Study, place: Place, tally: Tally) -> Card {
  claim result.arrived.count == tally.arrived
    and result.finished == tally.finished
    and result.no_later_record == tally.no_later_record
    and result.did_not_return == tally.did_not_return
  claim has_its_heading(result, place, found)
  claim says_who_missed(result, place, found) and has_distinct_reasons(result.frame)

  stage = found.stages[place.stage]
  (heading, verb): (Text, Str) = match stage.kind {
    :approach if found.impossible.is_empty() => ("All households", stage.kind.verb)
    :approach => ("Usable histories", "Households")
    :assignment => (place.group else panic("an assignment has a group"), stage.kind.verb)
    :screening | :round => (stage.heading, stage.kind.verb)
  }

  frame: FrameLines? = if stage.kind == :round and found.missed.get(place) is some(counts) {
    FrameLines.of(found.ranking, counts)
  } else {
    none
  }

  Card {
    heading,
    arrived: Line { text: verb, count: tally.arrived },
    finished: tally.finished,
    no_later_record: tally.no_later_record,
    did_not_return: tally.did_not_return,
    frame,
  }
}

// A screening's or a round's box has that stage's heading.
pub spec fn has_its_heading(card: Card, place: Place, found: Study) -> Bool {
  stage = found.stages.get(place.stage) else return false
  if stage.kind is :screening | :round { card.heading == stage.heading }
}

// The lines that are printed under the heading.
pub fn Card.lines(self) -> List<Line> {
  claim result.first() == @arrived
  claim printed(result) == @arrived.count + @finished + @no_later_record + @did_not_return

  // Each ending's number is beside its own words, and an ending that nobody had isn't named.
  claim number_beside("Finished here", result[1..]) == @finished
    and number_beside("No later record", result[1..]) == @no_later_record
    and number_beside("Did not return", result[1..]) == @did_not_return
  claim every line in result[1..] { line.count > 0 }

  var lines: List<Line> = [@arrived]
  if @did_not_return > 0 {
    lines.push(Line { text: "Did not return", count: @did_not_return })
  }

  if @finished > 0 { lines.push(Line { text: "Finished here", count: @finished }) }
  if @no_later_record > 0 {
    lines.push(Line { text: "No later record", count: @no_later_record })
  }

  lines
}

spec fn number_beside(words: Str, lines: [Line]) -> Int {
  lines.sum(line => if line.text == words { line.count } else { 0 })
}

// A round's box, and no other, says how many missed it and why.
pub spec fn says_who_missed(card: Card, place: Place, found: Study) -> Bool {
  if found.stages.get(place.stage)?.kind == :round and found.missed.get(place) is some(counts) {
    card.frame is some(frame) and lists_reasons(frame, found.ranking, counts)
  } else {
    card.frame is none
  }
}

// Each reason has a line with its own number, and those add up to the total above them.
spec fn lists_reasons(frame: FrameLines, ranking: [Text], counts: CountsByRank) -> Bool {
  frame.reasons.size == counts.size
    and frame.total.text == "Missed this round"
    and frame.total.count == counts.values().sum()
    and frame.total.count == printed(frame.reasons)
    and every rank, count in counts {
      any line in frame.reasons { names_reason(line, ranking, rank) and line.count == count }
    }
}

spec fn names_reason(line: Line, ranking: [Text], rank: Size?) -> Bool {
  if rank is some(at) { ranking.get(at) == line.text } else { line.text == "No reason recorded" }
}

pub spec fn has_distinct_reasons(frame: FrameLines?) -> Bool {
  if frame is some(lines) { lines.reasons.all_distinct(line => line.text) }
}

fn FrameLines.of(ranking: [Text], counts: CountsByRank) -> FrameLines {
  proved require every rank, _ in counts { reasons.has_own_words(rank, ranking) }
  claim lists_reasons(result, ranking, counts) and has_distinct_reasons(result)

  by_rank = counts.entry_list().sorted_by(entry => entry.key else ranking.size)
  FrameLines {
    total: Line { text: "Missed this round", count: counts.values().sum() },
    reasons: by_rank.map(entry => Line {
      text: if entry.key is some(rank) { ranking[rank] } else { history.no_reason_recorded },
      count: entry.value,
    }),
  }
}

pub spec fn gives_reason(side: SideBox?, ranking: [Text], rank: Int, count: Int) -> Bool {
  side is some(shown)
    and any line in shown.lines { ranking.get(rank) == line.text and line.count == count }
}

pub fn departures(ranking: [Text], tally: Tally) -> SideBox? {
  claim (result?.count else 0) == tally.left.values().sum()
  claim if result is some(side) { side.count == printed(side.lines) }
  claim every rank, count in tally.left { gives_reason(result, ranking, rank, count) }

  if tally.left.is_empty() { return none }
  by_rank = tally.left.entry_list().sorted_by(entry => entry.key)
  SideBox {
    role: :departures,
    heading: "Left the study",
    lines: by_rank.map(entry => Line { text: ranking[entry.key], count: entry.value }),
    count: tally.left.values().sum(),
  }
}

// The box above the usable histories, in a figure that has impossible ones.
pub fn all_households(count: Int) -> Card {
  Card { heading: "All households", arrived: Line { text: "Approached", count } }
}

pub fn set_aside(count: Int) -> SideBox {
  line = Line { text: "Impossible history, listed separately", count }
  SideBox { role: :set_aside, heading: "Set aside", lines: [line], count }
}
