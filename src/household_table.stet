// Writes the table of households, whose rows are what the figure counts.
import csv
import ./attendance { Attendance, has_missed }
import ./designs { Design, is_possible }
import ./flow { Place }
import ./history { History }
import ./journeys { group_at, journey_of, was_at }
import ./study { Study }

// The design and the study have to come from these histories.
pub fn render(histories: [History], design: Design, found: Study) -> Text {
  boxes = found.flow.boxes()
  columns = columns_of(found, boxes)

  var writer = csv.Writer.for_people(',', line_ending: :lf)
  names: List<Text> = ["household", "group", "last stage", "ending", "reason"]
  writer.write_row(names + columns.map(stage => copy found.stages[stage].heading))
  for record in histories {
    writer.write_row(row_of(record, design, found, boxes, columns))
  }

  writer.take_text()
}

// Returns the positions of the screenings and rounds that have a box.
fn columns_of(found: Study, boxes: Set<Place>) -> List<Size> {
  // An omitted round has no column.
  claim every at in result {
    found.stages.get(at) is some(stage) and not found.omitted.has(stage)
  }

  Set.of(boxes.keys().map(place => place.stage))
    .keys()
    .filter(stage => found.stages[stage].kind is :screening | :round)
    .sorted()
}

fn row_of(
  record: History,
  design: Design,
  found: Study,
  boxes: Set<Place>,
  columns: [Size],
) -> List<Text> {
  claim result.size == 5 + columns.size and result[0] == record.household
  claim (result[3] == "set aside") == not is_possible(record, design)

  // "yes" is for just the boxes that the household is counted in, and a cell is otherwise empty
  // unless it missed that box.
  claim every at, stage in columns {
    place = Place { stage, group: group_at(record.visits, design.shown, stage) }
    is_counted = is_possible(record, design)
    was_there = is_counted and was_at(record.visits, design.shown, place)
    was_away = is_counted and boxes.has(place) and has_missed(record, design.shown, place)
    (result[5 + at] == "yes") == was_there
      and result[5 + at].is_empty() == not (was_there or was_away)
  }

  if designs.first_fault(record, design) is not none {
    cells: List<Text> = [record.household, "", "", "set aside", ""]
    return cells + List.filled(columns.size, "")
  }

  journey = journey_of(record, design, found.last_stage)
  last = journey.places[journey.places.size - 1]
  (ending, reason): (Str, Str) = match journey.ending {
    :left(rank) => ("left", found.ranking[rank])
    :did_not_return => ("did not return", "")
    :finished => ("finished here", "")
    :no_later_record => ("no later record", "")
  }

  attended = attendance.by_stage(record, design, boxes)
  cells: List<Text> = [
    record.household,
    last.group else "",
    found.stages[last.stage].heading,
    ending,
    reason,
  ]
  cells + columns.map(stage => cell(attended[stage], found.ranking))
}

fn cell(attendance: Attendance, ranking: [Text]) -> Text {
  claim (result == "yes") == (attendance is :present)
    and result.is_empty() == (attendance is :not_due)

  match attendance {
    :present => "yes"
    :missed(some(rank)) => "missed: {ranking[rank]}"
    :missed(none) => "missed"
    :not_due => ""
  }
}
