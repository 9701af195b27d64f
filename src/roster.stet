// Writes the table of households, whose rows are what the figure counts.
import csv
import ./absences { Attendance }
import ./flow { Place }
import ./history { History }
import ./study { Design, Study }

// The design and the study have to come from these histories.
pub fn render(histories: [History], design: Design, found: Study) -> Text {
  boxes = found.flow.boxes()
  columns = Set.of(boxes.keys().map(place => place.stage))
    .keys()
    .filter(stage => found.stages[stage].kind is :screened | :interviewed)
    .sorted()

  var writer = csv.Writer.for_people(',', line_ending: :lf)
  names: List<Text> = ["household", "group", "last stage", "ending", "reason"]
  writer.write_row(names + columns.map(stage => copy found.stages[stage].title))
  for record in histories {
    writer.write_row(row_of(record, design, found, boxes, columns))
  }

  writer.take_text()
}

// `columns` has the positions of the screenings and rounds that have a box.
fn row_of(
  record: History,
  design: Design,
  found: Study,
  boxes: Set<Place>,
  columns: [Size],
) -> List<Text> {
  if study.first_fault(record, design) is not none {
    cells: List<Text> = [record.household, "", "", "set aside", ""]
    return cells + List.filled(columns.size, "")
  }

  journey = study.journey_of(record, design)
  last = journey.places[journey.places.size - 1]
  (ending, reason): (Str, Str) = match journey.ending {
    :left(rank) => ("left", found.ranking[rank])
    :did_not_return => ("did not return", "")
    :finished if last.stage == found.last_stage => ("finished here", "")
    :finished => ("no later record", "")
  }

  attended = absences.attendance(record, design, boxes)
  cells: List<Text> = [
    record.household,
    last.group else "",
    found.stages[last.stage].title,
    ending,
    reason,
  ]
  cells + columns.map(stage => cell(attended[stage], found.ranking))
}

fn cell(attendance: Attendance, ranking: [Text]) -> Text {
  match attendance {
    :present => "yes"
    :missed(some(rank)) => "missed: {ranking[rank]}"
    :missed(none) => "missed"
    :not_due => ""
  }
}
