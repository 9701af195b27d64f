// Draws short histories whose dates are in any order at all, and finds out by trying every order of
// their stages whether they could have happened.

// With so few days, ties and overlaps are common.
type Day = Int where 1 <= it <= 4

type Round = no_row | interviewed(Day) | missed(Day, again: Day)

pub data Diary { screened: Day?, assigned: Day?, rounds: [Round; 3] }

data Row { stage: Text, cells: Text, day: Day }

fn Diary.rows(self) -> List<Row> {
  var rows = List<Row>()
  if @screened is some(day) {
    rows.push(Row { stage: "screened", cells: "screened,", day })
  }

  if @assigned is some(day) {
    rows.push(Row { stage: "assigned", cells: "assigned,G", day })
  }

  for at, round in @rounds {
    stage = "Round {at}"
    match round {
      :no_row => {}
      :interviewed(day) => rows.push(Row { stage, cells: "interviewed,{at}", day })
      :missed(one, other) => for day in [one, other] {
        rows.push(Row { stage, cells: "missed,{at}", day })
      }
    }
  }

  rows
}

pub const column_names = "household,date,event,detail\n"

pub fn Diary.records(self, household: Str) -> Text {
  "{household},2026-01-01,approached,\n"
    + @rows().map(row => "{household},2026-01-0{row.day},{row.cells}\n").join("")
}

pub fn Diary.fits_some_order(self) -> Bool { can_be_ordered(@rows()) }

// Tries each stage as the first.
fn can_be_ordered(rows: [Row]) -> Bool {
  rows.is_empty() or rows.any(first => {
    rest = rows.filter(row => row.stage != first.stage)
    rows.all(row => row.stage != first.stage or rest.all(later => row.day <= later.day))
      and can_be_ordered(rest)
  })
}
