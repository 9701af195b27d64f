import ./samples

const header = "household,date,event,detail\n"

fn january(day: Int) -> time.Date { time.Date.of(2026, 1, day) else panic("that's a date") }

test "rows are gathered by household, wherever they are in the file" {
  rows = "B,2026-01-03,assigned,Control\nA,2026-01-01,screened,\nB,2026-01-09,left,Moved\n"
  expect parse(header + rows) == [
    History {
      household: "B",
      visits: [Visit { stage: assignment, group: "Control", date: january(3), line: 2 }],
      departures: [Departure { reason: "Moved", date: january(9), line: 4 }],
    },
    History {
      household: "A",
      visits: [Visit { stage: Stage { kind: :screened }, group: none, date: january(1), line: 3 }],
    },
  ]
}

test "a spreadsheet's export is read" {
  text = "\u{feff}Event;Notes; Household ;Detail;Date\r\nInterviewed ;x; A ;\"6\n  months\";2026-01-02\r\n;;;;\r\n"
  stage = Stage { kind: :interviewed, name: "6 months" }
  visit = Visit { stage, group: none, date: january(2), line: 2 }
  expect parse(text) == [History { household: "A", visits: [visit] }]
}

test "a row that makes no sense stays with its household" {
  flaws =
    samples.histories(["assigned; interviewed; left; phoned"])[0].bad_rows.map(row => row.flaw)
  expect flaws == [:no_group, :no_round, :no_reason, :unknown_event("phoned")]

  date = each("2026-02-30", "01/02/2026", "")
  expect parse("{header}A,{date},screened,\n")
    == [History { household: "A", bad_rows: [BadRow { flaw: :bad_date(date), line: 2 }] }]
}

test "a file is refused if its households can't be counted" {
  expect parse("household,date,event\n") fails FileError.missing_column("detail")
  expect parse(header) fails FileError.empty
  expect parse(header + " ,2026-01-01,screened,\n") fails FileError.no_household(2)
  expect parse(header + "A,2026-01-01,left,Ill, at home\n") fails csv.ParseError { line: 2, .. }
}

expect Stage { kind: :interviewed, name: "2" }.title() == "Round 2"
expect Stage { kind: :interviewed, name: "2 years" }.title() == "2 years"
expect Stage { kind: :screened }.title() == "Screening"
expect tidy(" De\u{301}ce\u{300}s\u{a0} 2") == "Décès 2"

test "spaces around a cell never count, whatever their kind" {
  space = each(" ", "\u{a0}", "\u{3000}")
  text = "{header}A,2026-01-01,assigned,X\n"
  padded = text.lines().map(line => space + line.replace(",", "{space},{space}") + space)
  expect parse(padded.join("\n")) == parse(text)
  expect parse("{header}A,2026-01-01{space},{space}screened,\n")[0].bad_rows == []
}

test "a household isn't split by a difference that nobody can see" {
  again = each("E\u{301} 1", "É\u{a0}1", "\u{feff}É 1", "É 1\u{200b}")
  expect parse("{header}É 1,2026-01-01,screened,\n{again},2026-01-02,left,Died\n").size == 1
}
