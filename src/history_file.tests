import random
import unicode
import ./test_helpers/samples

const header = "household,date,event,detail\n"

fn january(day: Int) -> time.Date { time.Date.of(2026, 1, day) else panic("that's a date") }

test "rows are gathered by household, wherever they are in the file" {
  rows = "B,2026-01-03,assigned,Control\nA,2026-01-01,screened,\nB,2026-01-09,left,Moved\n"
  expect parse(header + rows) == [
    History {
      household: "B",
      visits: [Visit { stage: stages.assignment, detail: "Control", date: january(3), line: 2 }],
      departures: [Departure { reason: "Moved", date: january(9), line: 4 }],
    },
    History {
      household: "A",
      visits: [Visit { stage: Stage(:screening), date: january(1), line: 3 }],
    },
  ]
}

test "a spreadsheet's export is read" {
  text = "\u{feff}Event;Notes; Household ;Detail;Date\r\nInterviewed ;x; A ;\"6\n  months\";2026-01-02\r\n;;;;\r\n"
  stage = Stage(:round, "6 months")
  visit = Visit { stage, detail: "6 months", date: january(2), line: 2 }
  expect parse(text) == [History { household: "A", visits: [visit] }]
}

test "a row that makes no sense stays with its household" {
  flaws =
    samples.histories(["assigned; interviewed; left; phoned"])[0].bad_rows.map(row => row.flaw)
  expect flaws == [:no_group, :no_round, :no_reason, :unknown_event("phoned")]

  date = each("2026-02-30", "01/02/2026", "")
  expect parse("{header}A,{date},screened,\n")
    == [History { household: "A", bad_rows: [BadRow { flaw: :bad_date(date), line: 2 }] }]
}

test "a file is refused if its households can't be counted" {
  expect parse("household,date,event\n") fails FileError.missing_column("detail")
  expect parse(header) fails FileError.empty
  expect parse("") fails FileError.empty
  expect parse(header + "A,2026-01-01,screened\n") fails csv.ParseError { line: 2, .. }
  expect parse(header + " ,2026-01-01,screened,\n") fails FileError.no_household(2)
  expect parse(header + "A,2026-01-01,left,Ill, at home\n") fails csv.ParseError { line: 2, .. }
}

test "spaces around a cell never count, whatever their kind" {
  space = each(" ", "\u{a0}", "\u{3000}")
  text = "{header}A,2026-01-01,assigned,X\n"
  padded = text.lines().map(line => space + line.replace(",", "{space},{space}") + space)
  expect parse(padded.join("\n")) == parse(text)
  expect parse("{header}A,2026-01-01{space},{space}screened,\n")[0].bad_rows == []
}

test "a household isn't split by a difference that nobody can see" {
  again = each("E\u{301} 1", "É\u{a0}1", "\u{feff}É 1", "É 1\u{200b}")
  expect parse("{header}É 1,2026-01-01,screened,\n{again},2026-01-02,left,Died\n").size == 1
}

// Ways to change a cell's text without changing how it looks.
type Disguise = padded(Blank) | respaced(Blank) | accents_apart | hiding(Unseen, at: u8)

table Blank | written: Str {
  two       | "  "
  no_break  | "\u{a0}"
  wide      | "\u{3000}"
}

table Unseen      | written: Str {
  soft_hyphen     | "\u{ad}"
  zero_width      | "\u{200b}"
  left_to_right   | "\u{200e}"
  end_of_embedded | "\u{202c}"
  word_joiner     | "\u{2060}"
  byte_order      | "\u{feff}"
}

fn Disguise.applied_to(self, cell: Str) -> Text {
  match self {
    :padded(blank) => "{blank.written}{cell}{blank.written}"
    :respaced(blank) => cell.words().list().join(blank.written)
    :accents_apart => unicode.nfd(cell)
    :hiding(unseen, at) => {
      start = cell.first_bytes(Int(at) % (cell.size + 1))
      "{start}{unseen.written}{cell.trim_prefix(start)}"
    }
  }
}

test "files that look the same are read the same" (disguises: List<(u8, Disguise)>) {
  plain = header
    + "É 1,2026-01-01,assigned,Café au lait\nÉ 1,2026-01-02,interviewed,Été 1\n"
    + ",,,\nÉ 1,2026-01-03,left,Décès subit\nÉ 2,2026-01-03,left,\n"
  var rows = csv.rows(plain, ',')
  for (at, disguise) in disguises {
    edit cell = rows[Int(at) / 4 % rows.size][Int(at) % 4]
    cell = disguise.applied_to(cell)
  }

  expect parse(rows.map(row => row.join(",")).join("\n")) == parse(plain)
}

test "households that look different stay apart" {
  names: List<Str> = ["É 1", "E 1", "é 1", "É1", "É 01", "É ¹", "می\u{200c}رود", "میرود"]
  rows = names.map(name => "{name},2026-01-01,screened,\n")
  expect parse(header + rows.join("")).map(each => each.household[..]) == names
}

test "spaces around a quoted cell, or on a line of their own, don't count" {
  row = each(`A, 2026-01-01, left, "Ill, at home" `, "A,2026-01-01,left,\"Ill, at home\"\n  ")
  expect parse(header + row)[0].departures[0].reason == "Ill, at home"
}

test "other columns are ignored even if they share a name, but ours can't" {
  expect parse("household,date,event,detail,note,Note\nA,2026-01-01,screened,,,\n").size == 1
  expect parse("household,date,event,detail,Date\n") fails csv.ParseError {
    line: 1,
    kind: :duplicate_column,
  }
}

type Spaces = Int where 0 <= it <= 2

test "separators, quotes, padding, blank lines and other columns change nothing" (
  notes_at: List<u8>,
  styles: [(Spaces, Bool, Spaces); 7],
  last_line: Spaces,
) {
  plain = header + "A,2026-01-01,screened,\nA,2026-01-02,left,Moved away\nB,soon,screened,\n"
  var rows = csv.rows(plain, ',')
  for at in notes_at {
    for edit row in rows { row.insert(Int(at) % (row.size + 1), "note") }
  }

  var done = 0
  for edit row in rows {
    for edit cell in row {
      (before, is_quoted, after) = styles[done % 7]
      quote = if is_quoted { `"` } else { "" }
      cell = "{" ".repeat(before)}{quote}{cell}{quote}{" ".repeat(after)}"
      done += 1
    }
  }

  separator = each(",", ";", "\t", "|")
  text = rows.map(row => row.join(separator) + "\n").join("") + " ".repeat(last_line)
  expect parse(text) == parse(plain)
}

test "the heading of a second export isn't a household" {
  export = header + "A,2026-01-01,left,Moved\n"
  expect parse(export + export) fails FileError(_)
}

test "a second heading is refused wherever it is, and however its columns go" (seed: u32) {
  var rng = random.new(seed)
  var names = ["household", "date", "event", "detail"].map(name => {
    if rng.below(2) == 0 { "\u{feff}{name}" } else { name.upper_ascii() }
  })

  rng.shuffle(edit names)
  var lines = samples.records(["screened", "left household"]).lines().map(line => "{line}")
  at = each(1..=3)
  lines.insert(at, names.join(","))
  expect refusal(lines.join("\n")) == "line {at + 1} repeats the names of the columns"
}

fn refusal(text: Str) -> Text? {
  _ = parse(text) catch FileError(mistake) { return mistake.message() }
  none
}

expect refusal(header + "household,2026-01-01,left,detail\n") is none

test "a missed round is no visit, and needn't have a reason" {
  rows = "A,2026-01-02, Away ,MISSED,2\nA,2026-01-03,,missed,Round 2\n"
  visit = Visit { stage: Stage(:round, "2"), detail: "2", date: january(2), line: 2 }

  again = Visit { ..visit, detail: "Round 2", date: january(3), line: 3 }
  expect parse("household,date,Reason,event,detail\n{rows}") == [
    History {
      household: "A",
      misses: [Miss { visit, reason: "Away" }, Miss { visit: again, reason: none }],
    },
  ]
  expect parse("{header}A,2026-01-02,missed,2\n")[0].misses == [Miss { visit, reason: none }]
  expect samples.histories(["missed:Away"])[0].bad_rows
    == [BadRow { flaw: :no_missed_round, line: 2 }]
}

test "other events ignore the reason, even if there are two" {
  expect samples.histories(["interviewed 1:Late; left Died:Away"])
    == samples.histories(["interviewed 1; left Died"])
  twice = "household,date,event,detail,reason,Reason\nA,2026-01-01,left,Died,a,b\n"
  expect parse(twice)
    == samples.histories(["left Died"]).map(each => History { ..each, household: "A" })
  expect parse("{twice}A,2026-01-01,missed,1,a,b\n") fails csv.ParseError {
    line: 1,
    kind: :duplicate_column,
  }
}
