// Reads the team's records, and gathers them into a history for each household.
import csv
import ./cleaning { tidy }
import ./history { BadRow, History }
import ./stray_quotes

// A mistake that can't be put down to one household, so that no count could be trusted.
pub type FileError =
  | missing_column(Text)
  | repeated_column_names(line: Int)
  | no_household(line: Int)
  | swallowed_rows(line: Int)
  | empty

pub fn FileError.message(self) -> Text {
  match self {
    :missing_column(name) => "the first row has no \"{name}\" column"
    :repeated_column_names(line) => "line {line} repeats the names of the columns"
    :no_household(line) => "line {line} names no household"
    :swallowed_rows(line) => "line {line} has a cell that holds a line break, a date and an event, so a stray quote may have swallowed rows"
    :empty => "there are no households"
  }
}

const columns: [Str; 4] = ["household", "date", "event", "detail"]

// Returns the histories in the order in which their households first appear.
pub fn parse(text: Str) -> List<History> {
  separator = csv.guess_separator(text.replace(" ", ""))  // A space by a quote would mislead it.
  strict = cleaning.trim_around_quotes(text, separator)
  var reader = csv.reader(strict, separator)
  if not cleaning.next_filled_row(edit reader) { fail FileError.empty }
  refuse_swallowed_rows(reader, separator)
  first_row = ColumnNames { names: reader.row.map(cell => tidy(cell)), line: reader.line }
  [household_at, date_at, event_at, detail_at] = columns.map(
    name => first_row.find(name) else fail FileError.missing_column(name)
  ) else panic("there are four columns")

  var histories = List<History>(), positions = Map<Text, Size>()
  while cleaning.next_filled_row(edit reader) {
    refuse_swallowed_rows(reader, separator)
    row = reader.row
    if row.size != first_row.names.size {
      fail csv.ParseError { line: reader.line, kind: :wrong_cell_count }
    }

    household = tidy(row[household_at])
    if household.is_empty() { fail FileError.no_household(reader.line) }

    position = positions.get_or_insert(household, histories.size)
    if position == histories.size { histories.push(History { household }) }
    edit record = histories[position]
    (event, detail) = (tidy(row[event_at]), tidy(row[detail_at]))

    // To any other event, `reason` is one more column to ignore.
    reason = if history.is_miss(event) and first_row.find("reason") is some(at) {
      tidy(row[at])
    } else {
      ""
    }

    record.add(tidy(row[date_at]), event, detail, reason, reader.line) catch flaw {
      if has_column_names(row) { fail FileError.repeated_column_names(reader.line) }
      record.bad_rows.push(BadRow {
        flaw,
        line: reader.line,
        round: history.round_in(event, detail),
      })
    }
  }

  if histories.is_empty() { fail FileError.empty }
  histories
}

fn refuse_swallowed_rows(reader: csv.Reader, separator: csv.Separator) {
  if stray_quotes.suspect_line(reader, separator) is some(line) {
    fail FileError.swallowed_rows(line)
  }
}

data ColumnNames { names: List<Text>, line: Int }

// Only the columns that are used need names of their own, which is less than csv.named_reader asks.
fn ColumnNames.find(self, name: Str) -> Int? {
  if @names.count(each => each.equals_no_case_ascii(name)) > 1 {
    fail csv.ParseError { line: @line, kind: :duplicate_column }
  }

  @names.find_where(each => each.equals_no_case_ascii(name))
}

fn has_column_names(row: [Text]) -> Bool {
  columns.all(name => row.any(cell => tidy(cell).equals_no_case_ascii(name)))
}
