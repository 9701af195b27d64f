// Reads the team's records, and gathers them into a history for each household.
import csv
import time
import ./cleaning { tidy }
import ./history { BadRow, Departure, Flaw, History, Miss, Visit }
import ./stages { Event, Stage }
import ./stray_quotes

// A mistake that can't be put down to one household, so that no count could be trusted.
pub type FileError =
  | missing_column(Text)
  | repeated_column_names(line: Int)
  | no_household(line: Int)
  | swallowed_rows(line: Int)
  | empty

pub fn FileError.message(self) -> Text {
  match self {
    :missing_column(name) => "the first row has no \"{name}\" column"
    :repeated_column_names(line) => "line {line} repeats the names of the columns"
    :no_household(line) => "line {line} names no household"
    :swallowed_rows(line) => "line {line} has a cell that holds a line break, a date and an event, so a stray quote may have swallowed rows"
    :empty => "there are no households"
  }
}

const columns: [Str; 4] = ["household", "date", "event", "detail"]

// Returns the histories in the order in which their households first appear.
pub fn parse(text: Str) -> List<History> {
  separator = csv.guess_separator(text.replace(" ", ""))  // A space by a quote would mislead it.
  strict = cleaning.trim_around_quotes(text, separator)
  var reader = csv.reader(strict, separator)
  if not cleaning.next_filled_row(edit reader) { fail FileError.empty }
  refuse_swallowed_rows(reader, separator)
  first_row = ColumnNames { names: reader.row.map(cell => tidy(cell)), line: reader.line }
  [household_at, date_at, event_at, detail_at] = columns.map(
    name => first_row.find(name) else fail FileError.missing_column(name)
  ) else panic("there are four columns")

  var histories = List<History>(), positions = Map<Text, Size>()
  while cleaning.next_filled_row(edit reader) {
    refuse_swallowed_rows(reader, separator)
    cells = reader.row
    line = reader.line
    if cells.size != first_row.names.size { fail csv.ParseError { line, kind: :wrong_cell_count } }

    household = tidy(cells[household_at])
    if household.is_empty() { fail FileError.no_household(line) }

    word = tidy(cells[event_at])
    var row = Row {
      date: tidy(cells[date_at]),
      event: Event.read(word),
      word,
      detail: tidy(cells[detail_at]),
      line,
    }

    // To any other event, `reason` is one more column to ignore.
    if row.event == :missed and first_row.find("reason") is some(at) {
      row.reason = tidy(cells[at])
    }

    position = positions.get_or_insert(household, histories.size)
    if position == histories.size { histories.push(History { household }) }
    (date, event) = row.check() catch flaw {
      if has_column_names(cells) { fail FileError.repeated_column_names(line) }
      histories[position].bad_rows.push(BadRow { flaw, line, round: row.round() })
      continue
    }

    add_row(edit histories[position], date, event, row)
  }

  if histories.is_empty() { fail FileError.empty }
  histories
}

fn refuse_swallowed_rows(reader: csv.Reader, separator: csv.Separator) {
  if stray_quotes.suspect_line(reader, separator) is some(line) {
    fail FileError.swallowed_rows(line)
  }
}

data ColumnNames { names: List<Text>, line: Int }

// Only the columns that are used need names of their own, which is less than csv.named_reader asks.
fn ColumnNames.find(self, name: Str) -> Int? {
  if @names.count(each => each.equals_no_case_ascii(name)) > 1 {
    fail csv.ParseError { line: @line, kind: :duplicate_column }
  }

  @names.find_where(each => each.equals_no_case_ascii(name))
}

fn has_column_names(cells: [Text]) -> Bool {
  columns.all(name => cells.any(cell => tidy(cell).equals_no_case_ascii(name)))
}

// A row's cells, once they're tidied. `word` is its event as written, which may be no event at all.
data Row { date: Text, event: Event?, word: Text, detail: Text, reason: Text = "", line: Int }

fn Row.round(self) -> Stage? {
  stage = try @event?.stage(@detail)
  if stage.kind == :round { stage } else { none }
}

table flaw_if_no_detail(event: Event) -> Flaw? {
  :approached or :screened => none
  :assigned                => :no_group
  :interviewed             => :no_round
  :missed                  => :no_missed_round
  :left                    => :no_reason
}

// Returns the date and the event of a row that has no flaw.
fn Row.check(self) -> (time.Date, Event) {
  date = time.Date.read(@date) else fail Flaw.bad_date(@date)
  event = @event else fail Flaw.unknown_event(@word)
  if @detail.is_empty() and flaw_if_no_detail(event) is some(flaw) { fail flaw }
  (date, event)
}

fn add_row(edit record: History, date: time.Date, event: Event, take row: Row) {
  Row { detail, reason, line, .. } = take row
  if event == :left {
    record.departures.push(Departure { reason: detail, date, line })
    return
  }

  stage = event.stage(detail) else panic("every other event has a stage")
  visit = Visit { stage, detail, date, line }
  if event == :missed {
    is_blank = reason.is_empty() or reason == history.no_reason_recorded
    record.misses.push(Miss { visit, reason: if is_blank { none } else { reason } })
  } else {
    record.visits.push(visit)
  }
}
