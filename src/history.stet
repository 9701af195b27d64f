// Reads the team's records, and gathers them into a history for each household.
import csv
import time
import unicode

// The kinds of visit, in their usual order. A case's name is its word in the `event` column.
pub table Kind | verb: Str     | heading: Str {
  approached   | "Approached"  | "Approach"
  screened     | "Screened"    | "Screening"
  assigned     | "Assigned"    | "Assignment"
  interviewed  | "Interviewed" | "Round"
}

// A stage is known by its heading, so "2" and "Round 2" are one round.
pub data Stage { kind: Kind, heading: Text }

pub fn Stage.new(kind: Kind, name: Str = "") -> Stage {
  if name.is_empty() { return Stage { kind, heading: kind.heading } }
  is_number = name.bytes.all(byte => byte.is_digit())
  Stage { kind, heading: if is_number { "{kind.heading} {name}" } else { name } }
}

pub const approach = Stage { kind: :approached, heading: Kind.approached.heading }
pub const assignment = Stage { kind: :assigned, heading: Kind.assigned.heading }

// Only an assignment has a group. `is_spelled_out` says whether the row has the whole heading.
pub data Visit {
  stage: Stage,
  is_missed: Bool = false,
  is_spelled_out: Bool = false,
  group: Text?,
  date: time.Date,
  line: Int,
}

// The stage's name as the row has it. Only a screening or a round has one.
pub fn Visit.name(self) -> Str {
  if @is_spelled_out {
    @stage.heading
  } else {
    @stage.heading.trim_prefix(@stage.kind.heading).trim()
  }
}

pub data Departure { reason: Text, date: time.Date, line: Int }

// What a frame says of those that gave no reason. A `missed` row that says so has none either.
pub const no_reason_recorded = "No reason recorded"

// A `missed` row. Its visit is the interview that didn't take place.
pub data Miss { visit: Visit, reason: Text? }
  where visit.stage.kind == :interviewed and reason != no_reason_recorded

pub type Flaw =
  | bad_date(Text)
  | unknown_event(Text)
  | no_group
  | no_round
  | no_missed_round
  | no_reason

// An `interviewed` or a `missed` row with a bad date still names its round.
pub data BadRow { flaw: Flaw, line: Int, round: Stage? = none }

pub fn Flaw.message(self) -> Text {
  match self {
    :bad_date(date) => "\"{date}\" isn't a date such as 2026-03-31"
    :unknown_event(event) =>
      "\"{event}\" isn't approached, screened, assigned, interviewed, missed or left"
    :no_group => "an assignment names no group"
    :no_round => "an interview names no round"
    :no_missed_round => "a missed interview names no round"
    :no_reason => "a departure gives no reason"
  }
}

pub data History {
  household: Text,
  visits: List<Visit> = [],
  misses: List<Miss> = [],
  departures: List<Departure> = [],
  bad_rows: List<BadRow> = [],
}

pub fn History.visit_of(self, kind: Kind) -> read Visit? {
  @visits.first_where(visit => visit.stage.kind == kind)
}

// A missed round is judged as an interview on that date would be.
pub fn History.visits_and_misses(self) -> List<Visit> {
  @visits + @misses.map(miss => copy miss.visit)
}

// The rounds that its `interviewed` and `missed` rows name.
pub fn History.rounds(self) -> List<Stage> {
  @visits_and_misses().map(visit => copy visit.stage).filter(stage => stage.kind == :interviewed)
    + @bad_rows.filter_map(row => copy row.round)
}

// A mistake that can't be put down to one household, so that no count could be trusted.
pub type FileError =
  | missing_column(Text)
  | repeated_column_names(line: Int)
  | no_household(line: Int)
  | swallowed_rows(line: Int)
  | empty

pub fn FileError.message(self) -> Text {
  match self {
    :missing_column(name) => "the first row has no \"{name}\" column"
    :repeated_column_names(line) => "line {line} repeats the names of the columns"
    :no_household(line) => "line {line} names no household"
    :swallowed_rows(line) => "line {line} has a cell that holds a line break, a date and an event, so a stray quote may have swallowed rows"
    :empty => "there are no households"
  }
}

const columns: [Str; 4] = ["household", "date", "event", "detail"]

// Returns the histories in the order in which their households first appear.
pub fn parse(text: Str) -> List<History> {
  separator = csv.guess_separator(text.replace(" ", ""))  // A space by a quote would mislead it.
  strict = trim_around_quotes(text, separator)
  var reader = csv.reader(strict, separator)
  if not next_filled_row(edit reader) { fail FileError.empty }
  refuse_swallowed_rows(reader, separator)
  first_row = ColumnNames { names: reader.row.map(cell => tidy(cell)), line: reader.line }
  [household_at, date_at, event_at, detail_at] = columns.map(
    name => first_row.find(name) else fail FileError.missing_column(name)
  ) else panic("there are four columns")

  var histories = List<History>(), positions = Map<Text, Size>()
  while next_filled_row(edit reader) {
    refuse_swallowed_rows(reader, separator)
    row = reader.row
    if row.size != first_row.names.size {
      fail csv.ParseError { line: reader.line, kind: :wrong_cell_count }
    }

    household = tidy(row[household_at])
    if household.is_empty() { fail FileError.no_household(reader.line) }

    position = positions.get_or_insert(household, histories.size)
    if position == histories.size { histories.push(History { household }) }
    edit history = histories[position]
    (event, detail) = (tidy(row[event_at]), tidy(row[detail_at]))

    // To any other event, `reason` is one more column to ignore.
    reason = if is_miss(event) and first_row.find("reason") is some(at) {
      tidy(row[at])
    } else {
      ""
    }

    history.add(tidy(row[date_at]), event, detail, reason, reader.line) catch flaw {
      if has_column_names(row) { fail FileError.repeated_column_names(reader.line) }
      history.bad_rows.push(BadRow { flaw, line: reader.line, round: round_in(event, detail) })
    }
  }

  if histories.is_empty() { fail FileError.empty }
  histories
}

pub fn trim_around_quotes(text: Str, separator: csv.Separator) -> Text {
  csv.repair(text, separator, csv.Leniency { trim_around_quotes: true })
}

pub fn next_filled_row(edit reader: csv.Reader) -> Bool {
  while reader.next() {
    if reader.row.any(cell => not tidy(cell).is_empty()) { return true }
  }

  false
}

// The rows between two stray quotes are valid CSV, as one long cell.
fn refuse_swallowed_rows(reader: csv.Reader, separator: csv.Separator) {
  var line = Int(reader.line)
  for cell in reader.row {
    if not cell.has('\n') and not cell.has('\r') { continue }
    pieces = cell.split_in(ascii_set(['\n', '\r', separator])).map(piece => tidy(piece))
    if pieces.any(piece => time.Date.read(piece) is not none)
        and pieces.any(piece => is_event(piece)) {
      fail FileError.swallowed_rows(line)
    }

    line += cell.count("\n")
  }
}

data ColumnNames { names: List<Text>, line: Int }

// Only the columns that are used need names of their own, which is less than csv.named_reader asks.
fn ColumnNames.find(self, name: Str) -> Int? {
  if @names.count(each => each.equals_no_case_ascii(name)) > 1 {
    fail csv.ParseError { line: @line, kind: :duplicate_column }
  }

  @names.find_where(each => each.equals_no_case_ascii(name))
}

fn has_column_names(row: [Text]) -> Bool {
  columns.all(name => row.any(cell => tidy(cell).equals_no_case_ascii(name)))
}

fn is_miss(event: Str) -> Bool { event.equals_no_case_ascii("missed") }
fn is_departure(event: Str) -> Bool { event.equals_no_case_ascii("left") }

fn is_event(name: Str) -> Bool {
  is_miss(name) or is_departure(name) or Kind.from_name(name.lower_ascii()) is not none
}

fn round_in(event: Str, detail: Str) -> Stage? {
  is_round = is_miss(event) or event.equals_no_case_ascii(Kind.interviewed.name)
  if is_round and not detail.is_empty() { Stage(:interviewed, detail) } else { none }
}

fn History.add(edit self, date_text: Str, event: Str, detail: Str, reason: Str, line: Int) {
  date = time.Date.read(date_text) else fail Flaw.bad_date(date_text)
  if is_departure(event) {
    if detail.is_empty() { fail Flaw.no_reason }
    @departures.push(Departure { reason: detail, date, line })
    return
  }

  if is_miss(event) {
    if detail.is_empty() { fail Flaw.no_missed_round }
    round = Stage(:interviewed, detail)
    @misses.push(Miss {
      visit: Visit {
        stage: round,
        is_missed: true,
        is_spelled_out: detail == round.heading,
        group: none,
        date,
        line,
      },
      reason: if reason.is_empty() or reason == no_reason_recorded { none } else { reason },
    })

    return
  }

  stage = parse_stage(event, detail)
  if stage == assignment and detail.is_empty() { fail Flaw.no_group }
  is_spelled_out = stage.kind is :screened | :interviewed and detail == stage.heading
  group: Text? = if stage == assignment { detail } else { none }
  @visits.push(Visit { stage, is_spelled_out, group, date, line })
}

pub fn parse_stage(event: Str, detail: Str) -> Stage {
  kind = Kind.from_name(event.lower_ascii()) else fail Flaw.unknown_event(event)
  match kind {
    :approached | :assigned => Stage(kind)
    :interviewed if detail.is_empty() => fail Flaw.no_round
    :screened | :interviewed => Stage(kind, detail)
  }
}

// How the histories spell each stage. Of two spellings it's the lower, whatever the rows' order.
pub fn stage_names(histories: [History]) -> Map<Stage, Text> {
  var names = Map<Stage, Text>()
  for each in histories {
    for visit in each.visits {
      edit name = names.get_or_insert(visit.stage, visit.name())
      if visit.name() < name { name = visit.name() }
    }
  }

  names
}

// Gives one spelling to texts that differ only in spacing, unseen marks or how accents are stored.
pub fn tidy(text: Str) -> Text {
  seen = unicode.split_where(text, is_unseen).join("")
  unicode.nfc(unicode.words(seen).join(" "))
}

// These mark line breaks, direction or byte order, are controls, or can't be in an SVG. Joiners
// aren't here, since they change letters, and nor are the controls that count as spaces.
fn is_unseen(char: Char) -> Bool {
  char is '\u{ad}' | '\u{61c}' | '\u{200b}' | '\u{200e}' | '\u{200f}' | '\u{202a}'..='\u{202e}'
      | '\u{2060}' | '\u{2066}'..='\u{2069}' | '\u{feff}' | '\u{fffe}' | '\u{ffff}'
    or (char is '\u{0}'..='\u{1f}' | '\u{7f}'..='\u{9f}' and not char.is_space())
}
