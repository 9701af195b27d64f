// What the team's records say of one household.
import time
import ./stages { Kind, Stage }

// Only an assignment has a group. `is_spelled_out` says whether the row has the whole heading.
pub data Visit {
  stage: Stage,
  is_missed: Bool = false,
  is_spelled_out: Bool = false,
  group: Text?,
  date: time.Date,
  line: Int,
}

// The stage's name as the row has it. Only a screening or a round has one.
pub fn Visit.name(self) -> Str {
  if @is_spelled_out {
    @stage.heading
  } else {
    @stage.heading.trim_prefix(@stage.kind.heading).trim()
  }
}

pub data Departure { reason: Text, date: time.Date, line: Int }

// What a frame says of those that gave no reason. A `missed` row that says so has none either.
pub const no_reason_recorded = "No reason recorded"

// A `missed` row. Its visit is the interview that didn't take place.
pub data Miss { visit: Visit, reason: Text? }
  where visit.stage.kind == :interviewed and reason != no_reason_recorded

pub type Flaw =
  | bad_date(Text)
  | unknown_event(Text)
  | no_group
  | no_round
  | no_missed_round
  | no_reason

// An `interviewed` or a `missed` row with a bad date still names its round.
pub data BadRow { flaw: Flaw, line: Int, round: Stage? = none }

pub fn Flaw.message(self) -> Text {
  match self {
    :bad_date(date) => "\"{date}\" isn't a date such as 2026-03-31"
    :unknown_event(event) =>
      "\"{event}\" isn't approached, screened, assigned, interviewed, missed or left"
    :no_group => "an assignment names no group"
    :no_round => "an interview names no round"
    :no_missed_round => "a missed interview names no round"
    :no_reason => "a departure gives no reason"
  }
}

pub data History {
  household: Text,
  visits: List<Visit> = [],
  misses: List<Miss> = [],
  departures: List<Departure> = [],
  bad_rows: List<BadRow> = [],
}

pub fn History.visit_of(self, kind: Kind) -> read Visit? {
  @visits.first_where(visit => visit.stage.kind == kind)
}

// A missed round is judged as an interview on that date would be.
pub fn History.visits_and_misses(self) -> List<Visit> {
  @visits + @misses.map(miss => copy miss.visit)
}

// The rounds that its `interviewed` and `missed` rows name.
pub fn History.rounds(self) -> List<Stage> {
  @visits_and_misses().map(visit => copy visit.stage).filter(stage => stage.kind == :interviewed)
    + @bad_rows.filter_map(row => copy row.round)
}

pub fn is_miss(event: Str) -> Bool { event.equals_no_case_ascii("missed") }
fn is_departure(event: Str) -> Bool { event.equals_no_case_ascii("left") }

pub fn is_event(name: Str) -> Bool {
  is_miss(name) or is_departure(name) or Kind.from_name(name.lower_ascii()) is not none
}

pub fn round_in(event: Str, detail: Str) -> Stage? {
  is_round = is_miss(event) or event.equals_no_case_ascii(Kind.interviewed.name)
  if is_round and not detail.is_empty() { Stage(:interviewed, detail) } else { none }
}

pub fn History.add(edit self, date_text: Str, event: Str, detail: Str, reason: Str, line: Int) {
  date = time.Date.read(date_text) else fail Flaw.bad_date(date_text)
  if is_departure(event) {
    if detail.is_empty() { fail Flaw.no_reason }
    @departures.push(Departure { reason: detail, date, line })
    return
  }

  if is_miss(event) {
    if detail.is_empty() { fail Flaw.no_missed_round }
    round = Stage(:interviewed, detail)
    @misses.push(Miss {
      visit: Visit {
        stage: round,
        is_missed: true,
        is_spelled_out: detail == round.heading,
        group: none,
        date,
        line,
      },
      reason: if reason.is_empty() or reason == no_reason_recorded { none } else { reason },
    })

    return
  }

  stage = parse_stage(event, detail)
  if stage == stages.assignment and detail.is_empty() { fail Flaw.no_group }
  is_spelled_out = stage.kind is :screened | :interviewed and detail == stage.heading
  group: Text? = if stage == stages.assignment { detail } else { none }
  @visits.push(Visit { stage, is_spelled_out, group, date, line })
}

pub fn parse_stage(event: Str, detail: Str) -> Stage {
  kind = Kind.from_name(event.lower_ascii()) else fail Flaw.unknown_event(event)
  match kind {
    :approached | :assigned => Stage(kind)
    :interviewed if detail.is_empty() => fail Flaw.no_round
    :screened | :interviewed => Stage(kind, detail)
  }
}
