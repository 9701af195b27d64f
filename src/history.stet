// What the team's records say of one household.
import time
import ./stages { Event, Kind, Stage }

// `detail` is that cell of the visit's row.
pub data Visit { stage: Stage, detail: Text = "", date: time.Date, line: Int }

// The stage's name as the row spells it, for a message to quote. Only a screening or a round has
// one.
pub fn Visit.name(self) -> Str {
  if @stage.kind is :screening | :round { @detail } else { "" }
}

pub fn Visit.group(self) -> Text? {
  if @stage.kind == :assignment { @detail } else { none }
}

pub data Departure { reason: Text, date: time.Date, line: Int }

// What a frame says of those that gave no reason. A `missed` row that says so has none either.
pub const no_reason_recorded = "No reason recorded"

// A `missed` row. Its visit is the interview that didn't take place.
pub data Miss { visit: Visit, reason: Text? }
  where visit.stage.kind == :round and reason != no_reason_recorded

pub type Flaw =
  | bad_date(Text)
  | unknown_event(Text)
  | no_group
  | no_round
  | no_missed_round
  | no_reason

// An `interviewed` or a `missed` row with a bad date still names its round.
pub data BadRow { flaw: Flaw, line: Int, round: Stage? = none }

pub fn Flaw.message(self) -> Text {
  match self {
    :bad_date(date) => "\"{date}\" isn't a date such as 2026-03-31"
    :unknown_event(event) =>
      "\"{event}\" isn't approached, screened, assigned, interviewed, missed or left"
    :no_group => "an assignment names no group"
    :no_round => "an interview names no round"
    :no_missed_round => "a missed interview names no round"
    :no_reason => "a departure gives no reason"
  }
}

pub data History {
  household: Text,
  visits: List<Visit> = [],
  misses: List<Miss> = [],
  departures: List<Departure> = [],
  bad_rows: List<BadRow> = [],
}

pub fn History.visit_of(self, kind: Kind) -> read Visit? {
  @visits.first_where(visit => visit.stage.kind == kind)
}

// A missed round is judged as an interview on that date would be.
pub fn History.visits_and_misses(self) -> List<Visit> {
  @visits + @misses.map(miss => copy miss.visit)
}

// The event in the row of one of those. No two rows are equal, since each has its own line.
pub fn History.event_of(self, visit: Visit) -> Event {
  if @misses.any(miss => miss.visit == visit) { :missed } else { visit.stage.kind.event }
}

// The rounds that its `interviewed` and `missed` rows name.
pub fn History.rounds(self) -> List<Stage> {
  @visits_and_misses().map(visit => copy visit.stage).filter(stage => stage.kind == :round)
    + @bad_rows.filter_map(row => copy row.round)
}
