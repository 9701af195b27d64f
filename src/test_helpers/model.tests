// Invents studies and households, and writes down both their records and what really became of
// them. invented_studies.tests compares that with what the command makes of the records.
import random
import time
import ./reading { Absence, Fate, Stop }

table Step   | event: Str    | detail: Str                             | heading: Str {
  screening  | "screened"    | ""                                      | "Screening"
  home_visit | "screened"    | "Home visit"                            | "Home visit"
  recheck    | "screened"    | "2"                                     | "Screening 2"
  assignment | "assigned"    | ""                                      | ""
  baseline   | "interviewed" | "Baseline"                              | "Baseline"
  second     | "interviewed" | "2"                                     | "Round 2"
  tenth      | "interviewed" | "10"                                    | "Round 10"
  half_year  | "interviewed" | "6 months"                              | "6 months"
  closing    | "interviewed" | "Last talk with the head of the family" | "Last talk with the head of the family"
}

// A step can be written as its heading.
fn Step.name(self, as_heading: Bool) -> Str {
  if as_heading { @heading } else { @detail }
}

fn Step.screens(self) -> Bool { @event == "screened" }

table Group | title: Str {
  usual     | "Usual care"
  pilot     | "R&D <pilot>"
  visits    | "Home visits by a nurse every other week"
}

// These are in the order of their rank.
table Reason | words: Str {
  withdrew   | "Withdrew"
  unrecorded | "No reason recorded"
  died       | "Died"
  moved      | "Moved out of the study area with no new address"
}

table Wait | days: Int {
  same_day | 0
  next_day | 1
  months   | 100
}

type Screenings = Int where 0 <= it <= 3
type Rounds = Int where 0 <= it <= 5

// `is_listed` says whether the team gives the order by --stages, and `has_misses` whether it
// writes `missed` rows.
pub data Plan {
  screenings: Screenings,
  has_groups: Bool,
  rounds: Rounds,
  is_listed: Bool,
  has_misses: Bool,
}

// The stages can come in any order, but only the team's list can put one before the screenings.
fn Plan.steps(self, edit rng: random.Rng) -> List<Step> {
  var steps = copy Step.all[..@screenings]
  if @has_groups { steps.push(:assignment) }
  steps.extend(Step.all[4..4 + @rounds])
  fixed = if @is_listed { 0 } else { min(@screenings, 1) }
  rng.shuffle(edit steps[fixed..])
  steps
}

// Each is a `missed` row, for the step at that position if it's a round that the household was due
// at.
type Misses = List<(Position, Reason?)> where it.size <= 6
type Position = Int where 0 <= it <= 8

// Households start on different days, so one's last round can be before another's first.
pub data Household {
  first_day: u8 = 0,
  has_approach_row: Bool = true,
  group: Group = :usual,
  writes_headings: Bool = false,
  attends: [Bool; 9] = [true; 9],
  waits: [Wait; 9] = [:next_day; 9],
  steps_left_out: Rounds = 0,
  reasons: List<(Reason, Wait)> = [],
  misses: Misses = [],
}

// `at` is a position in the study's steps. A visit with `excuses` was missed, and has a row for
// each.
data Visit { at: Int, step: Step, day: Int, excuses: List<Reason?> }

// A household can miss any step but the assignment, and is screened before it goes past the first
// screening.
fn Household.visits(self, steps: [Step]) -> List<Visit> {
  var wanted = List<Int>()
  for at in 0..max(steps.size - @steps_left_out, 0) {
    if @attends[at] { wanted.push(at) }
  }

  if steps.find(:assignment) is some(split) and wanted.any(at => at > split) {
    wanted.push_unique(split)
    wanted.sort()
  }

  if steps.find_where(step => step.screens()) is some(gate)
      and wanted.first_where(at => at >= gate) is some(next)
      and not steps[next].screens() {
    wanted.push(gate)
    wanted.sort()
  }

  var visits = List<Visit>(), day = Int(@first_day)
  for at in wanted {
    day += @waits[at].days
    misses =
      @misses.filter(((its, _)) => its % steps.size == at and steps[at].event == "interviewed")
    visits.push(Visit { at, step: steps[at], day, excuses: misses.map(((_, reason)) => reason) })
  }

  visits
}

fn Household.stop(self, steps: [Step], visit: Visit) -> Stop {
  split = steps.find(:assignment) else steps.size
  Stop {
    step: visit.at + 1,
    group: if visit.at >= split { @group.title } else { none },
    heading: if visit.at == split { @group.title } else { visit.step.heading },
    verb: match visit.step.event {
      "screened" => "Screened"
      "assigned" => "Assigned"
      else => "Interviewed"
    },
  }
}

fn Household.stops(self, steps: [Step]) -> List<Stop> {
  @visits(steps).filter(visit => visit.excuses.is_empty()).map(visit => @stop(steps, visit))
}

fn highest(reasons: [Reason]) -> Text? { reasons.min_by(reason => Int(reason))?.words }

// It goes by the remaining steps alone.
fn Household.fate(self, household: Str, steps: [Step], omitted: [Step]) -> Fate {
  remaining = @visits(steps).filter(visit => not omitted.has(visit.step))
  missed = remaining.filter(visit => not visit.excuses.is_empty()).map(visit => Absence {
    stop: @stop(steps, visit),
    reason: highest(
      visit.excuses.filter_map(reason => reason).filter(reason => reason != :unrecorded)
    ),
  })

  Fate {
    household,
    stops: @stops(steps).filter(stop => not omitted.has(steps[stop.step - 1])),
    missed,
    reason: highest(@reasons.map(((reason, _)) => reason)),
  }
}

// A round with no box can't be missed unless it's omitted, so the first household that would miss
// it attends.
fn give_boxes(edit households: List<Household>, steps: [Step], omitted: [Step]) {
  var boxes = Set.of(households.flat_map(household => household.stops(steps)))
  for edit household in households {
    for visit in household.visits(steps) {
      stop = household.stop(steps, visit)
      if boxes.has(stop) or omitted.has(visit.step) { continue }
      household.misses = household.misses.filter(((at, _)) => at % steps.size != visit.at)
      boxes.add(stop)
    }
  }
}

// A row is `to_blame` if the list of impossible histories may point at it.
pub data Row { household: Text = "", cells: Text, reason: Text = "", to_blame: Bool = false }

fn row_on(day: Int, event: Str, detail: Str = "", to_blame: Bool = false) -> Row {
  date = time.Date.of(2023, 12, 20)?.plus_days(day) else panic("that's a date")
  Row { cells: "{date},{event},{detail}", to_blame }
}

fn Household.rows_of(self, visit: Visit, to_blame: Bool = false) -> List<Row> {
  detail = if visit.step == :assignment { @group.title } else { visit.step.name(@writes_headings) }
  if visit.excuses.is_empty() {
    return [row_on(visit.day, visit.step.event, detail, to_blame)]
  }

  visit.excuses.map(reason => Row {
    ..row_on(visit.day, "missed", detail, to_blame),
    reason: reason?.words else "",
  })
}

fn Household.rows(self, steps: [Step]) -> List<Row> {
  visits = @visits(steps)
  last_day = visits.last()?.day else Int(@first_day)
  var rows = visits.flat_map(visit => @rows_of(visit))
  for (reason, wait) in @reasons {
    rows.push(row_on(last_day + wait.days, "left", reason.words))
  }

  if @has_approach_row or rows.is_empty() { rows.push(row_on(@first_day, "approached")) }
  rows
}

// Each clue is a part of how the list of impossible histories words that fault.
pub table Mishap  | clue: Str {
  wrong_order     | ", before being"
  unassigned      | "but never assigned"
  unscreened      | "without having been screened"
  repeated        | "but also"
  after_leaving   | "after leaving"
  before_approach | "before being approached"
  bad_date        | "isn't a date"
  unknown_event   | "isn't approached, screened"
  missing_detail  | "names no"
}

// Spoils the household's history in one way, or returns none if it's too short for that. `choice`
// picks the visit.
fn Household.spoiled(self, steps: [Step], mishap: Mishap, choice: u8) -> List<Row>? {
  var visits = @visits(steps)
  if visits.is_empty() { return none }
  at = Int(choice) % visits.size
  chosen = copy visits[at]
  match mishap {
    :wrong_order => {
      // Moving a visit before the first screening would be another fault.
      screened_at = visits.find_where(visit => visit.step.screens()) else visits.size
      movable = List.filled_by(visits.size - 1, n => n + 1).filter(n => n != screened_at + 1)
      if movable.is_empty() { return none }
      early = movable[at % movable.size]
      for edit visit in visits[early - 1..] { visit.day += 1 }
      visits[early].day = visits[early - 1].day - 1
      visits.flat_map(visit => @rows_of(visit, visit.at == visits[early].at))
    }
    :unassigned => {
      split = try steps.find(:assignment)
      visits.retain(visit => visit.at != split)
      if not visits.any(visit => visit.at > split) { return none }
      visits.flat_map(visit => @rows_of(visit, visit.at > split))
    }
    :unscreened => {
      gate = try steps.find_where(step => step.screens())
      visits.retain(visit => not visit.step.screens())
      if not visits.any(visit => visit.at > gate) { return none }
      visits.flat_map(visit => @rows_of(visit, visit.at > gate))
    }
    :repeated => {
      second = Visit { ..chosen, day: chosen.day + @waits[0].days, excuses: [] }
      again = Household { group: :pilot }.rows_of(second, true)
      visits.flat_map(visit => @rows_of(visit, visit.at == chosen.at)) + again
    }
    :after_leaving => visits.flat_map(visit => @rows_of(visit, visit.day >= chosen.day))
      + [row_on(chosen.day - 1, "left", "Died")]
    :before_approach => visits.flat_map(visit => @rows_of(visit, visit.day <= chosen.day))
      + [row_on(chosen.day + 1, "approached")]
    :bad_date => @rows(steps) + [Row { cells: "2026-02-29,left,Died", to_blame: true }]
    :unknown_event => @rows(steps) + [row_on(chosen.day, "phoned", "", true)]
    :missing_detail => @rows(steps)
      + [row_on(chosen.day, if @misses.is_empty() { "interviewed" } else { "missed" }, "", true)]
  }
}

// Each is an --omit option, which picks one of the study's rounds, if it has any.
pub type Omits = List<Position> where 1 <= it.size <= 4

// `order` and `ranking` are the texts of those files. `omit_names` has each option's name for its
// round, and `omitted` that round's heading.
pub data Survey {
  rows: List<Row> = [],
  last_remaining_step: Int,
  order: Text,
  ranking: Text,
  omit_names: List<Text>,
  omitted: List<Text>,
  fates: List<Fate> = [],
  mishaps: Map<Text, Mishap> = Map(),
}

pub fn invent(
  plan: Plan,
  households: [Household],
  spoiled: [(Household, Mishap, u8)],
  edit rng: random.Rng,
  dates_tell_order: Bool = true,
  omits: [Position] = [],
) -> Survey {
  steps = plan.steps(edit rng)
  rounds = steps.filter(step => step.event == "interviewed")
  omitted = if rounds.is_empty() { List<Step>() } else { omits.map(at => rounds[at % rounds.size]) }
  var survey = Survey {
    last_remaining_step: steps.find_last_where(step => not omitted.has(step)).map(at => at + 1)
      else 0,
    order: steps.map(step => "{step.event},{step.name(rng.below(2) == 0)}").join("\n"),
    ranking: Reason.all.map(reason => reason.words).join("\n"),
    omit_names: omitted.map(step => "{step.name(rng.below(2) == 0)}"),
    omitted: omitted.map(step => "{step.heading}"),
  }

  // For the dates to tell the order, those who attend everything have to outvote those who are out
  // of order.
  doubters = spoiled.count(((_, mishap, _)) => mishap == :wrong_order)
  regulars = if dates_tell_order and not plan.is_listed { doubters + 1 } else { 0 }
  var sound =
    households.map(household => plan.recorded(household)) + List.filled(regulars, Household {})
  give_boxes(edit sound, steps, omitted)
  for id, household in sound {
    survey.add("H{id}", household.rows(steps))
    survey.fates.push(household.fate("H{id}", steps, omitted))
  }

  for id, (household, mishap, choice) in spoiled {
    rows = plan.recorded(household).spoiled(steps, mishap, choice) else continue
    survey.add("X{id}", rows)
    survey.mishaps["X{id}"] = mishap
  }

  // A file with no households is refused.
  if survey.rows.is_empty() {
    survey.add("H", [row_on(0, "approached")])
    survey.fates.push(Fate { household: "H", stops: [], missed: [], reason: none })
  }

  survey
}

fn Plan.recorded(self, household: Household) -> Household {
  if @has_misses { household } else { Household { ..household, misses: [] } }
}

fn Survey.add(edit self, household: Str, rows: [Row]) {
  for row in rows { @rows.push(Row { ..row, household }) }
}

// The study ends where the team's list does, or else at the furthest that a counted household got.
pub fn Survey.last_step(self, is_listed: Bool) -> Int {
  if is_listed { return @last_remaining_step }
  @fates.flat_map(fate => fate.stops).map(stop => stop.step).max() else 0
}

pub fn Survey.records(self) -> Text {
  if @rows.all(row => row.reason.is_empty()) {
    return "household,date,event,detail\n"
      + @rows.map(row => "{row.household},{row.cells}\n").join("")
  }

  "household,date,event,detail,reason\n"
    + @rows.map(row => "{row.household},{row.cells},{row.reason}\n").join("")
}

pub fn Survey.households(self) -> List<Text> { Set.of(@rows.map(row => row.household)).keys() }

// Without --stages, the command takes it that a study screens, or has groups, from a single row.
pub table Guess | mishap: Mishap | event: Str | verb: Str  | lack: Str                  | having: Str {
  screening     | :unscreened    | "screened" | "Screened" | "not having been screened" | "a screening"
  assignment    | :unassigned    | "assigned" | "Assigned" | "never assigned"           | "a group"
}

// Words the two numbers, if the guess sets aside more households than it counts.
pub fn Survey.excess(self, guess: Guess) -> Text? {
  lacking = @mishaps.count((_, mishap) => mishap == guess.mishap)
  having = @fates.count(fate => fate.stops.any(stop => stop.verb == guess.verb))
  if lacking <= having { return none }
  "{lacking} households would be set aside as {guess.lack}, against {having} counted with {guess.having}"
}
