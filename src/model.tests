// Invents households, writes down their records, and compares what a reader sees in the figure with
// what really became of them.
import random
import ./diagram { Diagram }
import ./history
import ./legible
import ./page { Page, Paper }
import ./published
import ./reading { Fate, Stop }
import ./study { Design, Study }
import ./svg

type Group = north | south | west

// These are in the order of their rank.
type Reason = died | moved | refused

type Mishap = assigned_twice | interviewed_after_leaving | unscreened | unassigned | garbled

// Round 0 comes before the assignment, and the others after it.
type Reach = doorstep | screening(attends_first: Bool) | group(Group, attends: [Bool; 5])

data Household { reach: Reach, reasons: List<Reason> }

fn rows_of(household: Household) -> List<Text> {
  var rows: List<Text> = ["2026-01-01,approached,"]
  if household.reach is not :doorstep { rows.push("2026-01-02,screened,") }
  if household.reach is :screening(true) { rows.push("2026-02-01,interviewed,0") }
  if household.reach is :group(group, attends) {
    rows.push("2026-02-15,assigned,{group.name}")
    for round, came in attends {
      if came { rows.push("2026-0{round + 2}-01,interviewed,{round}") }
    }
  }

  rows + household.reasons.map(reason => "2026-12-01,left,{reason.name}")
}

fn impossible_rows(mishap: Mishap) -> List<Text> {
  screened = "2026-01-02,screened,"
  match mishap {
    :assigned_twice => [screened, "2026-02-15,assigned,north", "2026-02-16,assigned,east"]
    :interviewed_after_leaving => [screened, "2026-01-03,left,died", "2026-02-01,interviewed,0"]
    :unscreened => ["2026-02-15,assigned,south"]
    :unassigned => [screened, "2026-04-01,interviewed,2"]
    :garbled => [screened, "2026-02-31,interviewed,0"]
  }
}

fn fate_of(household: Household) -> Fate {
  first_round = Stop { step: 2, heading: "Round 0", verb: "Interviewed" }
  var stops = List<Stop>()
  if household.reach is not :doorstep {
    stops.push(Stop { step: 1, heading: "Screening", verb: "Screened" })
  }

  if household.reach is :screening(true) { stops.push(first_round) }
  if household.reach is :group(group, attends) {
    if attends[0] { stops.push(first_round) }
    stops.push(Stop { step: 3, group: group.name, heading: group.name, verb: "Assigned" })
    for round in 1..5 {
      if attends[round] {
        stops.push(Stop {
          step: 3 + round,
          group: group.name,
          heading: "Round {round}",
          verb: "Interviewed",
        })
      }
    }
  }

  Fate { stops, reason: household.reasons.min_by(reason => Int(reason))?.name }
}

fn study_from(rows: [Text]) -> Study {
  histories = history.parse("household,date,event,detail\n{rows.join("\n")}")
  Study.of(histories, Design.of(histories, ["died", "moved", "refused"], none))
}

test "the figure shows what became of every household" (
  others: List<Household>,
  mishaps: List<Mishap>,
  is_landscape: Bool,
  seed: u32,
) {
  // One household attends everything, so that the histories do tell the order of the stages.
  households = others + [Household { reach: :group(:south, [true; 5]), reasons: [] }]
  var rows = List<Text>()
  for id, household in households { rows.append(rows_of(household).map(row => "H{id},{row}")) }
  for id, mishap in mishaps {
    rows.append(impossible_rows(mishap).map(row => "X{id},{row}"))
  }

  found = study_from(rows)
  expect found.impossible.map(each => each.household) == List.filled_by(mishaps.size, id => "X{id}")

  sheet = Paper.a4.sheet(is_landscape)
  source = svg.render(Page.of(Diagram.of(found), "A title", sheet))
  picture = published.read_svg(source)
  picture.expect_on_sheet()
  figure = picture.figure
  expect reading.shown(figure) == reading.expected(households.map(fate_of), mishaps.size)
  legible.expect_balanced(figure)
  legible.expect_nothing_hidden(figure)

  boxes = figure.panels.filter(panel => panel.role == :stage)
  for _, same_round in boxes.group_by(panel => reading.heading(panel)) {
    expect same_round.all(panel => panel.area.y == same_round[0].area.y)
  }

  var rng = random.new(seed)
  rng.shuffle(edit rows)
  expect svg.render(Page.of(Diagram.of(study_from(rows)), "A title", sheet)) == source
}
