// Invents households, writes down their records, and compares what a reader sees in the figure with
// what really became of them.
import random
import ./diagram { Diagram }
import ./drawing { Drawing, Panel, Point }
import ./history
import ./legible
import ./page { Page, Paper }
import ./published
import ./study { Design, Study }
import ./svg

type Group = north | south | west

// These are in the order of their rank.
type Reason = died | moved | refused

type Mishap = assigned_twice | interviewed_after_leaving | unscreened | unassigned | garbled

// Round 0 comes before the assignment, and the others after it.
type Reach = doorstep | screening(attends_first: Bool) | group(Group, attends: [Bool; 5])

data Household { reach: Reach, reasons: List<Reason> }

fn rows_of(household: Household) -> List<Text> {
  var rows: List<Text> = ["2026-01-01,approached,"]
  if household.reach is not :doorstep { rows.push("2026-01-02,screened,") }
  if household.reach is :screening(true) { rows.push("2026-02-01,interviewed,0") }
  if household.reach is :group(group, attends) {
    rows.push("2026-02-15,assigned,{group.name}")
    for round, came in attends {
      if came { rows.push("2026-0{round + 2}-01,interviewed,{round}") }
    }
  }

  rows + household.reasons.map(reason => "2026-12-01,left,{reason.name}")
}

fn impossible_rows(mishap: Mishap) -> List<Text> {
  screened = "2026-01-02,screened,"
  match mishap {
    :assigned_twice => [screened, "2026-02-15,assigned,north", "2026-02-16,assigned,east"]
    :interviewed_after_leaving => [screened, "2026-01-03,left,died", "2026-02-01,interviewed,0"]
    :unscreened => ["2026-02-15,assigned,south"]
    :unassigned => [screened, "2026-04-01,interviewed,2"]
    :garbled => [screened, "2026-02-31,interviewed,0"]
  }
}

// Every number that the figure should show, by what it counts.
fn expected_numbers(households: [Household], impossible: Int) -> Map<Text, Int> {
  var numbers = Map<Text, Int>()
  if impossible > 0 {
    numbers["All households"] = impossible
    numbers["All households > side"] = impossible
  }

  for household in households {
    var boxes: List<Text> = ["All households"]
    if impossible > 0 { boxes.push("Usable histories") }
    if household.reach is not :doorstep { boxes.push("Screening") }
    if household.reach is :screening(true) { boxes.push("Round 0") }
    if household.reach is :group(group, attends) {
      if attends[0] { boxes.push("Round 0") }
      boxes.push(group.name)
      for round in 1..5 {
        if attends[round] { boxes.push("{group.name} Round {round}") }
      }
    }

    for at, box in boxes {
      numbers.increment(box)
      if at > 0 { numbers.increment("{boxes[at - 1]} > {box}") }
    }

    if household.reasons.min_by(reason => Int(reason)) is some(reason) {
      numbers.increment("{boxes[boxes.size - 1]} > side")
      numbers.increment("{boxes[boxes.size - 1]}: {reason.name}")
    }
  }

  numbers
}

fn heading(panel: Panel) -> Text {
  panel.labels.filter(label => label.font == :strong).map(label => label.text).join(" ")
}

// A reader tells a box's group from the assignment straight above it.
fn name_of(figure: Drawing, panel: Panel) -> Text {
  if panel.role != :stage { return "side" }
  for other in figure.panels {
    is_above = other.area.x == panel.area.x and other.area.y < panel.area.y
    if is_above and other.labels.any(label => label.text == "Assigned") {
      return "{heading(other)} {heading(panel)}"
    }
  }

  heading(panel)
}

fn panel_at(figure: Drawing, point: Point) -> Panel {
  figure.panels.first_where(panel => legible.holds(panel.area, point)) else panic("a loose arrow")
}

fn shown_numbers(figure: Drawing) -> Map<Text, Int> {
  var numbers = Map<Text, Int>()
  for panel in figure.panels {
    if panel.role == :stage { numbers[name_of(figure, panel)] = legible.counts(panel)[0] }
  }

  for arrow in figure.arrows {
    source = name_of(figure, panel_at(figure, arrow.points[0]))
    target = panel_at(figure, legible.head(arrow))
    numbers["{source} > {name_of(figure, target)}"] = legible.number(arrow.count)
    for at, label in target.labels {
      if target.role == :departures and label.anchor == :end {
        numbers["{source}: {target.labels[at - 1].text}"] = legible.number(label)
      }
    }
  }

  numbers
}

fn study_from(rows: [Text]) -> Study {
  histories = history.parse("household,date,event,detail\n{rows.join("\n")}")
  Study.of(histories, Design.of(histories, ["died", "moved", "refused"], none))
}

test "the figure shows what became of every household" (
  others: List<Household>,
  mishaps: List<Mishap>,
  is_landscape: Bool,
  seed: u32,
) {
  // One household attends everything, so that the histories do tell the order of the stages.
  households = others + [Household { reach: :group(:south, [true; 5]), reasons: [] }]
  var rows = List<Text>()
  for id, household in households { rows.append(rows_of(household).map(row => "H{id},{row}")) }
  for id, mishap in mishaps {
    rows.append(impossible_rows(mishap).map(row => "X{id},{row}"))
  }

  found = study_from(rows)
  expect found.impossible.map(each => each.household) == List.filled_by(mishaps.size, id => "X{id}")

  sheet = Paper.a4.sheet(is_landscape)
  source = svg.render(Page.of(Diagram.of(found), "A title", sheet))
  picture = published.read_svg(source)
  picture.expect_on_sheet()
  figure = picture.figure
  expect shown_numbers(figure) == expected_numbers(households, mishaps.size)
  legible.expect_balanced(figure)
  legible.expect_nothing_hidden(figure)

  boxes = figure.panels.filter(panel => panel.role == :stage)
  for _, same_round in boxes.group_by(panel => heading(panel)) {
    expect same_round.all(panel => panel.area.y == same_round[0].area.y)
  }

  var rng = random.new(seed)
  rng.shuffle(edit rows)
  expect svg.render(Page.of(Diagram.of(study_from(rows)), "A title", sheet)) == source
}
