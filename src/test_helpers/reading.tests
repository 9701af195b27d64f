// Lists what a figure says, and what it should say, as statements such as "Screening: Screened 5",
// and what a table should say.
// Nothing here uses the code that counts households or words the boxes.
import ../drawing { Drawing, Label, Panel, Point }
import ./legible

// A box that a household passed through. `step` is its place in the study, counted from 1.
pub data Stop { step: Int, group: Text? = none, heading: Text, verb: Text }

// A box that a household missed, and its highest-ranked reason for that.
pub data Absence { stop: Stop, reason: Text? }

// What really became of a household after its approach, and the reason that it's counted under.
// `missed` has just the rounds that it has a row for.
pub data Fate { household: Text, stops: List<Stop>, missed: List<Absence>, reason: Text? }

fn Fate.group(self) -> Text? { @stops.last()?.group }

// The screenings and rounds that it missed, with a row or without.
fn Fate.absences(self, boxes: [Stop]) -> List<Absence> {
  rows = @stops + @missed.map(absence => absence.stop)
  boxes
    .filter(
      box => box.verb is "Screened" | "Interviewed" and (box.group is none or box.group == @group())
    )
    .filter(box => not @stops.has(box) and rows.any(row => row.step >= box.step))
    .map(stop => Absence {
      stop,
      reason: @missed.first_where(absence => absence.stop == stop)?.reason,
    })
}

// This is for a household that never left.
fn Fate.ending(self, last_step: Int) -> Text {
  reached = @stops.last()?.step else 0
  if @missed.any(absence => absence.stop.step > reached) { return "Did not return" }
  if reached == last_step { "Finished here" } else { "No later record" }
}

fn Stop.name(self) -> Text {
  if @group is some(group) and group != @heading { "{group} / {@heading}" } else { @heading }
}

fn Stop.leads_to(self, other: Stop) -> Bool {
  @step < other.step and (@group is none or @group == other.group)
}

// `last_step` is 0 if the study ends at the approach.
pub fn expected(fates: [Fate], impossible: Int, last_step: Int) -> List<Text> {
  var numbers = Map<Text, Int>()
  var top: List<Stop> = [Stop { step: -1, heading: "All households", verb: "Approached" }]
  if impossible > 0 {
    numbers["All households: Approached"] = impossible
    numbers["All households --> Set aside"] = impossible
    numbers["All households / Set aside: Impossible history, listed separately"] = impossible
    top.push(Stop { step: 0, heading: "Usable histories", verb: "Households" })
  }

  boxes = Set.of(top + fates.flat_map(fate => fate.stops)).keys()
  has_misses = fates.any(fate => not fate.missed.is_empty())
  for fate in fates {
    stops = top + fate.stops
    for stop in stops { numbers.increment("{stop.name()}: {stop.verb}") }
    for at in 1..stops.size {
      (from, to) = (stops[at - 1], stops[at])
      missed_one = boxes.any(box => from.leads_to(box) and box.leads_to(to))
      numbers.increment("{from.name()} {if missed_one { "- ->" } else { "-->" }} {to.name()}")
    }

    last = stops[stops.size - 1]
    if fate.reason is some(reason) {
      numbers.increment("{last.name()} --> Left the study")
      numbers.increment("{last.name()} / Left the study: {reason}")
    } else {
      numbers.increment("{last.name()}: {fate.ending(last_step)}")
    }

    for absence in fate.absences(boxes) {
      if not has_misses or absence.stop.verb != "Interviewed" { continue }
      numbers.increment("{absence.stop.name()}, framed: Missed this round")
      numbers.increment("{absence.stop.name()}, framed: {absence.reason else "No reason recorded"}")
    }
  }

  numbers.map((statement, count) => "{statement} {count}").sorted()
}

// A household with no fate was set aside.
pub fn expected_table(households: [Text], fates: [Fate], last_step: Int) -> List<List<Text>> {
  boxes = Set.of(fates.flat_map(fate => fate.stops)).keys()
  columns = boxes.filter(box => box.verb != "Assigned").map(box => (box.step, box.heading))
  steps = Set.of(columns).keys().sorted()
  names: List<Text> = ["household", "group", "last stage", "ending", "reason"]
  var rows: List<List<Text>> = [names + steps.map(((_, heading)) => copy heading)]
  for household in households {
    var row: List<Text> = List.filled(rows[0].size, "")
    (row[0], row[3]) = (household, "set aside")
    if fates.first_where(each => each.household == household) is some(fate) {
      row[1] = fate.group() else ""
      row[2] = match fate.stops.last() {
        none => "Approach"
        some(last) => if last.verb == "Assigned" { "Assignment" } else { last.heading }
      }

      row[3] = if fate.reason is none { fate.ending(last_step).lower_ascii() } else { "left" }
      row[4] = fate.reason else ""
      absences = fate.absences(boxes)
      for at, (step, _) in steps {
        if fate.stops.any(stop => stop.step == step) { row[5 + at] = "yes" }
        absence = absences.first_where(each => each.stop.step == step) else continue
        row[5 + at] = if absence.reason is some(reason) { "missed: {reason}" } else { "missed" }
      }
    }

    rows.push(row)
  }

  rows
}

pub fn shown(figure: Drawing) -> List<Text> {
  var statements = List<Text>()
  for panel in figure.panels {
    name = name_of(figure, panel)
    for line in lines_of(panel.labels.filter(label => label.font == :body)) {
      statements.push("{name}: {line}")
    }

    frame = panel.frame else continue
    for line in lines_of(frame.labels) { statements.push("{name}, framed: {line}") }
  }

  for arrow in figure.arrows {
    from = name_of(figure, panel_at(figure, arrow.points[0]))
    target = panel_at(figure, legible.head(arrow))
    to = if target.role == :stage { name_of(figure, target) } else { heading(target) }
    line = if arrow.is_bypass { "- ->" } else { "-->" }
    statements.push("{from} {line} {to} {legible.number(arrow.count)}")
  }

  statements.sorted()
}

pub fn footnote(figure: Drawing) -> Text {
  figure.captions.filter(label => label.font != :title).map(label => label.text).join(" ")
}

pub fn heading(panel: Panel) -> Text {
  panel.labels.filter(label => label.font == :strong).map(label => label.text).join(" ")
}

// A count belongs to the words that begin level with it, and that may wrap down to the next count.
fn lines_of(labels: [Label]) -> List<Text> {
  (counts, words) =
    (labels.filter(label => label.anchor == :end), labels.filter(label => label.anchor != :end))
  expect not counts.is_empty() and words.all(label => label.area.y >= counts[0].area.y)
  List.filled_by(counts.size, at => {
    bottom = counts.get(at + 1)?.area.y else Int.max_value()
    beside = words.filter(label => counts[at].area.y <= label.area.y < bottom)
    "{beside.map(label => label.text).join(" ")} {legible.number(counts[at])}"
  })
}

// A reader tells a box's group from the assignment straight above it, and whose a side box is from
// its arrow.
fn name_of(figure: Drawing, panel: Panel) -> Text {
  if panel.role != :stage {
    [arrow] = figure.arrows.filter(each => legible.holds(panel.area, legible.head(each)))
      else panic("a side box has one arrow")
    return "{name_of(figure, panel_at(figure, arrow.points[0]))} / {heading(panel)}"
  }

  for other in figure.panels {
    is_above = other.area.x == panel.area.x and other.area.y < panel.area.y
    if is_above and other.labels.any(label => label.text == "Assigned") {
      return "{heading(other)} / {heading(panel)}"
    }
  }

  heading(panel)
}

fn panel_at(figure: Drawing, point: Point) -> Panel {
  figure.panels.first_where(panel => legible.holds(panel.area, point)) else panic("a loose arrow")
}
