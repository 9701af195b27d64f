// Lists what a figure says, and what it should say, as statements such as "Screening: Screened 5".
// Nothing here uses the code that counts households or words the boxes.
import ./drawing { Drawing, Label, Panel, Point }
import ./legible

// A box that a household passed through. `step` is its place in the study, counted from 1.
pub data Stop { step: Int, group: Text? = none, heading: Text, verb: Text }

// What really became of a household after its approach, and the reason that it's counted under.
pub data Fate { stops: List<Stop>, reason: Text? }

fn Stop.name(self) -> Text {
  if @group is some(group) and group != @heading { "{group} / {@heading}" } else { @heading }
}

fn Stop.leads_to(self, other: Stop) -> Bool {
  @step < other.step and (@group is none or @group == other.group)
}

// `last_step` is 0 if the study ends at the approach.
pub fn expected(fates: [Fate], impossible: Int, last_step: Int) -> List<Text> {
  var numbers = Map<Text, Int>()
  var top: List<Stop> = [Stop { step: -1, heading: "All households", verb: "Approached" }]
  if impossible > 0 {
    numbers["All households: Approached"] = impossible
    numbers["All households --> Set aside"] = impossible
    numbers["All households / Set aside: Impossible history, listed separately"] = impossible
    top.push(Stop { step: 0, heading: "Usable histories", verb: "Households" })
  }

  boxes = Set.of(top + fates.flat_map(fate => fate.stops)).keys()
  for fate in fates {
    stops = top + fate.stops
    for stop in stops { numbers.increment("{stop.name()}: {stop.verb}") }
    for at in 1..stops.size {
      (from, to) = (stops[at - 1], stops[at])
      missed_one = boxes.any(box => from.leads_to(box) and box.leads_to(to))
      numbers.increment("{from.name()} {if missed_one { "- ->" } else { "-->" }} {to.name()}")
    }

    last = stops[stops.size - 1]
    if fate.reason is some(reason) {
      numbers.increment("{last.name()} --> Left the study")
      numbers.increment("{last.name()} / Left the study: {reason}")
    } else if max(last.step, 0) != last_step {
      numbers.increment("{last.name()}: No later record")
    } else {
      numbers.increment("{last.name()}: Finished here")
    }
  }

  numbers.map((statement, count) => "{statement} {count}").sorted()
}

pub fn shown(figure: Drawing) -> List<Text> {
  var statements = List<Text>()
  for panel in figure.panels {
    name = name_of(figure, panel)
    for line in lines_of(panel.labels.filter(label => label.font == :body)) {
      statements.push("{name}: {line}")
    }

    inset = panel.inset else continue
    for line in lines_of(inset.labels) { statements.push("{name}, framed: {line}") }
  }

  for arrow in figure.arrows {
    from = name_of(figure, panel_at(figure, arrow.points[0]))
    target = panel_at(figure, legible.head(arrow))
    to = if target.role == :stage { name_of(figure, target) } else { heading(target) }
    line = if arrow.is_bypass { "- ->" } else { "-->" }
    statements.push("{from} {line} {to} {legible.number(arrow.count)}")
  }

  statements.sorted()
}

pub fn heading(panel: Panel) -> Text {
  panel.labels.filter(label => label.font == :strong).map(label => label.text).join(" ")
}

// A count belongs to the words that begin level with it, and that may wrap down to the next count.
fn lines_of(labels: [Label]) -> List<Text> {
  (counts, words) =
    (labels.filter(label => label.anchor == :end), labels.filter(label => label.anchor != :end))
  expect not counts.is_empty() and words.all(label => label.area.y >= counts[0].area.y)
  List.filled_by(counts.size, at => {
    bottom = counts.get(at + 1)?.area.y else Int.max_value()
    beside = words.filter(label => counts[at].area.y <= label.area.y < bottom)
    "{beside.map(label => label.text).join(" ")} {legible.number(counts[at])}"
  })
}

// A reader tells a box's group from the assignment straight above it, and whose a side box is from
// its arrow.
fn name_of(figure: Drawing, panel: Panel) -> Text {
  if panel.role != :stage {
    [arrow] = figure.arrows.filter(each => legible.holds(panel.area, legible.head(each)))
      else panic("a side box has one arrow")
    return "{name_of(figure, panel_at(figure, arrow.points[0]))} / {heading(panel)}"
  }

  for other in figure.panels {
    is_above = other.area.x == panel.area.x and other.area.y < panel.area.y
    if is_above and other.labels.any(label => label.text == "Assigned") {
      return "{heading(other)} / {heading(panel)}"
    }
  }

  heading(panel)
}

fn panel_at(figure: Drawing, point: Point) -> Panel {
  figure.panels.first_where(panel => legible.holds(panel.area, point)) else panic("a loose arrow")
}
