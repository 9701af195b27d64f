import ./designs { Design }
import ./study
import ./test_helpers/legible
import ./test_helpers/samples

fn drawn(households: [Text]) -> Drawing { drawn_study(samples.study_of(households)) }

fn drawn_study(found: study.Study) -> Drawing {
  style =
    each(Style { box_width: 110, sides: :beside(90) }, Style { box_width: 140, sides: :tucked })
  plan = Diagram.of(found)
  figure = draw(plan, Lanes.of(plan), style)
  legible.expect_balanced(figure)
  legible.expect_nothing_hidden(figure)
  figure
}

test "a round is level across groups, however much the boxes above it hold" {
  figure = drawn([
    "screened; left Refused",
    "phoned",
    "screened; assigned A group with a long name that wraps; interviewed 1; interviewed 2",
    "screened; assigned B; left Died",
    "screened; assigned B; left Moved",
    "screened; assigned B; interviewed 2; left Moved",
    "screened; assigned C; interviewed 2",
  ])

  areas = figure.panels.filter(panel => panel.labels[0].text == "Round 2").map(panel => panel.area)
  expect areas.size == 3
  expect areas.all(area => (area.y, area.height) == (areas[0].y, areas[0].height))
}

test "a study without groups is one column" {
  figure = drawn(["screened; interviewed 1", "screened"])
  expect figure.panels.map(panel => panel.area.x) == [0, 0, 0]
  expect figure.arrows.map(arrow => arrow.count.text) == ["2", "1"]
}

// One household for each choice of rounds to attend, in each group.
fn every_pattern(groups: [Str], shared_rounds: Int, rounds: Int) -> List<Text> {
  var households = List<Text>()
  for group in groups {
    for pattern in 0..(1 << rounds) {
      var events = "screened"
      for round in 0..rounds {
        if round == shared_rounds { events.add("; assigned {group}") }
        if ((pattern >> round) & 1) == 1 { events.add("; interviewed {round}") }
      }

      households.push(if pattern % 3 == 0 { "{events}; left Moved" } else { events })
    }
  }

  households
}

test "every way of missing rounds has a clear route" {
  groups: List<Str> = ["A", "B", "C"]
  households = every_pattern(groups[..each(1..=3)], each(0..=5), 5)
  expect drawn(households).arrows.any(arrow => arrow.is_bypass)
}

test "counts in the thousands have room" {
  kinds = samples.histories([
    "screened; interviewed 1; assigned A; interviewed 2; interviewed 3; interviewed 4",
    "screened; assigned A; interviewed 4; left Moved to an address that we don't know",
    "screened; assigned B; interviewed 2; interviewed 3",
    "screened; assigned B; interviewed 3",
    "interviewed 1",
  ])

  design = Design.of(kinds, ["Moved to an address that we don't know"], none)
  figure = drawn_study(study.Study.of(kinds.flat_map(kind => List.filled(1000, kind)), design))
  expect figure.arrows.all(arrow => arrow.count.text.ends_with(",000"))
}

test "a box grows to take the heads of many bypasses" {
  households = List.filled_by(12, round => "interviewed {round}; interviewed Last")
    + [List.filled_by(12, round => "interviewed {round}").join("; ")]
  figure = drawn(households)
  last = figure.panels[figure.panels.size - 1].area
  expect figure.arrows.count(arrow => legible.holds(last, legible.head(arrow))) == 12
}

test "bypasses that don't overlap share a lane, inside a longer one" {
  figure = drawn([
    "interviewed 1; interviewed 2; interviewed 3; interviewed 4; interviewed 5",
    "interviewed 1; interviewed 3; interviewed 5",
    "interviewed 1; interviewed 5",
  ])

  lanes = figure.arrows.filter(arrow => arrow.is_bypass).map(arrow => arrow.points[1].x)
  expect lanes.size == 3 and lanes[0] == lanes[1] and lanes[2] < lanes[0]
}

test "boxes that say who missed them stay level, with room for every bypass" {
  households =
    every_pattern(["A", "B"], each(0..=3), 4) + ["screened; assigned B; missed 3:Refused"]
  figure = drawn(households)
  last = figure.panels.filter(panel => panel.labels[0].text == "Round 3")
  expect last.map(panel => (panel.area.y, panel.frame is not none))
    == [(last[0].area.y, false), (last[0].area.y, true)]
}
