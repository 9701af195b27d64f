import ./legible
import ./samples

fn drawn(households: [Str]) -> Drawing {
  style = Style { box_width: 110, side_width: 90 }
  figure = draw(Diagram.of(samples.study_of(households)), style)
  legible.expect_balanced(figure)
  legible.expect_nothing_hidden(figure)
  figure
}

test "a round is level across groups, however much the boxes above it hold" {
  figure = drawn([
    "screened; left Refused",
    "phoned",
    "screened; assigned A group with a long name that wraps; interviewed 1; interviewed 2",
    "screened; assigned B; left Died",
    "screened; assigned B; left Moved",
    "screened; assigned B; interviewed 2; left Moved",
    "screened; assigned C; interviewed 2",
  ])

  areas = figure.panels.filter(panel => panel.labels[0].text == "Round 2").map(panel => panel.area)
  expect areas.size == 3
  expect areas.all(area => (area.y, area.height) == (areas[0].y, areas[0].height))
}

test "a study without groups is one column" {
  figure = drawn(["screened; interviewed 1", "screened"])
  expect figure.panels.map(panel => panel.area.x) == [0, 0, 0]
  expect figure.arrows.map(arrow => arrow.count.text) == ["2", "1"]
}
