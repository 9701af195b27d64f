import ./test_helpers/legible
import ./test_helpers/samples

fn page_of(households: [Text], title: Str = "") -> Page {
  Page.of(Diagram.of(samples.study_of(households)), title, Paper.a4.sheet(false))
}

test "a small figure isn't blown up" {
  expect page_of(["screened"]).text_points().to_fixed(1) == "10.0"
}

test "a large figure shrinks to the margins" {
  bounds = drawing.Rect { x: -100, y: -40, width: 1078, height: 900 }
  expect place(bounds, Paper.a4.sheet(false))
    == Placement { scale: 500, origin: Point { x: 78_000, y: 48_000 } }
  expect place(bounds, Paper.letter.sheet(true))?.scale == 617
}

test "a long title wraps above the boxes" {
  figure = page_of(["screened; left Moved"], "A very long title ".repeat(6)).figure
  expect figure.captions.count(label => label.font == :title) == 2
  legible.expect_nothing_hidden(figure)
}

test "the footnote explains just what's drawn" {
  expect footnote(Diagram.of(samples.study_of(["screened"]))) == "Numbers are households."
  busy = footnote(Diagram.of(samples.study_of([
    "interviewed 1; interviewed 2",
    "interviewed 2; left Died",
  ])))
  expect busy.contains("dashed route") and busy.contains("counted once")
}

test "the footnote ends with the omitted rounds, in the order given" {
  households: List<Text> = ["interviewed 1; interviewed 2; interviewed Exit; left Died"]
  expect footnote(Diagram.of(samples.study_of(households, omit: ["Exit", "2"])))
    .ends_with("highest-ranked. Rounds not shown, and ignored for endings: Exit, Round 2.")
}

fn leavers(groups: [Str]) -> Page {
  households = groups.map(group => "assigned {group}; left Moved")
  page_of(households)
}

test "many groups get a narrower style, so that the text stays readable" {
  expect leavers(["A", "B", "C", "D", "E"]).text_points() > 7.0
}

test "no word is split while the text is still readable" {
  figure = leavers(["A", "B", "C", "D", "Gesundheitsberatungen"]).figure
  expect figure.panels.any(panel => panel.labels[0].text == "Gesundheitsberatungen")
}
