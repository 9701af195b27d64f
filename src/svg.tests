import ./diagram
import ./test_helpers/published
import ./test_helpers/samples

fn rendered(households: [Text], title: Str = "") -> Text {
  render(
    Page.of(diagram.Diagram.of(samples.study_of(households)), title, page.Paper.a4.sheet(false))
  )
}

test "the picture is the size of the paper" {
  expect rendered(["screened"]).contains(`width="595pt" height="842pt" viewBox="0 0 595 842"`)
}

test "names can't break the markup" {
  picture = rendered(["assigned <b>&\u{1}"], "</title><script>\u{1}")
  expect picture.contains("&lt;b&gt;&amp;</text>") and picture.contains("&gt;\u{fffd}</text>")
  expect not picture.contains("<script>")
}

test "a bypass has round corners, and its head points at its box" {
  corners = [(0, 0), (-20, 0), (-20, 50), (0, 50)].map(((x, y)) => Point { x, y })
  arrow = Arrow { points: corners, count: Label("3", :body, corners[1]), is_bypass: true }
  expect line_path(arrow) == "M0,0 L-15,0 Q-20,0 -20,5 L-20,45 Q-20,50 -15,50 L-6,50"
  expect head_path(corners) == "M0,50 L-7,53 L-7,47 Z"
}

test "direct routes are drawn over bypasses" {
  picture = rendered(["interviewed 1; interviewed 2", "interviewed 2"])
  (underneath, _) = picture.cut_text(`class="route"`)
  expect underneath.contains(`class="bypass"`)
}

test "the SVG has just the boxes, words and arrows that were drawn" {
  found = samples.study_of([
    "screened; interviewed 1; assigned R&D <1>; interviewed 2; interviewed 3",
    "screened; assigned R&D <1>; interviewed 3; left Moved",
    "screened; assigned Usual care",
    "phoned",
  ])

  finished = Page.of(diagram.Diagram.of(found), "Flow", page.Paper.letter.sheet(true))
  picture = published.read_svg(render(finished))
  expect (picture.width, picture.height) == (792.0, 612.0)
  expect picture.figure.panels == finished.figure.panels
  expect picture.figure.captions == finished.figure.captions
  expect routes_of(picture.figure) == routes_of(finished.figure)
}

fn routes_of(figure: drawing.Drawing) -> Map<List<Point>, (Text, Bool)> {
  Map.of(figure.arrows, arrow => (arrow.points, (arrow.count.text, arrow.is_bypass)))
}
