// Checks a drawing as a reader would see it, from its shapes and printed numbers alone.
import ../drawing { Arrow, Drawing, Label, Point, Rect }

pub fn number(label: Label) -> Int {
  label.text.replace(",", "").to_int() else panic("not a count")
}

pub fn counts(labels: [Label]) -> List<Int> {
  labels.filter(label => label.anchor == :end).map(label => number(label))
}

pub fn holds(area: Rect, point: Point) -> Bool {
  area.x <= point.x <= area.right() and area.y <= point.y <= area.bottom()
}

pub fn head(arrow: Arrow) -> Point { arrow.points[arrow.points.size - 1] }

fn overlap(a: Rect, b: Rect) -> Bool {
  a.x < b.right() and b.x < a.right() and a.y < b.bottom() and b.y < a.bottom()
}

fn touch(a: Rect, b: Rect) -> Bool {
  a.x <= b.right() and b.x <= a.right() and a.y <= b.bottom() and b.y <= a.bottom()
}

fn stretches(arrow: Arrow) -> List<Rect> {
  List.filled_by(arrow.points.size - 1, at => {
    (a, b) = (arrow.points[at], arrow.points[at + 1])
    Rect { x: min(a.x, b.x), y: min(a.y, b.y), width: (a.x - b.x).abs(), height: (a.y - b.y).abs() }
  })
}

pub fn expect_balanced(figure: Drawing) {
  for index, panel in figure.panels {
    arriving = figure.arrows
      .filter(arrow => holds(panel.area, head(arrow)))
      .sum(arrow => number(arrow.count))
    going_on = figure.arrows
      .filter(arrow => holds(panel.area, arrow.points[0]))
      .sum(arrow => number(arrow.count))
    printed = counts(panel.labels)
    if panel.frame is some(frame) {
      missed = counts(frame.labels)
      expect missed[0] == missed[1..].sum()
    }

    if panel.role == :stage {
      expect arriving == if index == 0 { 0 } else { printed[0] }
      expect printed[0] == going_on + printed[1..].sum()
    } else {
      expect (arriving, going_on) == (printed.sum(), 0)
    }
  }
}

pub fn expect_nothing_hidden(figure: Drawing) {
  for panel in figure.panels {
    var contents = panel.labels.map(label => label.area)
    if panel.frame is some(frame) {
      expect_apart_in(frame.area, frame.labels.map(label => label.area))
      contents.push(frame.area)

      // No bypass seems to start or end with those who missed the round.
      beside = Rect { ..frame.area, x: panel.area.x }
      for arrow in figure.arrows.filter(each => each.is_bypass) {
        expect not holds(beside, arrow.points[0]) and not holds(beside, head(arrow))
      }
    }

    expect_apart_in(panel.area, contents)
  }

  solids = figure.panels.map(panel => panel.area) + figure.captions.map(label => label.area)
  expect_apart(solids + figure.arrows.map(arrow => arrow.count.area))

  // A head is 6 wide.
  expect_apart(figure.arrows.map(arrow => Rect {
    x: head(arrow).x - 3,
    y: head(arrow).y - 3,
    width: 6,
    height: 6,
  }))

  lines = figure.arrows.map(arrow => stretches(arrow))
  for index, arrow in figure.arrows {
    for line in lines[index] {
      expect line.width == 0 or line.height == 0
      expect not solids.any(area => overlap(area, line))
      for other_index, other in figure.arrows {
        if other_index == index { continue }
        expect not overlap(other.count.area, line)

        // A bypass may cross another route, but never join it.
        if arrow.is_bypass {
          expect lines[other_index].all(each => overlap(each, line) or not touch(each, line))
        }
      }
    }
  }
}

fn expect_apart_in(outline: Rect, areas: [Rect]) {
  expect_apart(areas)
  for area in areas {
    expect holds(outline, Point { x: area.x, y: area.y })
    expect holds(outline, Point { x: area.right(), y: area.bottom() })
  }
}

fn expect_apart(areas: [Rect]) {
  for index, area in areas { expect not areas[..index].any(other => overlap(other, area)) }
}
