// Fits a figure to a sheet of paper.
import ./bypasses { Lanes }
import ./diagram { Diagram }
import ./direction
import ./drawing { Drawing, Point }
import ./layout { Style }
import ./typeset { Font }

// These lengths are in points.
pub table Paper | short: Int | long: Int {
  a4            | 595        | 842
  letter        | 612        | 792
}

pub data Sheet { width: Int, height: Int }

pub fn Paper.sheet(self, is_landscape: Bool) -> Sheet {
  if is_landscape {
    Sheet { width: @long, height: @short }
  } else {
    Sheet { width: @short, height: @long }
  }
}

const margin = 28

// A scale is in thousandths of a point for each unit of the drawing. This one gives 10-point text.
const largest_scale = 834

// `origin` is where the drawing's (0, 0) is on the sheet, in thousandths of a point.
pub data Placement { scale: Int, origin: Point }

spec fn fits(area: drawing.Rect, placement: Placement, sheet: Sheet) -> Bool {
  Placement { scale, origin } = placement
  scale > 0
    and 0 <= origin.x + area.x * scale
    and 0 <= origin.y + area.y * scale
    and origin.x + (area.x + area.width) * scale <= sheet.width * 1000
    and origin.y + (area.y + area.height) * scale <= sheet.height * 1000
}

// Centers the drawing across the top of the sheet, as large as it can be. Returns none if it would
// shrink to nothing.
fn place(bounds: drawing.Rect, sheet: Sheet) -> Placement? {
  require bounds.width > 0, bounds.height > 0, sheet.width > 2 * margin, sheet.height > 2 * margin
  claim if result is some(placement) { fits(bounds, placement, sheet) }

  // No larger scale would stay within the margins.
  claim {
    chosen = result?.scale else 0
    chosen == largest_scale
      or (chosen + 1) * bounds.width > (sheet.width - 2 * margin) * 1000
      or (chosen + 1) * bounds.height > (sheet.height - 2 * margin) * 1000
  }

  across = (sheet.width - 2 * margin) * 1000 / bounds.width
  down = (sheet.height - 2 * margin) * 1000 / bounds.height
  scale = min(largest_scale, min(across, down))
  if scale == 0 { return none }

  left = (sheet.width * 1000 - bounds.width * scale) / 2
  Placement {
    scale,
    origin: Point { x: left - bounds.x * scale, y: margin * 1000 - bounds.y * scale },
  }
}

pub data Page { sheet: Sheet, title: Text, figure: Drawing, placement: Placement }

pub fn Page.text_points(self) -> F64 { F64(Font.body.size * @placement.scale) / 1000.0 }

// These are in order of preference.
const styles: List<Style> = [
  Style { box_width: 190, sides: :beside(240) },
  Style { box_width: 160, sides: :beside(200) },
  Style { box_width: 140, sides: :beside(200) },
  Style { box_width: 135, sides: :beside(170) },
  Style { box_width: 130, sides: :beside(145) },
  Style { box_width: 120, sides: :beside(125) },
  Style { box_width: 110, sides: :beside(110) },
  Style { box_width: 210, sides: :tucked },
  Style { box_width: 180, sides: :tucked },
  Style { box_width: 160, sides: :tucked },
  Style { box_width: 140, sides: :tucked },
]

// Journals commonly ask for text of at least 6 points. Beyond 8.5, it isn't worth a narrower style.
const readable_scale = 500
const comfortable_scale = 709

pub data TooLarge {}

pub fn Page.of(plan: Diagram, title: Str, sheet: Sheet) -> Page {
  // The whole figure is on the sheet that was asked for.
  claim if succeeds {
    result.sheet == sheet and any area: drawing.Rect {
      result.figure.is_within(area) and fits(area, result.placement, sheet)
    }
  }

  // A figure that fits at any scale isn't refused.
  claim if place returned some(_) { succeeds }

  lanes = Lanes.of(plan)
  var pages = List<Page>()
  for style in styles {
    var figure = layout.draw(plan, lanes, style)
    add_captions(edit figure, title, footnote(plan))
    placement = place(figure.bounds(), sheet) else continue
    pages.push(Page { sheet, title, placement, figure })
  }

  pages.min_by(each => each.drawbacks()) else fail TooLarge {}
}

// The worst comes first: unreadable text, then split words, and then small text.
fn Page.drawbacks(self) -> (Int, Int, Int) {
  scale = @placement.scale
  splits = @figure.panels.count(panel => panel.splits_a_word)
  (max(readable_scale - scale, 0), splits, max(comfortable_scale - scale, 0))
}

pub fn Page.is_readable(self) -> Bool { @placement.scale >= readable_scale }

// Explains the conventions that this figure uses.
fn footnote(plan: Diagram) -> Text {
  omitted = plan.omitted.map(round => direction.isolated(round.heading)).join(", ")
  sentences: List<(Bool, Text)> = [
    (true, "Numbers are households."),
    (
      plan.links.any(link => link.is_bypass),
      "A dashed route carries those that missed the boxes it passes, and returned later.",
    ),
    (
      plan.nodes.any(node => node.side?.role == :departures),
      "A household with several reasons for leaving is counted once, under the highest-ranked.",
    ),
    (
      plan.nodes.any(node => node.card.frame is not none),
      "The frame “Missed this round” counts those that weren't interviewed then, each under its highest-ranked reason. They don't pass through that box, so don't add them to its other numbers.",
    ),
    (
      plan.nodes.any(node => node.card.did_not_return > 0),
      "Those that “Did not return” missed a later round, and have no record of leaving.",
    ),
    (not plan.omitted.is_empty(), "Rounds not shown, and ignored for endings: {omitted}."),
  ]
  sentences.filter(((applies, _)) => applies).map(((_, words)) => words).join(" ")
}

const narrowest_caption = 360
const caption_gap = 16

fn add_captions(edit figure: Drawing, title: Str, footnote: Str) {
  bounds = figure.bounds()
  width = max(bounds.width, narrowest_caption)
  x = bounds.x - (width - bounds.width) / 2
  if not title.is_empty() {
    height = Font.title.wrap(title, width).size * Font.title.line_height
    above = Point { x, y: bounds.y - caption_gap - height }
    figure.captions.append(drawing.paragraph(title, :title, above, width))
  }

  below = Point { x, y: bounds.bottom() + caption_gap }
  figure.captions.append(drawing.paragraph(footnote, :body, below, width))
}
