// The picture: each zone's average wing and the pairs that differ, the same for the districts, and
// the flagged wings.
import markup
import ./analysis { Analysis }
import ./level { Level }
import ./mistakes { Flag }
import ./report
import ./results { Results }
import ./shape { Point, Shape }
import ./sketch { Link, View, panel_height, panel_width }
import ./verdicts { Comparison }

const style: Html = embed "picture.html"

const columns = 2
const margin = 16
const heading_height = 68

// Real differences are too small to see, so the largest is enlarged to about this share of a wing's
// size.
const visible_shift = 0.035

type Section { title: Text, note: Text, panels: List<Html> }

pub fn svg(analysis: Analysis) -> Text {
  links = sketch.neighbor_links(analysis.typical.points)
  var sections = List<Section>()
  if analysis.zones is some(zones) {
    sections.append(level_sections(zones, analysis.typical, links))
  }

  sections.append(level_sections(analysis.districts, analysis.typical, links))
  sections.push(flagged(analysis, links))

  var parts = List<Html>(), top = 0
  for section in sections {
    if section.panels.is_empty() { continue }
    parts.push("<text class='heading' x='{margin}' y='{top + 34}'>{section.title}</text>\n")
    parts.push("<text class='note' x='{margin}' y='{top + 54}'>{section.note}</text>\n")
    top += heading_height
    for row in section.panels.chunks(columns) {
      for column, panel in row {
        left = margin + column * (panel_width + margin)
        parts.push("<g transform='translate({left},{top})'>{panel}</g>\n")
      }

      top += panel_height + margin
    }
  }

  width = margin + columns * (panel_width + margin)
  picture: Html = """
    <svg xmlns='http://www.w3.org/2000/svg' viewBox='0 0 {width} {top}' width='{width}' height='{top}'>
    {style}<rect class='page' width='{width}' height='{top}'/>
    {parts}</svg>

    """
  picture.xml()
}

// A letter of this style is at most about this wide on average, in the usual fonts.
table Style | letter_width: F64 {
  title     | 10.5
  note      | 7.0
}

// Some words of a caption. `ink` is a class of the style sheet.
type Span { words: Text, ink: Text = "plain" }

// SVG doesn't wrap text, so a caption that would run off its panel is made smaller.
fn caption(kind: Style, y: Int, spans: [Span]) -> Html {
  width = kind.letter_width * F64(spans.sum(span => span.words.char_count()))
  scale = min(F64(panel_width - 2 * margin) / width, 1.0)
  var parts = List<Html>()
  for span in spans { parts.push("<tspan class='{span.ink}'>{span.words}</tspan>") }
  "<text class='{kind.name}' transform='translate({margin},{y}) scale({scale.to_fixed(3)})'>{parts}</text>"
}

fn panel(title: [Span], note: Str, drawing: [Html]) -> Html {
  """
    <rect class='panel' width='{panel_width}' height='{panel_height}' rx='8'/>
    {drawing}
    {caption(:title, 28, title)}{caption(:note, 48, [Span { words: note }])}
    """
}

fn level_sections(results: Results, typical: Shape, links: [Link]) -> List<Section> {
  portraits = List.filled_by(results.summaries.size, at => Portrait.of(results, at, typical))
  [
    averages(results.level, portraits, typical.points, links),
    differences(results, portraits, typical.points, links),
  ]
}

// What's drawn of a district or a zone. It has no `points` if all of its wings were left out.
type Portrait { name: Text, note: Text, points: List<Point> }

fn Portrait.of(results: Results, at: Size, typical: Shape) -> Portrait {
  (level, own) = (results.level, results.summaries[at])
  var note = level.count(own.members.size)
  if level == :zones {
    note.add(", {own.colony_count.with_noun("colony", "colonies")}")
  }

  note.add(", {own.wing_count.with_noun("wing", "wings")}")
  if not level.is_enough(own.members.size) { note.add(": too few {level.members} for a verdict") }
  points: List<Point> = if own.members.is_empty() {
    []
  } else {
    results.average_wing(at, typical).points
  }

  Portrait { name: own.name, note, points }
}

fn averages(level: Level, portraits: [Portrait], typical: [Point], links: [Link]) -> Section {
  var panels = List<Html>()
  for portrait in portraits {
    points = portrait.points
    if points.is_empty() { continue }
    view = View.fitting(points + copy typical)
    drawing = [
      view.membrane(points),
      view.wing(points, links, "average"),
      view.numbers(points, links),
    ]
    panels.push(panel([Span { words: portrait.name }], portrait.note, drawing))
  }

  title = if level == :zones { "Average wings of zones" } else { "Average wings" }
  note = "Each {level.member} counts once. The lines join neighboring junctions, and may not follow the veins."
  Section { title, note, panels }
}

fn differences(
  results: Results,
  portraits: [Portrait],
  typical: [Point],
  links: [Link],
) -> Section {
  var panels = List<Html>()
  if results.verdicts is some(found) {
    for pair in found.comparisons {
      if pair.verdict == :differ { panels.push(difference(pair, portraits, typical, links)) }
    }
  }

  title = "Where {results.level.groups} differ"
  Section { title, note: "The junctions that differ are highlighted.", panels }
}

fn difference(pair: Comparison, portraits: [Portrait], typical: [Point], links: [Link]) -> Html {
  (first, second) = (portraits[pair.first], portraits[pair.second])
  from = first.points
  (to, factor) = enlarged(from, second.points)
  view = View.fitting(typical + from + to)

  var drawing: List<Html> = [view.membrane(from)]
  for junction in pair.junctions { drawing.push(view.highlight(from[junction], to[junction])) }
  drawing.extend([
    view.wing(from, links, "first"),
    view.wing(to, links, "second"),
    view.numbers(from, links),
    caption(:note, panel_height - 8, [Span { words: "Shifts are drawn {factor} × life size." }]),
  ])

  title = [
    Span { words: first.name, ink: "first" },
    Span { words: " against " },
    Span { words: second.name, ink: "second" },
    Span { words: " (p = {report.decimal(pair.chance)})" },
  ]
  panel(title, "They {report.verdict(pair.verdict, pair.junctions)}.", drawing)
}

// Returns `to` with its shifts from `from` multiplied by a whole number, and that number.
fn enlarged(from: [Point], to: [Point]) -> (List<Point>, Int) {
  shifts = List.filled_by(from.size, junction => to[junction].minus(from[junction]))
  var largest = 0.0
  for shift in shifts { largest = max(largest, shift.length()) }
  factor = (visible_shift / largest).to_int_clamped(1, 100)
  (
    List.filled_by(
      from.size,
      junction => from[junction].plus(shifts[junction].scaled(F64(factor))),
    ),
    factor,
  )
}

fn flagged(analysis: Analysis, links: [Link]) -> Section {
  panels = analysis.flags_by_line().map(flag => mistake(analysis, flag, links))
  effect = if analysis.has_skipped_wings() {
    "These wings were left out of the drawings above."
  } else {
    "These wings still count in the drawings above."
  }

  Section {
    title: "Likely marking mistakes",
    note: "Each wing is in red, over the typical wing in gray. {effect}",
    panels,
  }
}

fn mistake(analysis: Analysis, flag: Flag, links: [Link]) -> Html {
  wing = analysis.sampled.wing(flag.wing)
  (usual, marked) = (analysis.typical.points, wing.shape.laid_over(analysis.typical).points)
  view = View.fitting(usual + marked)
  suspects: List<Size> = match flag.mistake {
    :swapped(a, b) => [a, b]
    :stray(junction, _) => [junction]
    :mirrored | :repeats(_) => []
  }

  var drawing: List<Html> = [view.membrane(usual)]
  for junction in suspects {
    drawing.push(view.highlight(usual[junction], marked[junction]))
  }

  drawing.extend([
    view.wing(usual, links, "typical"),
    view.wing(marked, links, "flagged"),
    view.numbers(marked, links),
  ])
  note = "Line {wing.line}: {report.describe(flag.mistake, analysis.sampled)}"
  panel([Span { words: "Wing {wing.name} of colony {wing.colony}" }], note, drawing)
}
