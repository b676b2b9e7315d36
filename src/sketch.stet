// Draws one panel of the picture: wings as dots and lines, in SVG's units.
import markup
import math { tau }
import ./shape { Point }

pub const panel_width = 540
pub const panel_height = 320

// The part of a panel that a wing's junctions are fitted into, below the captions.
const wing_center = Point { x: 270.0, y: 186.0 }
const wing_room = Point { x: 450.0, y: 190.0 }

pub type Link = (Size, Size)

// Markings don't say which junctions a vein joins, so two are linked if no other is in the circle
// that has them as its diameter (a Gabriel graph). That gives closed cells and no crossings.
pub fn neighbor_links(points: [Point]) -> List<Link> {
  var links = List<Link>()
  for b, to in points {
    for a, from in points[..b] {
      if not points.any(other => dot(from.minus(other), to.minus(other)) < 0.0) {
        links.push((a, b))
      }
    }
  }

  links
}

fn dot(a: Point, b: Point) -> F64 { a.x * b.x + a.y * b.y }
fn cross(a: Point, b: Point) -> F64 { a.x * b.y - a.y * b.x }

// Returns the corners of the convex hull, by Andrew's monotone chain.
fn hull(points: [Point]) -> List<Point> {
  ordered = points.sorted_by(point => (point.x, point.y))
  half_hull(ordered) + half_hull(ordered.reversed())
}

fn half_hull(ordered: [Point]) -> List<Point> {
  var chain = List<Point>()
  for point in ordered {
    while chain.size >= 2 {
      (before, last) = (chain[chain.size - 2], chain[chain.size - 1])
      if cross(last.minus(before), point.minus(before)) > 0.0 { break }
      _ = chain.pop()
    }

    chain.push(point)
  }

  _ = chain.pop()  // The other half begins with it.
  chain
}

// Maps a shape's points to a panel.
pub type View { center: Point, zoom: F64 }

// The points mustn't all be on one spot.
pub fn View.fitting(points: [Point]) -> View {
  var low = points[0], high = points[0]
  for point in points {
    low = Point { x: min(low.x, point.x), y: min(low.y, point.y) }
    high = Point { x: max(high.x, point.x), y: max(high.y, point.y) }
  }

  span = high.minus(low)
  View {
    center: low.plus(high).scaled(0.5),
    zoom: 1.0 / max(span.x / wing_room.x, span.y / wing_room.y),
  }
}

// Returns a point's x and y in the panel.
fn View.place(self, point: Point) -> (Text, Text) {
  placed = point.minus(@center).scaled(@zoom).plus(wing_center)
  (placed.x.to_fixed(1), placed.y.to_fixed(1))
}

fn View.pair(self, point: Point) -> Text {
  (x, y) = @place(point)
  "{x},{y}"
}

// A thick round stroke turns the hull into a membrane that reaches past the junctions.
pub fn View.membrane(self, points: [Point]) -> Html {
  corners = hull(points).map(point => @pair(point)).join(" ")
  "<polygon class='membrane' points='{corners}'/>"
}

// `ink` is a class of the picture's style sheet.
pub fn View.wing(self, points: [Point], links: [Link], ink: Str) -> Html {
  path = links.map(((a, b)) => "M{@pair(points[a])}L{@pair(points[b])}").join("")
  var dots = List<Html>()
  for point in points {
    (x, y) = @place(point)
    dots.push("<circle cx='{x}' cy='{y}' r='2.5'/>")
  }

  "<g class='{ink}'><path d='{path}'/>{dots}</g>"
}

pub fn View.numbers(self, points: [Point], links: [Link]) -> Html {
  var labels = List<Html>()
  for junction, point in points {
    (x, y) = @place(point.plus(open_side(points, links, junction).scaled(13.0 / @zoom)))
    labels.push("<text class='number' x='{x}' y='{y}' dy='4'>{junction + 1}</text>")
  }

  "{labels}"
}

// Returns the direction from a junction that's furthest from all of its links, for its number.
fn open_side(points: [Point], links: [Link], junction: Size) -> Point {
  var headings = List<F64>()
  for (a, b) in links {
    if a != junction and b != junction { continue }
    toward = points[a + b - junction].minus(points[junction])
    headings.push(toward.y.atan2(toward.x))
  }

  headings.sort_by(heading => heading)
  var widest = 0.0, middle = 0.0
  for at, heading in headings {
    gap = (headings.get(at + 1) else (headings[0] + tau)) - heading
    if gap > widest { (widest, middle) = (gap, heading + gap / 2.0) }
  }

  Point { x: middle.cos(), y: middle.sin() }
}

// Highlights a junction, in both of its positions.
pub fn View.highlight(self, from: Point, to: Point) -> Html {
  "<path class='highlight' d='M{@pair(from)}L{@pair(to)}'/>"
}
