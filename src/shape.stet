// The shape of one wing: what's left of its junctions once position and size are removed, and how
// to turn one shape onto another.
part bundle

pub data Point { x: F64, y: F64 }

pub const origin = Point { x: 0.0, y: 0.0 }

pub fn Point.plus(self, other: Point) -> Point { Point { x: @x + other.x, y: @y + other.y } }
pub fn Point.minus(self, other: Point) -> Point { Point { x: @x - other.x, y: @y - other.y } }
pub fn Point.scaled(self, factor: F64) -> Point { Point { x: @x * factor, y: @y * factor } }
pub fn Point.squared_length(self) -> F64 { @x * @x + @y * @y }
pub fn Point.length(self) -> F64 { @squared_length().sqrt() }

// Multiplies as complex numbers do, which turns a point by `turn`'s angle and scales it by its
// length.
pub fn Point.times(self, turn: Point) -> Point {
  Point { x: @x * turn.x - @y * turn.y, y: @x * turn.y + @y * turn.x }
}

// Returns the conjugate, which turns the other way.
fn Point.flipped(self) -> Point { Point { x: @x, y: -@y } }

pub fn mean(points: [Point]) -> Point {
  require points.size > 0

  var total = origin
  for point in points { total = total.plus(point) }
  total.scaled(1.0 / F64(points.size))
}

// The points are centered on the origin, and their squared lengths add up to 1.
pub type Shape { pub readonly points: List<Point> }

// Returns none if the marks have no shape, because they're all on one spot.
pub fn Shape.of(marks: [Point]) -> Shape? {
  require marks.all(mark => mark.x.is_finite() and mark.y.is_finite())

  // Scaling by a power of two is exact, and keeps the squares in range whatever the unit is.
  (_, exponent) = (try marks.map(mark => max(mark.x.abs(), mark.y.abs())).max()).frexp()
  scaled = marks.map(mark => Point { x: mark.x.ldexp(-exponent), y: mark.y.ldexp(-exponent) })

  // Measuring from the first mark keeps a far-off origin from rounding the center.
  offsets = scaled.map(point => point.minus(scaled[0]))
  center = mean(offsets)
  centered = offsets.map(point => point.minus(center))

  var squared_size = 0.0
  for point in centered { squared_size += point.squared_length() }
  if squared_size < F64.smallest_normal() { return none }
  factor = 1.0 / squared_size.sqrt()
  Shape { points: centered.map(point => point.scaled(factor)) }
}

// How far a mark is from its wing's first mark, with x in the low half and y in the high half.
pub data Pixel { halves: i32 = 0 }

inline fn Pixel.x(self) -> i32 { (@halves <<% 16) >> 16 }
inline fn Pixel.y(self) -> i32 { @halves >> 16 }
inline fn Pixel.point(self) -> Point { Point { x: F64(@x()), y: F64(@y()) } }

// What takes a wing's pixels to its shape.
pub type Framing { center: Point, factor: F64 }

// Fills in `pixels`. Returns none if the marks aren't whole pixels apart, or have no shape. These
// are the steps of `Shape.of`, whose power of two changes no digit for numbers of this size.
pub simd fn Framing.of(marks: [Point], edit pixels: [Pixel]) -> Framing? {
  require marks.size > 0, pixels.size == marks.size

  first = marks[0]
  if first.squared_length() > 1e24 { return none }
  var total_x = 0, total_y = 0, changed_bits: u64 = 0
  for at, mark in marks {
    offset = mark.minus(first)
    (x, y) = (offset.x.to_int_clamped(-32_768, 32_767), offset.y.to_int_clamped(-32_768, 32_767))
    changed_bits |= (F64(x).bits() ^ offset.x.bits()) | (F64(y).bits() ^ offset.y.bits())
    pixels[at] = Pixel { halves: i32(y * 65_536 + (x & 65_535)) }
    total_x += x
    total_y += y
  }

  if changed_bits != 0 { return none }
  center = Point { x: F64(total_x), y: F64(total_y) }.scaled(1.0 / F64(marks.size))
  var squared_size = 0.0
  for pixel in pixels { squared_size += pixel.point().minus(center).squared_length() }
  if squared_size == 0.0 { return none }
  Framing { center, factor: 1.0 / squared_size.sqrt() }
}

pub fn Framing.shape(self, pixels: [Pixel]) -> Shape {
  Shape { points: pixels.map(pixel => pixel.point().minus(@center).scaled(@factor)) }
}

// Returns the turn and scale that bring this shape closest to `target`, for `Point.times`. Its
// length is 1 if the shapes are the same, and less the more they differ.
pub fn Shape.best_turn(self, target: Shape) -> Point {
  require @points.size == target.points.size

  var turn = origin
  for i, point in @points { turn = turn.plus(target.points[i].times(point.flipped())) }

  turn
}

// Returns the square of the full Procrustes distance: all that's left between the junctions of two
// shapes after the best fit. It's 0 for the same shape, and at most 1.
pub fn Shape.squared_distance(self, other: Shape) -> F64 {
  turn = @best_turn(other)
  var total = 0.0
  for i, point in @points {
    total += point.times(turn).minus(other.points[i]).squared_length()
  }

  total
}

// Turns the shape by the angle of `turn`. A turn of no length has no angle, and changes nothing.
pub fn Shape.turned(self, turn: Point) -> Shape {
  length = turn.x.hypot(turn.y)
  if length == 0.0 { return self }
  unit = Point { x: turn.x / length, y: turn.y / length }
  Shape { points: @points.map(point => point.times(unit)) }
}

pub fn Shape.laid_over(self, target: Shape) -> Shape { @turned(@best_turn(target)) }

// Returns the points, turned and resized until the target fits them best just as it is.
//
// Marking errors add to a wing's size. So if wings were all given one size, those that are marked
// less exactly would shrink, and so would their average. Errors add nothing to the fit on average.
pub fn Shape.sized_to(self, target: Shape) -> List<Point> {
  turn = @best_turn(target)

  // A shape that's nothing like the target fades out, where it would be enlarged without limit. So
  // none ends up further than 1 from it.
  @times(turn.scaled(1.0 / max(turn.squared_length(), 0.5)))
}

pub fn Shape.times(self, turn: Point) -> List<Point> { @points.map(point => point.times(turn)) }

// Returns all of the points, moved, turned and resized so that all but one fit the target's best.
// Returns none if those are all on one spot.
pub fn Shape.fitted_without(self, junction: Size, target: Shape) -> List<Point>? {
  (from, to) = (@center_without(junction), target.center_without(junction))
  var turn = origin, squared_size = 0.0
  for i, point in @points {
    if i == junction { continue }
    turn = turn.plus(target.points[i].minus(to).times(point.minus(from).flipped()))
    squared_size += point.minus(from).squared_length()
  }

  if squared_size < F64.smallest_normal() { return none }
  @points.map(point => point.minus(from).times(turn).scaled(1.0 / squared_size).plus(to))
}

// The points add up to zero, so the others add up to the opposite of this one.
fn Shape.center_without(self, junction: Size) -> Point {
  @points[junction].scaled(-1.0 / F64(@points.size - 1))
}

// Returns the two junctions whose swap brings this shape closest to `target`, the lower first.
pub fn Shape.best_swap(self, target: Shape) -> (Size, Size) {
  turn = @best_turn(target)
  var best: (Size, Size) = (0, 1), best_fit = 0.0
  for b, to in @points {
    for a, from in @points[..b] {
      change = target.points[a].minus(target.points[b]).times(to.minus(from).flipped())
      fit = turn.plus(change).squared_length()
      if fit > best_fit { (best, best_fit) = ((a, b), fit) }
    }
  }

  best
}

// Turns the shape so that its long axis is horizontal.
pub fn Shape.leveled(self) -> Shape {
  // Squaring doubles each point's angle, so the two ends of the axis add up and don't cancel.
  doubled = mean(@points.map(point => point.times(point)))
  angle = doubled.y.atan2(doubled.x) / 2.0
  @turned(Point { x: angle.cos(), y: -angle.sin() })
}

pub fn Shape.mirrored(self) -> Shape {
  Shape { points: @points.map(point => Point { x: -point.x, y: point.y }) }
}

pub fn Shape.swapped(self, a: Size, b: Size) -> Shape {
  var points = copy @points
  points.swap(a, b)
  Shape { points }
}
