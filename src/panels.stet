// Wings in 16-bit numbers, and the shape distances between them, 192 pairs at a time.
//
// A wing is kept as its cosine with the typical wing, and the rest: a short complex vector at right
// angles to that. Only the rest is rounded, so a distance is good to about four digits of its own.
part proofs/panels

import parallel
import cpu/simd512
import ./shape { Bundle, Lanes, Point, Shape, Strip, bundle_size }
import ./study { Study }

pub const panel_size = 3 * bundle_size
pub const tile_size = 4

pub type Squares = [F32; panel_size]

// The sum of a coordinate's two parts has to fit an i16, and the product of two lengths an i32.
const largest_coordinate = 23_000.0
const largest_length = 46_340.0

// A smaller rest than this isn't scaled up any further, since its products would underflow.
const least_length = 1e-9

// A distance from `add_squares` is within this many F32 roundings of the sum of its wings' `drops`.
pub const roundings_in_a_square = 40

// Two numbers for each of a panel's wings.
type Duos = [i16; 2 * panel_size]

// Two numbers for each of a tile's wings.
type Quartet = [[i16; 2]; tile_size]

// A sum for each of a tile's wings with each of a panel's.
type Products = [[i32; panel_size]; tile_size]

// Wing k's rest is in multiples of `units[k]`. `drops` are 1 less the cosines, and `moves` are how
// far rounding moved each wing's shape.
type Panel {
  units: Squares = [0.0; panel_size],
  cosines: Squares = [0.0; panel_size],
  drops: Squares = [0.0; panel_size],
  moves: Squares = [0.0; panel_size],
}

// Panel p has the wings from 48 * p, and chunk p of `strips`. A strip has one number from each of
// two coordinates: there are strips of x + y, then of y, and then of x. If a coordinate is left
// over, it has its x and its y in the last strip of each of those two runs.
pub type Panels { dimensions: Size, panels: List<Panel>, strips: List<Duos> }
  claim @strips.size == @panels.size * strip_count(@dimensions)
  claim every number in 0..@panels.size {
    is_packed(panel_strips(@strips, @dimensions, number), @dimensions)
  }

// Returns where the runs of y and of x start, and where they end.
inline fn runs(dimensions: Size) -> (Size, Size, Size) {
  (dimensions / 2, dimensions, dimensions + dimensions.ceil_div(2))
}

// Four wings, to be compared with panels. The runs of `strips` have x, y - x and -x - y. `targets`
// say which row of totals each wing's distances are added to.
pub type Tile {
  strips: List<Quartet>,
  units: [F32; tile_size] = [0.0; tile_size],
  drops: [F32; tile_size] = [0.0; tile_size],
  targets: [Size; tile_size],
  dimensions: Size,
  wings: ProofOnly<List<List<Coordinate>>>,
}
  claim @wings.size == tile_size and every row, wing in @wings {
    wing.size == @dimensions and is_short(wing) and is_in_tile(wing, @strips, row)
  }

// One of the complex numbers in a wing's rounded rest.
spec data Coordinate { x: Int, y: Int }

// These are the two parts of the product of two rests, over their first `count` coordinates.
spec fn real_part(a: [Coordinate], b: [Coordinate], count: Int) -> Int {
  if not 0 < count <= min(a.size, b.size) { return 0 }
  real_part(a, b, count - 1) + a[count - 1].x * b[count - 1].x + a[count - 1].y * b[count - 1].y
}

spec fn imaginary_part(a: [Coordinate], b: [Coordinate], count: Int) -> Int {
  if not 0 < count <= min(a.size, b.size) { return 0 }
  imaginary_part(a, b, count - 1)
    + a[count - 1].x * b[count - 1].y
    - a[count - 1].y * b[count - 1].x
}

// Its squared length fits an i32.
spec fn is_short(wing: [Coordinate]) -> Bool { real_part(wing, wing, wing.size) < 1 << 31 }

pub fn Panels.of(study: Study, typical: Shape) -> Panels {
  basis = Basis.of(typical)
  (count, size) = (study.size().ceil_div(panel_size), runs(basis.slopes.size).2)
  var panels = List.filled(count, Panel {})
  var strips = List<Duos>.filled(count * size, [0; 2 * panel_size])
  parallel.each_index(count, number => {
    start = number * panel_size
    edit panel = panels[number]
    edit own = strips.chunk(number, size)
    study.each_bundle(start, min(start + panel_size, study.size()), 1, (first, edit bundle) => {
      turns = bundle.best_turns(typical)
      bundle.turn(turns)
      var cosines = [0.0; bundle_size]
      for k in 0..bundle_size { cosines[k] = turns.point(k).length() }
      panel.set(edit own, first - start, cosines, basis.rest(bundle, cosines))
    })
  })

  Panels.checked(basis.slopes.size, panels, strips)
}

// The scales come from floats, so what they should give is checked.
fn Panels.checked(dimensions: Size, take panels: List<Panel>, take strips: List<Duos>) -> Panels {
  require strips.size == panels.size * runs(dimensions).2

  size = runs(dimensions).2
  fit = parallel.filled_by(panels.size, number => all_fit(strips.chunk(number, size), dimensions))
  if fit.has(false) { panic("the scale leaves room for a product") }
  prove every number in 0..panels.size { fit[number] }
  Panels { dimensions, panels, strips }
}

fn all_fit(strips: [Duos], dimensions: Size) -> Bool {
  require strips.size == runs(dimensions).2
  claim if result { is_packed(strips, dimensions) }

  for k in 0..panel_size {
    if not fits(strips, dimensions, k) { return false }
  }

  true
}

inline fn fits(strips: [Duos], dimensions: Size, k: Size) -> Bool {
  require strips.size == runs(dimensions).2, k < panel_size
  claim if result {
    is_short(wing_in(strips, dimensions, k))
      and is_in_panel(wing_in(strips, dimensions, k), strips, k)
  }

  spec wing = wing_in(strips, dimensions, k)
  (y_start, x_start, size) = runs(dimensions)
  var length = 0
  for i in 0..2 * y_start {
    invariant length == real_part(wing, wing, i)
    invariant every done in 0..i {
      strips[done / 2][2 * k + done % 2] == wing[done].x + wing[done].y
    }

    lane = 2 * k + i % 2
    (x, y) = (Int(strips[x_start + i / 2][lane]), Int(strips[y_start + i / 2][lane]))
    if strips[i / 2][lane] != x + y { return false }
    length += x * x + y * y
  }

  if dimensions % 2 == 1 {
    (x, y) = (Int(strips[size - 1][2 * k]), Int(strips[size - 1][2 * k + 1]))
    if strips[x_start - 1][2 * k] != x or strips[x_start - 1][2 * k + 1] != y { return false }
    length += x * x + y * y
  }

  length < 1 << 31
}

pub fn Panels.drop(self, wing: Size) -> F64 { @panels[wing / panel_size].drops[wing % panel_size] }
pub fn Panels.move(self, wing: Size) -> F64 { @panels[wing / panel_size].moves[wing % panel_size] }

// The rest is at right angles to the typical wing, and is centered. So two reflections can turn its
// last two coordinates into zeros, without changing any length or angle.
type Basis { typical: Shape, centering: F64, slopes: List<Point> }

fn Basis.of(typical: Shape) -> Basis {
  points = typical.points
  centering = 1.0 / (F64(points.size).sqrt() + 1.0)
  reduced =
    points[..points.size - 1].map(point => point.minus(points[points.size - 1].scaled(centering)))
  last = reduced[reduced.size - 1]
  angle = -last.y.atan2(last.x)
  turn = Point { x: angle.cos(), y: angle.sin() }.scaled(1.0 / (1.0 + last.length()))
  Basis { typical, centering, slopes: reduced[..reduced.size - 1].map(point => point.times(turn)) }
}

// The wings have been laid over the typical one.
simd fn Basis.rest(self, overlays: Bundle, cosines: Lanes) -> List<Strip> {
  var rest = copy overlays.strips
  for junction, edit strip in rest {
    spot = @typical.points[junction]
    for k in 0..bundle_size { strip.set(k, strip.point(k).minus(spot.scaled(cosines[k]))) }
  }

  last = rest.remove(rest.size - 1)
  for edit strip in rest {
    for k in 0..bundle_size {
      strip.set(k, strip.point(k).minus(last.point(k).scaled(@centering)))
    }
  }

  next = rest.remove(rest.size - 1)
  for at, edit strip in rest {
    slope = @slopes[at]
    for k in 0..bundle_size {
      strip.set(k, strip.point(k).minus(slope.times(next.point(k))))
    }
  }

  rest
}

// Rounds sixteen wings into the lanes from `first`.
simd fn Panel.set(edit self, edit strips: [Duos], first: Size, cosines: Lanes, rest: [Strip]) {
  require first + bundle_size <= panel_size

  scales = scales_for(rest)
  (y_start, x_start, _) = runs(rest.size)
  var kept = [0.0; bundle_size], lost = [0.0; bundle_size]
  for at, strip in rest {
    var xs = [i32(0); bundle_size], ys = [i32(0); bundle_size]
    for k in 0..bundle_size {
      scaled = strip.point(k).scaled(scales[k])
      rounded = Point { x: scaled.x.round_half_even(), y: scaled.y.round_half_even() }
      xs[k] = i32(rounded.x.to_int_clamped(-32_768, 32_767))
      ys[k] = i32(rounded.y.to_int_clamped(-32_768, 32_767))
      kept[k] += rounded.squared_length()
      lost[k] += rounded.minus(scaled).squared_length()
    }

    for k in 0..bundle_size {
      (lane, x, y) = (2 * (first + k) + at % 2, i16(xs[k]), i16(ys[k]))
      if at / 2 < y_start {
        (strips[at / 2][lane], strips[y_start + at / 2][lane], strips[x_start + at / 2][lane]) =
          (x + y, y, x)
      } else {
        (strips[y_start + at / 2][lane], strips[y_start + at / 2][lane + 1]) = (x, y)
        (strips[x_start + at / 2][lane], strips[x_start + at / 2][lane + 1]) = (x, y)
      }
    }
  }

  for k in 0..bundle_size {
    // The rounded wing is resized to 1 again, so that it's a shape.
    squared_sine = kept[k] / (scales[k] * scales[k])
    size = (cosines[k] * cosines[k] + squared_sine).sqrt()
    @units[first + k] = F32(1.0 / (scales[k] * size))
    @cosines[first + k] = F32(cosines[k] / size)
    @drops[first + k] = F32(squared_sine / (size * (size + cosines[k])))
    @moves[first + k] = F32(1.000_001 * lost[k].sqrt() / scales[k])
  }
}

inline fn scales_for(rest: [Strip]) -> Lanes {
  var total = [least_length * least_length; bundle_size], largest = copy total
  for strip in rest {
    for k in 0..bundle_size {
      square = strip.point(k).squared_length()
      total[k] += square
      largest[k] = if square > largest[k] { square } else { largest[k] }
    }
  }

  // Rounding can lengthen the rest by under this root.
  room = largest_length - F64(rest.size).sqrt()
  var scales = [0.0; bundle_size]
  for k in 0..bundle_size {
    scales[k] = min(largest_coordinate / largest[k].sqrt(), room / total[k].sqrt())
  }

  scales
}

pub fn Panels.tile(self, wings: [Size; tile_size], targets: [Size; tile_size]) -> Tile {
  size = runs(@dimensions).2
  var strips = List<Quartet>.filled(size, [[0; 2]; tile_size])
  var units = [F32(0); tile_size], drops = [F32(0); tile_size]
  spec var rests = List<List<Coordinate>>()
  for row, wing in wings {
    invariant rests.size == row and strips.size == size and every done, rest in rests {
      rest.size == @dimensions and is_short(rest) and is_in_tile(rest, strips, done)
    }

    (number, k) = (wing / panel_size, wing % panel_size)
    (units[row], drops[row]) = (@panels[number].units[k], @panels[number].drops[k])
    own = @strips.chunk(number, size)
    prove own == panel_strips(@strips, @dimensions, number)
    set_row(edit strips, row, own, @dimensions, k)
    spec rests = rests + [wing_in(own, @dimensions, k)]
  }

  Tile { strips, units, drops, targets, dimensions: @dimensions, wings: proof_only(rests) }
}

// Copies a panel's wing k to a tile.
inline fn set_row(edit tile: [Quartet], row: Size, strips: [Duos], dimensions: Size, k: Size) {
  require strips.size == runs(dimensions).2,
    tile.size == strips.size,
    row < tile_size,
    k < panel_size
  claim is_in_tile(wing_in(strips, dimensions, k), tile, row)
  claim every at in 0..tile.size {
    every other in 0..row { tile[at][other] == (old tile)[at][other] }
  }

  spec wing = wing_in(strips, dimensions, k)
  (y_start, x_start, size) = runs(dimensions)
  for i in 0..2 * y_start {
    invariant every done in 0..i {
      tile[done / 2][row][done % 2] == wing[done].x
        and tile[y_start + done / 2][row][done % 2] == wing[done].y - wing[done].x
        and tile[x_start + done / 2][row][done % 2] == -wing[done].x - wing[done].y
    }

    (at, half) = (i / 2, i % 2)
    (x, y) = (strips[x_start + at][2 * k + half], strips[y_start + at][2 * k + half])
    tile[at][row][half] = x
    tile[y_start + at][row][half] = y - x
    tile[x_start + at][row][half] = -x - y
  }

  if dimensions % 2 == 1 {
    (x, y) = (strips[size - 1][2 * k], strips[size - 1][2 * k + 1])
    (tile[x_start - 1][row], tile[size - 1][row]) = ([x, y], [-y, x])
  }
}

// Adds the squared distance from each of the tiles' wings to each of a panel's to `totals`.
pub simd fn Panels.add_squares(self, number: Size, tiles: [Tile], edit totals: [Squares]) {
  simd512.enable()
  (panel, strips) = (@panels[number], @strips.chunk(number, runs(@dimensions).2))
  prove strips == panel_strips(@strips, @dimensions, number)
  for tile in tiles {
    (real, imaginary) = tile.multiply(strips, @dimensions)
    for row in 0..tile_size {
      (own_unit, own_drop) = (tile.units[row], tile.drops[row])
      edit total = totals[tile.targets[row]]
      for k in 0..panel_size {
        // The two shapes' product is 1 - `short` + i `across`.
        minus_unit = -own_unit * panel.units[k]
        short =
          minus_unit.mul_add(F32(real[row][k]), own_drop.mul_add(panel.cosines[k], panel.drops[k]))
        across = minus_unit * F32(imaginary[row][k])
        total[k] = (-across).mul_add(across, short.mul_add(2.0 - short, total[k]))
      }
    }
  }
}

// Two rests a and b have the product sum of conj(a) b. Its two parts share a third sum, so a
// coordinate takes three multiplications and not four (Gauss's trick).
inline fn Tile.multiply(self, strips: [Duos], dimensions: Size) -> (Products, Products) {
  require @dimensions == dimensions
  proved require is_packed(strips, dimensions)

  // The sums wrap on the way, but the finished ones are exact.
  claim every row, own in @wings {
    every k in 0..panel_size {
      result.0[row][k] == real_part(own, wing_in(strips, dimensions, k), dimensions)
        and result.1[row][k] == imaginary_part(own, wing_in(strips, dimensions, k), dimensions)
    }
  }

  (y_start, x_start, _) = runs(dimensions)
  (sums, ys, xs) =
    (strips[..y_start], strips[y_start..x_start], strips[x_start..][..x_start - y_start])
  (firsts, seconds, thirds) =
    (@strips[..sums.size], @strips[y_start..][..ys.size], @strips[x_start..][..ys.size])
  var imaginary = [[i32(0); panel_size]; tile_size]
  for at, strip in sums {
    invariant has_wrapped(imaginary, @strips, strips, at, 0, 0)

    add_products(firsts[at], strip, edit imaginary)
  }

  var real = copy imaginary
  for at, strip in ys {
    invariant has_wrapped(real, @strips, strips, y_start, y_start, at)
    invariant has_wrapped(imaginary, @strips, strips, y_start, x_start, at)

    add_products(seconds[at], strip, edit real)
    add_products(thirds[at], xs[at], edit imaginary)
  }

  prove every row, own in @wings {
    every k in 0..panel_size {
      real[row][k] == real_part(own, wing_in(strips, dimensions, k), dimensions)
        and imaginary[row][k] == imaginary_part(own, wing_in(strips, dimensions, k), dimensions)
    }
  } by {
    finished_sums_fit(
      own,
      wing_in(strips, dimensions, k),
      @strips,
      strips,
      row,
      k,
      real[row][k],
      imaginary[row][k],
    )
  }

  (real, imaginary)
}

inline fn add_products(rows: Quartet, strip: Duos, edit sums: Products) {
  claim every row in 0..tile_size {
    every k in 0..panel_size {
      are_congruent(sums[row][k], (old sums)[row][k] + product(rows, strip, row, k))
    }
  }

  for row in 0..tile_size {
    own = rows[row]
    for k in 0..panel_size {
      sums[row][k] =
        sums[row][k] +% (i32(strip[2 * k]) * i32(own[0]) +% i32(strip[2 * k + 1]) * i32(own[1]))
    }
  }
}
