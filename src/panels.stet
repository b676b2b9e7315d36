// Wings in 16-bit numbers, and the shape distances between them, 192 pairs at a time.
//
// A wing is kept as its cosine with the typical wing, and the rest: a short complex vector at right
// angles to that. Only the rest is rounded, so a distance is good to about four digits of its own.
import parallel
import cpu/simd512
import ./shape { Bundle, Lanes, Point, Shape, Strip, bundle_size }
import ./study { Study }

pub const panel_size = 3 * bundle_size
pub const tile_size = 4

pub type Squares = [F32; panel_size]

// The sum of a coordinate's two parts has to fit an i16, and the product of two lengths an i32.
const largest_coordinate = 23_000.0
const largest_length = 46_340.0

// A smaller rest than this isn't scaled up any further, since its products would underflow.
const least_length = 1e-9

// A distance from `add_squares` is within this many F32 roundings of the sum of its wings' `drops`.
pub const roundings_in_a_square = 40

// Two numbers for each of a panel's wings.
type Duos = [i16; 2 * panel_size]

// Wing k's rest is in multiples of `units[k]`. `drops` are 1 less the cosines, and `moves` are how
// far rounding moved each wing's shape.
type Panel {
  units: Squares = [0.0; panel_size],
  cosines: Squares = [0.0; panel_size],
  drops: Squares = [0.0; panel_size],
  moves: Squares = [0.0; panel_size],
}

// Panel p has the wings from 48 * p, and chunk p of `strips`. A strip has one number from each of
// two coordinates: there are strips of x + y, then of y, and then of x. If a coordinate is left
// over, it has its x and its y in the last strip of each of those two runs.
pub type Panels { dimensions: Size, panels: List<Panel>, strips: List<Duos> }

// Returns where the runs of y and of x start, and where they end.
inline fn runs(dimensions: Size) -> (Size, Size, Size) {
  (dimensions / 2, dimensions, dimensions + dimensions.ceil_div(2))
}

// Four wings, to be compared with panels. The runs of `strips` have x, y - x and -x - y. `targets`
// say which row of totals each wing's distances are added to.
pub type Tile {
  strips: List<[[i16; 2]; tile_size]>,
  units: [F32; tile_size] = [0.0; tile_size],
  drops: [F32; tile_size] = [0.0; tile_size],
  targets: [Size; tile_size],
}

pub fn Panels.of(study: Study, typical: Shape) -> Panels {
  basis = Basis.of(typical)
  (count, size) = (study.size().ceil_div(panel_size), runs(basis.slopes.size).2)
  var panels = List.filled(count, Panel {})
  var strips = List<Duos>.filled(count * size, [0; 2 * panel_size])
  parallel.each_index(count, number => {
    start = number * panel_size
    edit panel = panels[number]
    edit own = strips.chunk(number, size)
    study.each_bundle(start, min(start + panel_size, study.size()), 1, (first, edit bundle) => {
      turns = bundle.best_turns(typical)
      bundle.turn(turns)
      var cosines = [0.0; bundle_size]
      for k in 0..bundle_size { cosines[k] = turns.point(k).length() }
      panel.set(edit own, first - start, cosines, basis.rest(bundle, cosines))
    })
  })

  Panels { dimensions: basis.slopes.size, panels, strips }
}

pub fn Panels.drop(self, wing: Size) -> F64 { @panels[wing / panel_size].drops[wing % panel_size] }
pub fn Panels.move(self, wing: Size) -> F64 { @panels[wing / panel_size].moves[wing % panel_size] }

// The rest is at right angles to the typical wing, and is centered. So two reflections can turn its
// last two coordinates into zeros, without changing any length or angle.
type Basis { typical: Shape, centering: F64, slopes: List<Point> }

fn Basis.of(typical: Shape) -> Basis {
  points = typical.points
  centering = 1.0 / (F64(points.size).sqrt() + 1.0)
  reduced =
    points[..points.size - 1].map(point => point.minus(points[points.size - 1].scaled(centering)))
  last = reduced[reduced.size - 1]
  angle = -last.y.atan2(last.x)
  turn = Point { x: angle.cos(), y: angle.sin() }.scaled(1.0 / (1.0 + last.length()))
  Basis { typical, centering, slopes: reduced[..reduced.size - 1].map(point => point.times(turn)) }
}

// The wings have been laid over the typical one.
simd fn Basis.rest(self, overlays: Bundle, cosines: Lanes) -> List<Strip> {
  var rest = copy overlays.strips
  for junction, edit strip in rest {
    spot = @typical.points[junction]
    for k in 0..bundle_size { strip.set(k, strip.point(k).minus(spot.scaled(cosines[k]))) }
  }

  last = rest.remove(rest.size - 1)
  for edit strip in rest {
    for k in 0..bundle_size {
      strip.set(k, strip.point(k).minus(last.point(k).scaled(@centering)))
    }
  }

  next = rest.remove(rest.size - 1)
  for at, edit strip in rest {
    slope = @slopes[at]
    for k in 0..bundle_size {
      strip.set(k, strip.point(k).minus(slope.times(next.point(k))))
    }
  }

  rest
}

// Rounds sixteen wings into the lanes from `first`.
simd fn Panel.set(edit self, edit strips: [Duos], first: Size, cosines: Lanes, rest: [Strip]) {
  require first + bundle_size <= panel_size

  scales = scales_for(rest)
  (y_start, x_start, _) = runs(rest.size)
  var kept = [0.0; bundle_size], lost = [0.0; bundle_size]
  for at, strip in rest {
    var xs = [i32(0); bundle_size], ys = [i32(0); bundle_size]
    for k in 0..bundle_size {
      scaled = strip.point(k).scaled(scales[k])
      rounded = Point { x: scaled.x.round_half_even(), y: scaled.y.round_half_even() }
      xs[k] = i32(rounded.x.to_int_clamped(-32_768, 32_767))
      ys[k] = i32(rounded.y.to_int_clamped(-32_768, 32_767))
      kept[k] += rounded.squared_length()
      lost[k] += rounded.minus(scaled).squared_length()
    }

    for k in 0..bundle_size {
      (lane, x, y) = (2 * (first + k) + at % 2, i16(xs[k]), i16(ys[k]))
      if at / 2 < y_start {
        (strips[at / 2][lane], strips[y_start + at / 2][lane], strips[x_start + at / 2][lane]) =
          (x + y, y, x)
      } else {
        (strips[y_start + at / 2][lane], strips[y_start + at / 2][lane + 1]) = (x, y)
        (strips[x_start + at / 2][lane], strips[x_start + at / 2][lane + 1]) = (x, y)
      }
    }
  }

  for k in 0..bundle_size {
    if not (kept[k] < F64(1 << 31)) { panic("the scale leaves room for a product") }

    // The rounded wing is resized to 1 again, so that it's a shape.
    squared_sine = kept[k] / (scales[k] * scales[k])
    size = (cosines[k] * cosines[k] + squared_sine).sqrt()
    @units[first + k] = F32(1.0 / (scales[k] * size))
    @cosines[first + k] = F32(cosines[k] / size)
    @drops[first + k] = F32(squared_sine / (size * (size + cosines[k])))
    @moves[first + k] = F32(1.000_001 * lost[k].sqrt() / scales[k])
  }
}

inline fn scales_for(rest: [Strip]) -> Lanes {
  var total = [least_length * least_length; bundle_size], largest = copy total
  for strip in rest {
    for k in 0..bundle_size {
      square = strip.point(k).squared_length()
      total[k] += square
      largest[k] = if square > largest[k] { square } else { largest[k] }
    }
  }

  // Rounding can lengthen the rest by under this root.
  room = largest_length - F64(rest.size).sqrt()
  var scales = [0.0; bundle_size]
  for k in 0..bundle_size {
    scales[k] = min(largest_coordinate / largest[k].sqrt(), room / total[k].sqrt())
  }

  scales
}

pub fn Panels.tile(self, wings: [Size; tile_size], targets: [Size; tile_size]) -> Tile {
  (y_start, x_start, size) = runs(@dimensions)
  var tile = Tile { strips: List.filled(size, [[0; 2]; tile_size]), targets }
  for row, wing in wings {
    (number, k) = (wing / panel_size, wing % panel_size)
    (tile.units[row], tile.drops[row]) = (@panels[number].units[k], @panels[number].drops[k])
    strips = @strips.chunk(number, size)
    for at in 0..y_start {
      for half in 0..2 {
        (x, y) = (strips[x_start + at][2 * k + half], strips[y_start + at][2 * k + half])
        tile.strips[at][row][half] = x
        tile.strips[y_start + at][row][half] = y - x
        tile.strips[x_start + at][row][half] = -x - y
      }
    }

    if @dimensions % 2 == 1 {
      (x, y) = (strips[size - 1][2 * k], strips[size - 1][2 * k + 1])
      (tile.strips[x_start - 1][row], tile.strips[size - 1][row]) = ([x, y], [-y, x])
    }
  }

  tile
}

// Adds the squared distance from each of the tiles' wings to each of a panel's to `totals`.
//
// Two rests a and b have the product sum of conj(a) b. Its two parts share a third sum, so a
// coordinate takes three multiplications and not four (Gauss's trick).
pub simd fn Panels.add_squares(self, number: Size, tiles: [Tile], edit totals: [Squares]) {
  simd512.enable()
  (y_start, x_start, size) = runs(@dimensions)
  (panel, strips) = (@panels[number], @strips.chunk(number, size))
  (sums, ys, xs) =
    (strips[..y_start], strips[y_start..x_start], strips[x_start..][..x_start - y_start])
  for tile in tiles {
    (firsts, seconds, thirds) = (
      tile.strips[..sums.size],
      tile.strips[y_start..][..ys.size],
      tile.strips[x_start..][..ys.size],
    )
    var imaginary = [[i32(0); panel_size]; tile_size]
    for at, strip in sums { add_products(firsts[at], strip, edit imaginary) }
    var real = copy imaginary
    for at, strip in ys {
      add_products(seconds[at], strip, edit real)
      add_products(thirds[at], xs[at], edit imaginary)
    }

    for row in 0..tile_size {
      (own_unit, own_drop) = (tile.units[row], tile.drops[row])
      edit total = totals[tile.targets[row]]
      for k in 0..panel_size {
        // The two shapes' product is 1 - `short` + i `across`.
        minus_unit = -own_unit * panel.units[k]
        short =
          minus_unit.mul_add(F32(real[row][k]), own_drop.mul_add(panel.cosines[k], panel.drops[k]))
        across = minus_unit * F32(imaginary[row][k])
        total[k] = (-across).mul_add(across, short.mul_add(2.0 - short, total[k]))
      }
    }
  }
}

// A sum is meant to wrap on the way. `Panel.set` has checked that the finished ones fit.
inline fn add_products(
  rows: [[i16; 2]; tile_size],
  strip: Duos,
  edit sums: [[i32; panel_size]; tile_size],
) {
  for row in 0..tile_size {
    own = rows[row]
    for k in 0..panel_size {
      sums[row][k] =
        sums[row][k] +% (i32(strip[2 * k]) * i32(own[0]) +% i32(strip[2 * k + 1]) * i32(own[1]))
    }
  }
}
