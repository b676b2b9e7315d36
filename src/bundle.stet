// Sixteen shapes side by side, one in each vector lane. Each step gives a lane exactly what the
// same step on a Shape would, to the last bit.
part of shape

pub const bundle_size = 16

pub type Lanes = [F64; bundle_size]

// One point in each lane.
pub data Strip { x: Lanes = [0.0; bundle_size], y: Lanes = [0.0; bundle_size] }

pub inline fn Strip.point(self, lane: Size) -> Point { Point { x: @x[lane], y: @y[lane] } }

pub inline fn Strip.set(edit self, lane: Size, point: Point) {
  @x[lane] = point.x
  @y[lane] = point.y
}

// There's a strip for each junction. The lanes from `count` on hold whatever they held before.
// A lane whose factor isn't 0 has pixels that are waiting for `unpack`.
pub type Bundle {
  pub readonly strips: List<Strip>,
  pub count: Size where it <= bundle_size = 0,
  pixels: List<[Pixel; bundle_size]>,
  centers: Strip = Strip {},
  factors: Lanes = [0.0; bundle_size],
}

pub fn Bundle.new(junction_count: Size) -> Bundle {
  Bundle {
    strips: List.filled(junction_count, Strip {}),
    pixels: List.filled(junction_count, [Pixel {}; bundle_size]),
  }
}

pub fn Bundle.shape(self, lane: Size) -> Shape {
  Shape { points: @strips.map(strip => strip.point(lane)) }
}

pub fn Bundle.set(edit self, lane: Size, shape: Shape) {
  require lane < bundle_size, shape.points.size == @strips.size

  for junction, point in shape.points { @strips[junction].set(lane, point) }
}

pub inline fn Bundle.set_packed(edit self, lane: Size, pixels: [Pixel], framing: Framing) {
  require lane < bundle_size, pixels.size == @pixels.size

  for junction, pixel in pixels { @pixels[junction][lane] = pixel }
  @centers.set(lane, framing.center)
  @factors[lane] = framing.factor
}

pub simd fn Bundle.unpack(edit self) {
  (centers, factors) = (@centers, @factors)
  for junction, edit strip in @strips {
    pixels = @pixels[junction]
    var packed_x = [i32(0); bundle_size], packed_y = [i32(0); bundle_size]
    for k in 0..bundle_size { (packed_x[k], packed_y[k]) = (pixels[k].x(), pixels[k].y()) }
    var x = copy strip.x, y = copy strip.y
    for k in 0..bundle_size {
      (new_x, new_y) = (
        (F64(packed_x[k]) - centers.x[k]) * factors[k],
        (F64(packed_y[k]) - centers.y[k]) * factors[k],
      )
      x[k] = if factors[k] == 0.0 { x[k] } else { new_x }
      y[k] = if factors[k] == 0.0 { y[k] } else { new_y }
    }

    strip = Strip { x, y }
  }

  @factors = [0.0; bundle_size]
}

pub simd fn Bundle.best_turns(self, target: Shape) -> Strip {
  require target.points.size == @strips.size

  var x = [0.0; bundle_size], y = [0.0; bundle_size]
  for junction, strip in @strips {
    point = target.points[junction]
    for k in 0..bundle_size {
      x[k] += point.x * strip.x[k] + point.y * strip.y[k]
      y[k] += point.y * strip.x[k] - point.x * strip.y[k]
    }
  }

  Strip { x, y }
}

pub simd fn Bundle.turn(edit self, turns: Strip) {
  var lengths = [0.0; bundle_size]
  for k in 0..@count { lengths[k] = turns.x[k].hypot(turns.y[k]) }

  var cos = [0.0; bundle_size], sin = [0.0; bundle_size]
  for k in 0..bundle_size {
    cos[k] = if lengths[k] == 0.0 { 1.0 } else { turns.x[k] / lengths[k] }
    sin[k] = if lengths[k] == 0.0 { 0.0 } else { turns.y[k] / lengths[k] }
  }

  for edit strip in @strips {
    (x, y) = (strip.x, strip.y)
    for k in 0..bundle_size {
      strip.x[k] = x[k] * cos[k] - y[k] * sin[k]
      strip.y[k] = x[k] * sin[k] + y[k] * cos[k]
    }
  }
}

// Fills in how far each junction is from the target's.
pub simd fn Bundle.measure_offsets(self, target: Shape, edit offsets: [Lanes]) {
  require target.points.size == @strips.size, offsets.size == @strips.size

  for junction, strip in @strips {
    spot = target.points[junction]
    var lengths = [0.0; bundle_size]
    for k in 0..bundle_size { lengths[k] = strip.point(k).minus(spot).length() }
    offsets[junction] = lengths
  }
}
