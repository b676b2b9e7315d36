// The shape distance between every pair of wings, sixteen pairs at a time.
//
// Read as complex numbers, two shapes a and b have the squared distance 1 - |sum of conj(a) b|^2,
// so the best rotation is never worked out, and a junction takes four multiply-adds.
import ./shape { Shape }

const lanes = 16

// This many wings are compared with a block while it's in the cache.
const tile_size = 16

// Below this squared distance, subtracting from 1 has cancelled too many digits, so the pair is
// measured again the long way. Only copies of a wing are this close.
const too_close = 1e-6

// One junction of sixteen wings.
type Strip { x: [F64; lanes], y: [F64; lanes] }

// Block b has a strip for each junction of the sixteen wings from 16 * b. Spare lanes hold zeros.
pub type Pairs { shapes: List<Shape>, blocks: List<List<Strip>> }

pub fn Pairs.of(take shapes: List<Shape>) -> Pairs {
  require shapes.all(shape => shape.points.size == shapes[0].points.size)

  blocks = shapes.chunks(lanes).map(block => pack(block))
  Pairs { shapes, blocks }
}

fn pack(shapes: [Shape]) -> List<Strip> {
  var strips = List.filled(shapes[0].points.size, Strip { x: [0.0; lanes], y: [0.0; lanes] })
  for lane, shape in shapes {
    for junction, point in shape.points {
      strips[junction].x[lane] = point.x
      strips[junction].y[lane] = point.y
    }
  }

  strips
}

// Visits each wing in `first..end`, with its squared distances to all of the wings before it. Only
// a few rows exist at a time, since all of them could take gigabytes.
pub fn Pairs.each_row<E>(self, first: Size, end: Size, visit: fn(Size, [F64]) fails E) {
  require first <= end <= @shapes.size

  stride = end.round_up(lanes)
  var rows = List.filled(min(end - first, tile_size) * stride, 0.0)
  for start in first..end by tile_size {
    stop = min(start + tile_size, end)
    @fill_rows(start, stop, stride, edit rows)
    for wing in start..stop { visit(wing, rows[(wing - start) * stride..][..wing]) }
  }
}

simd fn Pairs.fill_rows(self, start: Size, stop: Size, stride: Size, edit rows: [F64]) {
  for block in 0..stop.ceil_div(lanes) {
    for wing in start..stop {
      squares = squared_distances(@shapes[wing], @blocks[block])
      edit out = rows[(wing - start) * stride + block * lanes..][..lanes]
      for k in 0..lanes { out[k] = squares[k] }

      var close: u64 = 0
      for k in 0..lanes {
        close |= if squares[k] < too_close { 1 } else { 0 }
      }

      if close != 0 { @measure_again(wing, block * lanes, edit out) }
    }
  }
}

inline fn squared_distances(shape: Shape, block: [Strip]) -> [F64; lanes] {
  require shape.points.size == block.size

  var real = [0.0; lanes], imaginary = [0.0; lanes]
  for junction, point in shape.points {
    strip = block[junction]
    for k in 0..lanes {
      real[k] = point.y.mul_add(strip.y[k], point.x.mul_add(strip.x[k], real[k]))
      imaginary[k] = (-point.y).mul_add(strip.x[k], point.x.mul_add(strip.y[k], imaginary[k]))
    }
  }

  // Rounding can take this a hair below 0, and then the pair is measured again.
  var squares = [0.0; lanes]
  for k in 0..lanes {
    squares[k] = 1.0 - real[k] * real[k] - imaginary[k] * imaginary[k]
  }

  squares
}

fn Pairs.measure_again(self, wing: Size, first_other: Size, edit squares: [F64]) {
  for k, edit square in squares {
    if square < too_close {
      square = @shapes[wing].squared_distance(@shapes[first_other + k])
    }
  }
}
