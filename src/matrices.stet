// The distance between the averages of two districts, straight from those averages.
//
// The shape distance is a Euclidean one, between the matrices that project onto each shape. A
// colony's average is the mean of its wings' matrices, and a district's is the mean of its
// colonies'. That gives the distance to about 13 places, which is nearly always enough to show it.
import math
import ./range { Range }
import ./study { Colony, District, Study }

// A matrix grows with the square of the junctions, so with more it's cheaper to measure the pairs.
const most_junctions = 40

// Rows are padded to a multiple of `step`, and the whole to a multiple of `block_size`.
const step = 8
const block_size = 32

// An entry is the sum of the true one's two parts, which keeps distances, since one part is
// symmetric and the other antisymmetric. Rounding may have moved the matrix by `move`, and may put
// what the pairs give for a squared distance off by `slip` for each of its ends.
pub type Matrix { entries: List<F64>, slip: F64, move: F64 }

fn Matrix.zero(study: Study, wings: Int) -> Matrix {
  count = study.junction_count
  Matrix {
    entries: List.filled((count * count.round_up(step)).round_up(block_size), 0.0),
    slip: F64(count) * 1e-14,
    move: F64(wings + 8) * 2e-16,
  }
}

// Returns none if the matrix would be too large.
pub fn Matrix.of(study: Study, district: District) -> Matrix? {
  if study.junction_count > most_junctions { return none }
  var matrix = Matrix.zero(study, study.wing_count(district))
  for colony in district.colonies {
    matrix.add(study, study.colonies[colony], 1.0 / F64(district.colonies.size))
  }

  matrix
}

// Adds `share` of a colony's average.
simd fn Matrix.add(edit self, study: Study, colony: Colony, share: F64) {
  weight = share / F64(colony.wing_count())
  blocks = study.junction_count.ceil_div(step)
  var differences = List.filled(blocks, [0.0; step]), sums = List.filled(blocks, [0.0; step])
  for wing in colony.first_wing..colony.end_wing {
    points = study.shape(wing).points
    for at, point in points {
      differences[at / step][at % step] = weight * (point.x - point.y)
      sums[at / step][at % step] = weight * (point.x + point.y)
    }

    for block, difference in differences {
      sum = sums[block]
      edit entries = @entries[block * points.size * step..][..points.size * step]
      for row, point in points {
        edit own = entries[row * step..][..step]
        for k in 0..step {
          own[k] = point.x.mul_add(difference[k], point.y.mul_add(sum[k], own[k]))
        }
      }
    }
  }
}

simd fn Matrix.squared_distance(self, other: Matrix) -> F64 {
  var sums = [0.0; block_size], eight = [0.0; 8]
  for start in 0..@entries.size by block_size {
    (a, b) = (@entries[start..][..block_size], other.entries[start..][..block_size])
    for k in 0..block_size { sums[k] = (a[k] - b[k]).mul_add(a[k] - b[k], sums[k]) }
  }

  for k in 0..8 {
    eight[k] = (sums[k] + sums[k + 8]) + (sums[k + 16] + sums[k + 24])
  }

  math.sum(eight) / 2.0
}

// Returns a range that has what `contrast.gap` would find.
pub fn Matrix.gap(self, other: Matrix) -> Range {
  Range.root_of(@squared_distance(other), @slip + other.slip, @move + other.move)
}

// Returns the average in which each of these counts once.
pub fn Matrix.mean(all: [Matrix]) -> Matrix {
  require all.size > 0

  var entries = List.filled(all[0].entries.size, 0.0), move = 0.0
  for matrix in all {
    for at, edit entry in entries { entry += matrix.entries[at] / F64(all.size) }
    move = max(move, matrix.move)
  }

  Matrix { entries, slip: all[0].slip, move: move + F64(all.size + 8) * 2e-16 }
}

// Returns a range that has the root mean square of the distances between each two of these.
pub fn Matrix.spread(all: [Matrix]) -> Range {
  require all.size >= 2

  // Either end of a pair may have moved, and the center's move counts at most twice.
  center = Matrix.mean(all)
  squares = math.sum_of(all, matrix => matrix.squared_distance(center))
  Range.root_of(2.0 * squares / F64(all.size - 1), 2.0 * center.slip, 4.0 * center.move)
}
