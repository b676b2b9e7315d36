// The distance between the averages of two districts, straight from those averages.
//
// The shape distance is a Euclidean one, between the matrices that project onto each shape. A
// colony's average is the mean of its wings' matrices, and a district's is the mean of its
// colonies'. That gives the distance to about 13 places, which is nearly always enough to show it.
import math
import parallel
import ./range { Range }
import ./study { Colony, District, Study }

// A matrix grows with the square of the junctions, so with more it's cheaper to measure the pairs.
const most_junctions = 40

// Rows are padded to a multiple of `step`, and the whole to a multiple of `block_size`.
const step = 8
const block_size = 32

// A zone's districts are added up in this many parts, for the cores to share.
const mean_parts = 8

// An entry is the sum of the true one's two parts, which keeps distances, since one part is
// symmetric and the other antisymmetric. Rounding may have moved the matrix by `move`, and may put
// what the pairs give for a squared distance off by `slip` for each of its ends.
pub type Matrix { entries: List<F64>, slip: F64, move: F64 }

fn Matrix.zero(study: Study, wings: Int) -> Matrix {
  count = study.junction_count
  Matrix {
    entries: List.filled((count * count.round_up(step)).round_up(block_size), 0.0),
    slip: F64(count) * 1e-14,
    move: F64(wings + 8) * 2e-16,
  }
}

// Returns none if the matrix would be too large.
pub fn Matrix.of(study: Study, district: District) -> Matrix? {
  if study.junction_count > most_junctions { return none }
  Matrix.of_any_size(study, district)
}

fn Matrix.of_any_size(study: Study, district: District) -> Matrix {
  var matrix = Matrix.zero(study, study.wing_count(district))
  matrix.add_district(study, district, 1)
  matrix
}

// Adds a district's share of an average of `count` districts.
fn Matrix.add_district(edit self, study: Study, district: District, count: Size) {
  for colony in district.colonies {
    @add(study, study.colonies[colony], 1.0 / F64(count * district.colonies.size))
  }
}

// Adds `share` of a colony's average.
simd fn Matrix.add(edit self, study: Study, colony: Colony, share: F64) {
  weight = share / F64(colony.wing_count())
  blocks = study.junction_count.ceil_div(step)
  var differences = List.filled(blocks, [0.0; step]), sums = List.filled(blocks, [0.0; step])
  for wing in colony.first_wing..colony.end_wing {
    points = study.shape(wing).points
    for at, point in points {
      differences[at / step][at % step] = weight * (point.x - point.y)
      sums[at / step][at % step] = weight * (point.x + point.y)
    }

    for block, difference in differences {
      sum = sums[block]
      edit entries = @entries[block * points.size * step..][..points.size * step]
      for row, point in points {
        edit own = entries[row * step..][..step]
        for k in 0..step {
          own[k] = point.x.mul_add(difference[k], point.y.mul_add(sum[k], own[k]))
        }
      }
    }
  }
}

simd fn Matrix.squared_distance(self, other: Matrix) -> F64 {
  var sums = [0.0; block_size], eight = [0.0; 8]
  for start in 0..@entries.size by block_size {
    (a, b) = (@entries[start..][..block_size], other.entries[start..][..block_size])
    for k in 0..block_size { sums[k] = (a[k] - b[k]).mul_add(a[k] - b[k], sums[k]) }
  }

  for k in 0..8 {
    eight[k] = (sums[k] + sums[k + 8]) + (sums[k + 16] + sums[k + 24])
  }

  math.sum(eight) / 2.0
}

// Returns a range that has what `contrast.gap` would find.
pub fn Matrix.gap(self, other: Matrix) -> Range {
  Range.root_of(@squared_distance(other), @slip + other.slip, @move + other.move)
}

// Whether a matrix for every so many wings is small, or takes no more room than they do. There are
// few zones, so theirs are worth having with more junctions than a district's is.
pub fn is_worthwhile(study: Study, wings: Int) -> Bool {
  study.junction_count <= max(most_junctions, wings)
}

// Returns the average of these districts, in which each counts once.
pub fn Matrix.mean(study: Study, districts: [Size]) -> Matrix {
  require districts.size > 0

  wings = districts.sum(at => study.wing_count(study.districts[at]))
  parallel.fold(
    districts.size,
    mean_parts,
    Matrix.zero(study, wings + mean_parts),
    (edit sum, at) => sum.add_district(study, study.districts[districts[at]], districts.size),
    (edit sum, take part) => {
      for at, edit entry in sum.entries { entry += part.entries[at] }
    },
  )
}

// Returns a range that has the root mean square of the distances between each two of these
// districts. Their matrices aren't kept, since there may be thousands.
pub fn spread(study: Study, districts: [Size]) -> Range {
  require districts.size >= 2

  center = Matrix.mean(study, districts)
  squares = parallel.map(
    districts,
    at => Matrix.of_any_size(study, study.districts[at]).squared_distance(center),
  )

  // The center has the most wings, so nothing has moved further. Either end of a pair may have, and
  // the center's own move counts at most twice.
  Range.root_of(
    2.0 * math.sum(squares) / F64(districts.size - 1),
    2.0 * center.slip,
    4.0 * center.move,
  )
}
