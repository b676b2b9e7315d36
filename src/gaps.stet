// The distance between two districts' averages, straight from those averages.
//
// The shape distance is a Euclidean one, between the matrices that project onto each shape, and a
// district's average is the mean of its colonies' mean matrices. This shows four places far more
// often than rough.stet's distances could, since the averages may be very close.
import math
import ./range { Range }
import ./shape { Bundle, Lanes, Point, Strip, bundle_size }
import ./study { District, Study }

// A matrix grows with the square of the junctions, so with more it's cheaper to measure the pairs.
const most_junctions = 128

// The entries on and below the diagonal, scaled so that their plain distance is the shape distance.
pub type Center { entries: List<Point>, slip: F64, move: F64 }

// Returns none if the matrix would be too large.
pub fn Center.of(study: Study, district: District) -> Center? {
  require district.colonies.size > 0

  count = study.junction_count
  if count > most_junctions { return none }

  var weights = List<F64>()
  for colony in district.colonies {
    wings = study.colonies[colony].wing_count()
    weights.grow_by(wings, 1.0 / F64(wings * district.colonies.size))
  }

  start = study.colonies[district.colonies[0]].first_wing
  var sums = List.filled(count * (count + 1) / 2, Strip {})
  study.each_bundle(start, start + weights.size, 1, (first, edit bundle) => {
    var own = [0.0; bundle_size]
    for lane in 0..bundle.count { own[lane] = weights[first - start + lane] }
    add_matrices(bundle, own, edit sums)
  })

  var entries = sums.map(sum => Point { x: math.sum(sum.x), y: math.sum(sum.y) })
  for row in 1..=count {
    edit diagonal = entries[row * (row + 1) / 2 - 1]
    diagonal = diagonal.scaled((0.5).sqrt())
  }

  // The slip covers the rounding in `contrast.gap`, and the move that in these sums.
  Center { entries, slip: F64(count) * 1e-14, move: F64(weights.size + 64) * 1e-16 }
}

simd fn add_matrices(bundle: Bundle, weights: Lanes, edit sums: [Strip]) {
  var at = 0
  for row, strip in bundle.strips {
    var x = [0.0; bundle_size], y = [0.0; bundle_size]
    for k in 0..bundle_size {
      (x[k], y[k]) = (weights[k] * strip.x[k], weights[k] * strip.y[k])
    }

    for other in bundle.strips[..=row] {
      var sum = sums[at]
      for k in 0..bundle_size {
        sum.x[k] = x[k].mul_add(other.x[k], y[k].mul_add(other.y[k], sum.x[k]))
        sum.y[k] = y[k].mul_add(other.x[k], (-x[k]).mul_add(other.y[k], sum.y[k]))
      }

      sums[at] = sum
      at += 1
    }
  }
}

// Returns a range that has what `contrast.gap` would find.
pub fn Center.gap(self, other: Center) -> Range {
  var square = 0.0
  for at, entry in @entries { square += entry.minus(other.entries[at]).squared_length() }
  Range.root_of(square, @slip + other.slip, @move + other.move)
}
