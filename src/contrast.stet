// How far apart two groups' average wings are, against how much their own members vary.
//
// The score is Welch's. The usual pooled form would take a small group whose members merely
// vary more, such as a district with one wing per colony, for a group of another shape. And it
// doesn't come from the distances between wings, since their averages keep a trace of the scatter.
import ./junctions { Average }
import ./shuffles { Labels, Plan, Scores, lanes }
import ./survey { Distances }

// A sum of squares this small is rounding. On a photograph it's about a thousandth of a pixel.
pub const rounding = 1e-12

// Each column has one coordinate of every member, measured from their center. `squares` are the
// members' squared distances from that center.
pub data Cloud { columns: List<List<F64>>, squares: List<F64> }

// The first group's members come first in the cloud. `counts` are how many each group has.
pub type Contrast { pub readonly cloud: Cloud, pub readonly counts: List<Size> }

pub fn Contrast.of(first: [Average], second: [Average]) -> Contrast {
  require first.size >= 2, second.size >= 2
  claim result.counts == [first.size, second.size]

  members = first + second
  center = junctions.average(members)
  var columns = List<List<F64>>(), squares = List.filled(members.size, 0.0)
  for junction, middle in center {
    columns.push(members.map(points => points[junction].x - middle.x))
    columns.push(members.map(points => points[junction].y - middle.y))
  }

  for column in columns {
    for member, value in column { squares[member] += value * value }
  }

  Contrast { cloud: Cloud { columns, squares }, counts: [first.size, second.size] }
}

// Returns the score of the true labels.
pub fn Contrast.observed(self) -> F64 {
  @scores(shuffles.unshuffled(shuffles.true_labels(@counts)))[0]
}

// Returns how many of the shuffles with these numbers score as high as the true labels.
pub fn Contrast.count_reaching(self, plan: Plan, numbers: [u32]) -> Size {
  claim result <= numbers.size

  labels = shuffles.true_labels(@counts)
  shuffles.count_reaching(labels, plan, numbers, @observed(), batch => @scores(batch))
}

// Returns what each group's sum of squares counts for in the noise.
pub fn weights(member_counts: [Size]) -> List<F64> {
  total = F64(member_counts.sum())
  member_counts.map(count => (1.0 - F64(count) / total) / (F64(count) - 1.0))
}

// Both groups are added up alike, so that a split ties with its mirror image to the last bit.
pub simd fn Contrast.scores(self, batch: [Labels]) -> Scores {
  proved require shuffles.has_counts(batch, @counts)

  var between = [0.0; lanes], noise = [0.0; lanes], ratios = [0.0; lanes]
  for group, weight in weights(@counts) {
    var length = [0.0; lanes]
    for column in @cloud.columns {
      sums = sums_in(group, column, batch)
      for k in 0..lanes { length[k] += sums[k] * sums[k] }
    }

    (count, squares) = (F64(@counts[group]), sums_in(group, @cloud.squares, batch))
    for k in 0..lanes {
      between[k] += length[k] / count
      noise[k] += weight * (squares[k] - length[k] / count)
    }
  }

  for k in 0..lanes { ratios[k] = ratio(between[k], noise[k]) }
  ratios
}

// Returns the sum of one group's values in each shuffle.
inline fn sums_in(group: Size, values: [F64], batch: [Labels]) -> Scores {
  require values.size == batch.size

  var sums = [0.0; lanes]
  for member, value in values {
    labels = batch[member]
    for k in 0..lanes {
      sums[k] += if labels[k] == group { value } else { 0.0 }
    }
  }

  sums
}

// Without the floors, identical wings would be judged by the rounding in their distances.
pub inline fn ratio(between: F64, noise: F64) -> F64 {
  if between > rounding { between / max(noise, rounding) } else { 0.0 }
}

// Returns the distance between the averages of two districts, which count each colony once.
pub fn gap(distances: Distances, first: [Size], second: [Size]) -> F64 {
  (a, b) = (F64(first.size), F64(second.size))
  between = distances.among(first + second).total() / (a + b)
    - distances.among(first).total() / a
    - distances.among(second).total() / b

  // Between identical districts, rounding can leave this just below zero.
  (max(between, 0.0) * (a + b) / (a * b)).sqrt()
}
