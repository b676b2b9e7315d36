// How far apart districts are, against how much their own colonies vary.
//
// The score is PERMANOVA's, in the form for groups of unequal spread (Anderson and others, 2017).
// With two districts it's Welch's. The usual pooled form would take a small district whose colonies
// merely vary more, such as one with a single wing from each, for a district of another shape.
import ./shuffles { Labels, Plan, Scores, lanes }
import ./survey { Distances }

// A sum of squares this small is rounding. On a photograph it's about a thousandth of a pixel.
pub const rounding = 1e-12

// The colonies are listed a district at a time, and `colony_counts` says how many each has.
// Returns how many of the shuffles with these numbers score as high as the true labels.
pub fn count_reaching(
  distances: Distances,
  colony_counts: [Size],
  plan: Plan,
  numbers: [u32],
) -> Size {
  require colony_counts.all(count => count >= 2), colony_counts.sum() == distances.rows.size
  claim result <= numbers.size

  labels = shuffles.true_labels(colony_counts)
  total = distances.total() / F64(labels.size)
  observed = scores(distances, total, colony_counts, shuffles.unshuffled(labels))[0]
  shuffles.count_reaching(
    labels,
    plan,
    numbers,
    observed,
    batch => scores(distances, total, colony_counts, batch),
  )
}

// Returns what each district's sum of squares counts for in the noise.
pub fn weights(colony_counts: [Size]) -> List<F64> {
  total = F64(colony_counts.sum())
  colony_counts.map(count => (1.0 - F64(count) / total) / (F64(count) - 1.0))
}

// The two parts of each shuffle's score.
pub data Parts { between: Scores, noise: Scores }

// `total` is the sum of the squared distances from each colony to the average of them all.
pub simd fn parts(
  distances: Distances,
  total: F64,
  colony_counts: [Size],
  batch: [Labels],
) -> Parts {
  proved require shuffles.has_counts(batch, colony_counts)

  var between = [total; lanes], noise = [0.0; lanes]
  own_weights = weights(colony_counts)
  for district, sums in sums_within(distances, colony_counts.size, batch) {
    (count, weight) = (F64(colony_counts[district]), own_weights[district])
    for k in 0..lanes {
      within = sums[k] / count
      between[k] -= within
      noise[k] += weight * within
    }
  }

  Parts { between, noise }
}

pub fn scores(distances: Distances, total: F64, colony_counts: [Size], batch: [Labels]) -> Scores {
  proved require shuffles.has_counts(batch, colony_counts)

  found = parts(distances, total, colony_counts, batch)
  var ratios = [0.0; lanes]
  for k in 0..lanes { ratios[k] = ratio(found.between[k], found.noise[k]) }
  ratios
}

// Returns, for each district in each shuffle, the sum of the squared distances among its colonies.
inline fn sums_within(distances: Distances, district_count: Size, batch: [Labels]) -> List<Scores> {
  var sums = List.filled(district_count, [0.0; lanes])
  for colony, row in distances.rows {
    own = batch[colony]
    earlier = batch[..row.size]
    var sum = [0.0; lanes]
    for other, square in row {
      for k in 0..lanes {
        sum[k] += if earlier[other][k] == own[k] { square } else { 0.0 }
      }
    }

    for k in 0..lanes { sums[own[k]][k] += sum[k] }
  }

  sums
}

// Without the floors, identical wings would be judged by the rounding in their distances.
pub inline fn ratio(between: F64, noise: F64) -> F64 {
  if between > rounding { between / max(noise, rounding) } else { 0.0 }
}

// Returns the distance between the averages of two districts, which count each colony once.
pub fn gap(distances: Distances, first: [Size], second: [Size]) -> F64 {
  (a, b) = (F64(first.size), F64(second.size))
  between = distances.among(first + second).total() / (a + b)
    - distances.among(first).total() / a
    - distances.among(second).total() / b

  // Between identical districts, rounding can leave this just below zero.
  (max(between, 0.0) * (a + b) / (a * b)).sqrt()
}
