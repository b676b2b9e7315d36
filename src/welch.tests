import math
import random
import ./plain { squared_distance }
import ./samples { jittered }
import ./shape { Point }

// This form of the score goes by pairs of districts, and has no center.
fn textbook_score(groups: [List<Average>]) -> F64 {
  means = groups.map(group => junctions.average(group))
  weights = List.filled_by(groups.size, at => {
    count = F64(groups[at].size)
    count * (count - 1.0) / math.sum_of(groups[at], colony => squared_distance(colony, means[at]))
  })

  var sum = 0.0
  for a, mean in means {
    for b in 0..a {
      sum += weights[a] * weights[b] * squared_distance(mean, means[b])
    }
  }

  sum / math.sum(weights)
}

test "the score of several groups is the textbook's, in one slice or several" (seed: u32) {
  var rng = random.new(seed)
  counts: List<Size> = List.filled_by(rng.between(2, 5), _ => rng.between(2, 7))
  spot = List.filled(rng.between(3, 45), Point { x: 1.0, y: 2.0 })
  var labels = true_labels(counts), groups = List.filled(counts.size, List<Average>())
  rng.shuffle(edit labels)
  colonies = labels.map(label => jittered(spot, F64(label + 1), edit rng))
  for at, colony in colonies { groups[labels[at]].push(colony) }
  expect (Points.of(colonies, counts).score(labels) / textbook_score(groups) - 1.0).abs() < 1e-9
}
