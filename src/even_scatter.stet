// Says when groups are shuffled a second time with their scatter evened out, and evens it out.
//
// Welch's score weighs each group by its own scatter, which for a small group is itself uncertain.
// Shuffles that mix uneven scatter then score a little too low, and over many such groups it adds
// up.
import math
import ./contrast { rounding }
import ./junctions { Average }
import ./shape { origin }
import ./shuffles

// A pair is never evened out.
const min_groups = 3

// Three zones with fewer districts than this among them keep within rule 4 as they are.
const min_total_members = 15

// The error grows with the root of the number of groups, and shrinks with their size. So a group of
// n members has a smallness of 1/n². This total takes in 4 groups of 8, 7 of 10 and 25 of 20.
const min_smallness = 1.0 / 16.0

// A total that's exactly the minimum on paper may be just below it once it's rounded.
const rounding_margin = 1e-9

// `counts` says how many members each group has.
pub fn are_many_and_small(counts: [Size]) -> Bool {
  smallness = math.sum_of(counts, count => 1.0 / F64(count).powi(2))
  counts.size >= min_groups
    and counts.sum() >= min_total_members
    and smallness > min_smallness * (1.0 - rounding_margin)
}

expect are_many_and_small([8; 4]) and are_many_and_small([10; 7]) and are_many_and_small([20; 25])
expect not are_many_and_small([20; 24]) and not are_many_and_small([4, 5, 5])

// Returns the members' offsets from the score's center, with each group's enlarged or reduced
// until it has the average scatter.
pub fn evened(members: [Average], counts: [Size]) -> List<Average> {
  claim result.size == members.size

  labels = shuffles.true_labels(counts)
  var groups = List.filled(counts.size, List<Average>())
  for at, member in members { groups[labels[at]].push(member) }
  variances = groups.map(own => max(variance(own), rounding))

  total_weight = math.sum_of(labels, label => 1.0 / variances[label])
  var center = List.filled(members[0].size, origin)
  for at, member in members {
    share = 1.0 / variances[labels[at]] / total_weight
    for junction, edit point in center { point = point.plus(member[junction].scaled(share)) }
  }

  usual = math.sum(variances) / F64(counts.size)
  List.filled_by(members.size, at => {
    factor = (usual / variances[labels[at]]).sqrt()
    List.filled_by(
      center.size,
      junction => members[at][junction].minus(center[junction]).scaled(factor),
    )
  })
}

fn variance(members: [Average]) -> F64 {
  var squares = 0.0
  for junction, middle in junctions.average(members) {
    squares += math.sum_of(members, member => member[junction].minus(middle).squared_length())
  }

  squares / F64(members.size - 1)
}
