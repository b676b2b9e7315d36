// The chance for several groups taken together.
//
// Welch's score isn't quite enough for a small group, whose weight is itself uncertain. Shuffles
// that mix uneven scatter then score a little too low, and over many such groups it adds up. So
// those are shuffled again with their scatter evened out, and the higher chance counts.
import math
import ./contrast { rounding }
import ./every_split { Splits }
import ./junctions { Average }
import ./shape { origin }
import ./shuffles { Chance, Plan }
import ./welch { Points }

// The members are listed a group at a time, and `counts` says how many each has.
pub fn chance(members: [Average], counts: [Size], plan: Plan) -> Chance {
  require counts.all(count => count >= 2), counts.sum() == members.size
  claim result.is_of(plan)

  points = Points.of(members, counts)
  observed = points.observed()
  found = points.chance(observed, plan)
  if not are_many_and_small(counts) { return found }
  higher(found, Points.of(evened(members, counts), counts).chance(observed, plan))
}

// Like `chance`, but tries each split once.
pub fn split_chance(members: [Average], splits: Splits) -> Chance {
  require splits.counts.all(count => count >= 2), splits.counts.sum() == members.size
  claim result.ways >= 1 and result.out_of == splits.size

  points = Points.of(members, splits.counts)
  observed = points.observed()
  found = points.split_chance(observed, splits)
  if not are_many_and_small(splits.counts) { return found }
  even = Points.of(evened(members, splits.counts), splits.counts)
  higher(found, even.split_chance(observed, splits))
}

fn higher(a: Chance, b: Chance) -> Chance {
  if a.is_below(b) { b } else { a }
}

// The error grows with the root of the number of groups, and shrinks with their size. This takes
// in 4 groups of 8 members, 7 of 10 and 25 of 20. The margin is for rounding. Three zones with
// under 15 districts among them keep within rule 4 as they are.
fn are_many_and_small(counts: [Size]) -> Bool {
  counts.size >= 3
    and counts.sum() >= 15
    and math.sum_of(counts, count => 16.0 / F64(count).powi(2)) > 1.0 - 1e-9
}

// Returns the members' offsets from the score's center, with each group's enlarged or reduced
// until it has the average scatter.
fn evened(members: [Average], counts: [Size]) -> List<Average> {
  claim result.size == members.size

  labels = shuffles.true_labels(counts)
  var groups = List.filled(counts.size, List<Average>())
  for at, member in members { groups[labels[at]].push(member) }
  variances = groups.map(own => max(variance(own), rounding))

  total_weight = math.sum_of(labels, label => 1.0 / variances[label])
  var center = List.filled(members[0].size, origin)
  for at, member in members {
    share = 1.0 / variances[labels[at]] / total_weight
    for junction, edit point in center { point = point.plus(member[junction].scaled(share)) }
  }

  usual = math.sum(variances) / F64(counts.size)
  List.filled_by(members.size, at => {
    factor = (usual / variances[labels[at]]).sqrt()
    List.filled_by(
      center.size,
      junction => members[at][junction].minus(center[junction]).scaled(factor),
    )
  })
}

fn variance(members: [Average]) -> F64 {
  var squares = 0.0
  for junction, middle in junctions.average(members) {
    squares += math.sum_of(members, member => member[junction].minus(middle).squared_length())
  }

  squares / F64(members.size - 1)
}
