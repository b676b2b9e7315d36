// Shuffles of members among groups: of colonies among districts, or of districts among zones.
// There's one label for each member and none for its parts, so a shuffle can only move it whole.
import parallel
import random

// A batch has this many shuffles, which are scored side by side in vector lanes.
pub const lanes = 16

// With fewer than 19, no chance could be as low as 1 in 20.
pub type ShuffleCount = Int where 19 <= it <= 1_000_000_000

pub data Plan { shuffles: ShuffleCount, seed: Int }

// One member's group in each shuffle of a batch.
pub type Labels = [Size; lanes]
pub type Scores = [F64; lanes]

// `ways` of `out_of` labelings scored at least as high as the true one, which is among them.
pub data Chance { ways: Size, out_of: Size }

// The labelings are the true one and the plan's shuffles.
pub spec fn Chance.is_of(self, plan: Plan) -> Bool {
  1 <= @ways <= @out_of and @out_of == plan.shuffles + 1
}

// The bar is 1 in 20.
pub fn Chance.is_beyond_chance(self) -> Bool { 20 * @ways <= @out_of }

pub fn Chance.is_below(self, other: Chance) -> Bool { @ways * other.out_of < other.ways * @out_of }

// Scores that are equal on paper can differ in their last digits, and a tie has to count.
pub const tie_margin = 1e-9

// In every shuffle of the batch, each group has exactly its count, and no member is left over.
pub spec fn has_counts(batch: [Labels], member_counts: [Size]) -> Bool {
  batch.size == member_counts.sum() and every lane in 0..lanes {
    every group, count in member_counts { in_lane(batch, lane).count_of(group) == count }
  }
}

// Returns the true labels of members that are listed a group at a time.
pub fn true_labels(member_counts: [Size]) -> List<Size> {
  claim result.size == member_counts.sum()
  claim every group, count in member_counts { result.count_of(group) == count }

  var labels = List<Size>()
  for group, count in member_counts {
    for done in 0..count {
      invariant every other, own in member_counts {
        labels.count_of(other)
          == if other < group { own } else if other == group { done } else { 0 }
      }

      labels.push(group)
    }
  }

  labels
}

// Returns a batch with the true labels in every lane, so that they're scored by the same code.
pub fn unshuffled(labels: [Size]) -> List<Labels> {
  claim keeps_counts(result, labels)

  batch = labels.map(label => [label; lanes])
  batch
}

// Returns a batch of shuffles, with a row for each member.
pub fn shuffled(labels: [Size], edit rng: random.Rng) -> List<Labels> {
  claim result.size == labels.size

  // In every shuffle, every group has exactly as many members as it really has.
  claim every lane in 0..lanes { same_counts(in_lane(result, lane), labels) }

  var batch = unshuffled(labels), order = copy labels
  for lane in 0..lanes {
    rng.shuffle(edit order)
    set_lane(edit batch, lane, order)
  }

  batch
}

pub fn set_lane(edit batch: [Labels], lane: Size, labels: [Size]) {
  require lane < lanes, batch.size == labels.size
  claim in_lane(batch, lane) == labels
  claim every other in 0..lane { in_lane(batch, other) == in_lane(old batch, other) }

  for member, label in labels { batch[member][lane] = label }
}

pub spec fn in_lane(batch: [Labels], lane: Int) -> [Size] {
  require 0 <= lane < lanes

  batch.map(row => row[lane])
}

// In every shuffle of the batch, every group has as many members as it has in `labels`.
pub spec fn keeps_counts(batch: [Labels], labels: [Size]) -> Bool {
  batch.size == labels.size and every lane in 0..lanes { same_counts(in_lane(batch, lane), labels) }
}

spec fn same_counts(a: [Size], b: [Size]) -> Bool {
  every group: Size { a.count_of(group) == b.count_of(group) }
}

// Returns how many of the shuffles with these numbers score at least `observed`. Shuffle n is in
// lane n % 16 of batch n / 16. Each batch has its own stream, so the number of cores can't change
// it.
pub inline fn count_reaching(
  labels: [Size],
  plan: Plan,
  numbers: [u32],
  observed: F64,
  score: pure fn([Labels]) -> Scores,
) -> Size {
  batches =
    parallel.map(numbers.chunks(lanes).list(), chosen => score(gathered(labels, plan, chosen)))
  count_first(batches, numbers.size, observed)
}

// Returns how many of the first `count` scores reach `observed`.
pub fn count_first(batches: [Scores], count: Size, observed: F64) -> Size {
  require count <= batches.size * lanes
  claim result <= count
  claim result == range_list(0, count)
    .count(at => batches[at / lanes][at % lanes] >= observed * (1.0 - tie_margin))

  var reached: Size = 0
  for at in 0..count {
    if reaches(batches[at / lanes][at % lanes], observed) { reached += 1 }
  }

  reached
}

// Returns a batch that has these shuffles in its first lanes.
pub fn gathered(labels: [Size], plan: Plan, numbers: [u32]) -> List<Labels> {
  require numbers.size <= lanes
  claim keeps_counts(result, labels)

  var batch = unshuffled(labels), source = List<Labels>()
  for lane, number in numbers {
    invariant keeps_counts(batch, labels) and (lane == 0 or keeps_counts(source, labels))

    if lane == 0 or numbers[lane - 1] / lanes != number / lanes {
      var rng = random.stream(plan.seed, number / lanes)
      source = shuffled(labels, edit rng)
    }

    copy_lane(edit batch, lane, source, number % lanes)
  }

  batch
}

fn copy_lane(edit batch: [Labels], lane: Size, source: [Labels], from: Size) {
  require lane < lanes, from < lanes, batch.size == source.size
  claim every each in 0..lanes {
    in_lane(batch, each)
      == if each == lane { in_lane(source, from) } else { in_lane(old batch, each) }
  }

  for member, edit row in batch { row[lane] = source[member][from] }
}

fn reaches(score: F64, observed: F64) -> Bool {
  require not score.is_nan(), observed >= 0.0

  score >= observed * (1.0 - tie_margin)
}
