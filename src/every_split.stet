// Tries every way to give some zones their counts of districts, in place of shuffles. There's one
// label for each district and none for a colony, so a split can only move a district whole.
import parallel
import ./shuffles { Chance, Labels, Plan, Scores, has_counts, in_lane, lanes }

// A core takes this many splits at a time.
const part_size = 256 * lanes

// The splits are numbered in the order of their labels, so the true one is split 0.
pub type Splits { pub readonly counts: List<Size>, pub readonly size: Size }
  claim @size >= 1

// Returns none if there are more splits than the plan has shuffles.
pub fn Splits.within(counts: [Size], plan: Plan) -> Splits? {
  claim if result is some(splits) { splits.counts == counts and splits.size <= plan.shuffles }

  // Each step gives the number of splits of the districts so far, so it divides exactly.
  var size: Size = 1, districts = 0
  for count in counts {
    for own in 1..=count {
      districts += 1
      size = size * districts / own
      if size > plan.shuffles { return none }
    }
  }

  Splits { counts, size }
}

// Returns each district's zone in one split.
fn Splits.labels(self, number: Size) -> List<Size> {
  require number < @size
  claim result.size == @counts.sum()
  claim every zone, count in @counts { result.count_of(zone) == count }

  // `ways` splits begin with the labels so far, and `earlier` of them come before this one.
  var labels = List<Size>(), left = copy @counts, ways = Int(@size), earlier = Int(number)
  for placed in 0..@counts.sum() {
    invariant left.sum() == @counts.sum() - placed
    invariant every zone, count in @counts { labels.count_of(zone) + left[zone] == count }

    unplaced = @counts.sum() - placed
    var zone: Size = 0
    while earlier >= ways * left[zone] / unplaced {
      earlier -= ways * left[zone] / unplaced
      zone += 1
    }

    ways = ways * left[zone] / unplaced
    left[zone] -= 1
    labels.push(zone)
  }

  labels
}

// Returns a batch of the splits from `first` on. The last split fills any spare lanes.
fn Splits.batch(self, first: Size) -> List<Labels> {
  // In every split, every zone has exactly as many districts as it really has.
  claim has_counts(result, @counts)

  var batch = shuffles.unshuffled(shuffles.true_labels(@counts))
  for lane in 0..lanes {
    shuffles.set_lane(edit batch, lane, @labels(min(first + lane, @size - 1)))
  }

  batch
}

// Returns, for each of the true split's `observed` scores, the share of the splits that reach it.
// The true split counts once, since it ties with itself.
pub inline fn Splits.chances(
  self,
  observed: [F64],
  score: pure fn([Labels]) -> Scores,
) -> List<Chance> {
  parts = parallel.filled_by((@size - 1).ceil_div(part_size), part => {
    first = 1 + part * part_size
    count = min(part_size, @size - first)
    batches = List.filled_by(count.ceil_div(lanes), at => score(@batch(first + at * lanes)))
    observed.map(bar => shuffles.count_first(batches, count, bar))
  })

  List.filled_by(observed.size, at => Chance {
    ways: 1 + parts.sum(part => part[at]),
    out_of: @size,
  })
}
