// Average wings, and the junctions at which two groups differ.
import math
import parallel
import ./contrast { Cloud }
import ./shape { Point, Shape, mean, origin }
import ./shuffles { Labels, Plan, Scores, lanes }
import ./study { Colony, Study }

// Laying wings over each other passes a little of one junction's shift on to all of the others, and
// a large study would find that too. So a junction has to shift by this share of the largest shift.
const least_share = 1.0 / 3.0

// An average has settled once a round moves it by less than this squared distance. That takes two
// rounds for real wings, and a few more if one is far off. Unrelated shapes may never settle.
const settled = 1e-10
const most_rounds = 6

// The average position of each junction in a member, when it's laid over those it's compared with.
pub type Average = List<Point>

// What a shuffle sees of a district or a zone: the average wing of each of its members. A
// district's members are its colonies, and a zone's are its districts.
pub type Group = List<Shape>

// Returns each district as a group.
pub fn district_groups(study: Study) -> List<Group> {
  // Each colony is one thing to shuffle, however many wings it has.
  claim result.map(group => group.size) == study.districts.map(district => district.colonies.size)

  parallel.map(study.districts, district => {
    parallel.map(district.colonies, at => colony_shape(study, study.colonies[at]))
  })
}

fn colony_shape(study: Study, colony: Colony) -> Shape {
  mean_shape(List.filled_by(colony.wing_count(), at => study.shape(colony.first_wing + at)))
}

// Lays members over their own average, so that no wing of another group sways a comparison.
pub fn laid_together(members: [Shape]) -> List<Average> {
  claim result.size == members.size

  target = mean_shape(members)
  members.map(member => member.sized_to(target))
}

// Returns the full Procrustes mean: the shape that's closest to them all, however they scatter.
pub fn mean_shape(shapes: [Shape]) -> Shape {
  var target = shapes[0]
  for _ in 0..most_rounds {
    fitted = shapes.map(shape => shape.times(shape.best_turn(target)))
    next = Shape.of(average(fitted)) else break
    if next.squared_distance(target) < settled { return next }
    target = next
  }

  target
}

pub fn average(wings: [Average]) -> Average {
  var totals = List.filled(wings[0].size, origin)
  for wing in wings {
    for junction, edit total in totals { total = total.plus(wing[junction]) }
  }

  totals.map(total => total.scaled(1.0 / F64(wings.size)))
}

// The junctions of the members of two groups. `observed` has the true labels' score at each.
//
// A junction has to beat the highest score of any junction in a shuffle, which allows for how many
// junctions there are (the method of Westfall and Young).
pub type Junctions {
  first_count: Size,
  second_count: Size,
  spots: List<Spot>,
  shifts: List<F64>,
  pub readonly observed: List<F64>,
}

pub fn Junctions.of(first: [Average], second: [Average]) -> Junctions {
  require first.size >= 2, second.size >= 2
  claim result.first_count == first.size and result.second_count == second.size

  labels = shuffles.true_labels([first.size, second.size])
  spots = List.filled_by(first[0].size, junction => {
    Spot.of(first.map(member => member[junction]) + second.map(member => member[junction]))
  })

  true_batch = shuffles.unshuffled(labels)
  observed =
    List.filled_by(spots.size, at => highest_scores(spots[at..=at], first.size, true_batch)[0])
  (from, to) = (average(first), average(second))
  shifts = List.filled_by(spots.size, junction => to[junction].minus(from[junction]).length())
  Junctions { first_count: first.size, second_count: second.size, spots, shifts, observed }
}

pub fn Junctions.cloud(self, junction: Size) -> Cloud {
  offsets = @spots[junction].offsets
  squares = offsets.map(offset => offset.squared_length())
  columns: List<List<F64>> = [offsets.map(offset => offset.x), offsets.map(offset => offset.y)]
  Cloud { columns, squares }
}

// Returns the highest score of any junction, in each shuffle of a batch.
pub fn Junctions.scores(self, batch: [Labels]) -> Scores {
  proved require shuffles.has_counts(batch, [@first_count, @second_count])

  highest_scores(@spots, @first_count, batch)
}

// Returns how many of the shuffles with these numbers score as high as a junction does.
pub fn Junctions.count_reaching(self, junction: Size, plan: Plan, numbers: [u32]) -> Size {
  claim result <= numbers.size

  labels = shuffles.true_labels([@first_count, @second_count])
  shuffles.count_reaching(labels, plan, numbers, @observed[junction], batch => @scores(batch))
}

// Takes the junctions that are beyond chance, and returns those that are said to differ.
pub fn Junctions.named(self, beyond_chance: [Size]) -> List<Size> {
  largest = beyond_chance.map(junction => @shifts[junction]).max() else return []
  beyond_chance.filter(junction => @shifts[junction] >= least_share * largest)
}

// One junction in every member, measured from its mean. `total` adds up their squared lengths.
type Spot { offsets: List<Point>, total: F64 }

fn Spot.of(points: [Point]) -> Spot {
  center = mean(points)
  offsets = points.map(point => point.minus(center))
  Spot { offsets, total: math.sum_of(offsets, offset => offset.squared_length()) }
}

// Returns the highest of the junctions' Welch scores, for each shuffle. The offsets add up to zero,
// so the second group's sums follow from the first's.
simd fn highest_scores(spots: [Spot], first_count: Size, batch: [Labels]) -> Scores {
  proved require every lane in 0..lanes { shuffles.in_lane(batch, lane).count_of(0) == first_count }

  (a, b) = (F64(first_count), F64(batch.size - first_count))
  var highest = [0.0; lanes]
  for spot in spots {
    var x = [0.0; lanes], y = [0.0; lanes], squares = [0.0; lanes]
    for member, offset in spot.offsets {
      labels = batch[member]
      square = offset.squared_length()
      for k in 0..lanes {
        x[k] += if labels[k] == 0 { offset.x } else { 0.0 }
        y[k] += if labels[k] == 0 { offset.y } else { 0.0 }
        squares[k] += if labels[k] == 0 { square } else { 0.0 }
      }
    }

    for k in 0..lanes {
      shift = x[k] * x[k] + y[k] * y[k]
      first_variance = (squares[k] - shift / a) / (a - 1.0)
      second_variance = (spot.total - squares[k] - shift / b) / (b - 1.0)
      noise = (b * first_variance + a * second_variance) / (a + b)
      highest[k] = max(highest[k], contrast.ratio(shift / a + shift / b, noise))
    }
  }

  highest
}
