// Average wings, and the junctions at which two districts differ.
import math
import parallel
import ./contrast
import ./shape { Point, Shape, mean, origin }
import ./shuffles { Labels, Plan, Scores, lanes }
import ./study { Study }
import ./verdicts { is_beyond_chance }

// Laying wings over each other passes a little of one junction's shift on to all of the others, and
// a large study would find that too. So a junction has to shift by this share of the largest shift.
const least_share = 1.0 / 3.0

// The average position of each junction, when wings are laid over the typical one.
pub type Average = List<Point>

pub fn colony_averages(study: Study, typical: Shape) -> List<Average> {
  parts = parallel.map(study.colonies.chunks(32).list(), colonies => {
    var totals = List.filled(colonies.size, List.filled(study.junction_count, origin)), at = 0
    (first_wing, end_wing) = (colonies[0].first_wing, colonies[colonies.size - 1].end_wing)
    study.each_bundle(first_wing, end_wing, 1, (first, edit bundle) => {
      bundle.lay_over(typical)
      for lane in 0..bundle.count {
        if first + lane == colonies[at].end_wing { at += 1 }
        for junction, edit total in totals[at] {
          total = total.plus(bundle.strips[junction].point(lane))
        }
      }
    })

    for colony, edit points in totals {
      for edit point in points {
        point = point.scaled(1.0 / F64(colonies[colony].wing_count()))
      }
    }

    totals
  })

  var averages = List<Average>()
  for part in take parts { averages.append(part) }
  averages
}

pub fn average(wings: [Average]) -> Average {
  List.filled_by(wings[0].size, junction => mean(wings.map(wing => wing[junction])))
}

// Takes the colony averages of two districts, and returns the junctions that differ, in order.
//
// A junction has to beat the highest score of any junction in a shuffle, which allows for how many
// junctions there are (the method of Westfall and Young).
pub fn differing(first: [Average], second: [Average], plan: Plan) -> List<Size> {
  require first.size >= 2, second.size >= 2

  labels = shuffles.true_labels([first.size, second.size])
  colonies = first + second
  clouds =
    List.filled_by(first[0].size, junction => Cloud.of(colonies.map(colony => colony[junction])))
  true_batch = shuffles.unshuffled(labels)
  observed =
    List.filled_by(clouds.size, at => highest_scores(clouds[at..=at], first.size, true_batch)[0])
  chances =
    shuffles.chances(labels, plan, observed, batch => highest_scores(clouds, first.size, batch))

  (from, to) = (average(first), average(second))
  var found = List<(Size, F64)>()
  for junction, chance in chances {
    if is_beyond_chance(chance) {
      found.push((junction, to[junction].minus(from[junction]).length()))
    }
  }

  largest = found.map(((_, shift)) => shift).max() else return []
  found.filter(((_, shift)) => shift >= least_share * largest).map(((junction, _)) => junction)
}

// One junction in every colony, measured from its mean. `total` adds up their squared lengths.
type Cloud { offsets: List<Point>, total: F64 }

fn Cloud.of(points: [Point]) -> Cloud {
  center = mean(points)
  offsets = points.map(point => point.minus(center))
  Cloud { offsets, total: math.sum_of(offsets, offset => offset.squared_length()) }
}

// Returns the highest of the junctions' Welch scores, for each shuffle. The offsets add up to zero,
// so the second district's sums follow from the first's.
simd fn highest_scores(clouds: [Cloud], first_count: Size, batch: [Labels]) -> Scores {
  (a, b) = (F64(first_count), F64(batch.size - first_count))
  var highest = [0.0; lanes]
  for cloud in clouds {
    var x = [0.0; lanes], y = [0.0; lanes], squares = [0.0; lanes]
    for colony, offset in cloud.offsets {
      labels = batch[colony]
      square = offset.squared_length()
      for k in 0..lanes {
        x[k] += if labels[k] == 0 { offset.x } else { 0.0 }
        y[k] += if labels[k] == 0 { offset.y } else { 0.0 }
        squares[k] += if labels[k] == 0 { square } else { 0.0 }
      }
    }

    for k in 0..lanes {
      shift = x[k] * x[k] + y[k] * y[k]
      first_variance = (squares[k] - shift / a) / (a - 1.0)
      second_variance = (cloud.total - squares[k] - shift / b) / (b - 1.0)
      noise = (b * first_variance + a * second_variance) / (a + b)
      highest[k] = max(highest[k], contrast.ratio(shift / a + shift / b, noise))
    }
  }

  highest
}
