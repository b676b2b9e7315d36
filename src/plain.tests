// The slow, plain version of each stage that has been tuned. The tests compare the two.
import math
import random
import ./contrast { Contrast }
import ./junctions { Average, Junctions }
import ./medians { median }
import ./range { Range }
import ./shape { Point, Shape }
import ./shuffles { Chance, Labels, Plan, Scores, lanes }
import ./tally { Tally }
import ./welch { Points }

pub fn typical_shape(shapes: [Shape]) -> Shape {
  require shapes.size > 0

  var typical = shapes[0].leveled()
  for _ in 0..6 {
    overlays = shapes.map(shape => closer_side(shape, typical).laid_over(typical))

    // The medians of unrelated shapes may all fall on one spot, and then there's no better guess.
    typical = (Shape.of(median_points(overlays)) else break).leveled()
  }

  if 2 * shapes.count(shape => fits_better_mirrored(shape, typical)) > shapes.size {
    typical = typical.mirrored()
  }

  if 2 * shapes.count(shape => shape.best_turn(typical).x < 0.0) > shapes.size {
    typical = typical.turned(Point { x: -1.0, y: 0.0 })
  }

  typical
}

fn fits_better_mirrored(shape: Shape, target: Shape) -> Bool {
  shape.mirrored().squared_distance(target) < shape.squared_distance(target)
}

fn closer_side(shape: Shape, target: Shape) -> Shape {
  if fits_better_mirrored(shape, target) { shape.mirrored() } else { shape }
}

fn median_points(overlays: [Shape]) -> List<Point> {
  List.filled_by(overlays[0].points.size, junction => Point {
    x: median(overlays.map(overlay => overlay.points[junction].x)),
    y: median(overlays.map(overlay => overlay.points[junction].y)),
  })
}

pub fn chance(pair: Contrast, plan: Plan) -> Chance {
  labels = shuffles.true_labels(pair.counts)
  chances(labels, plan, [pair.observed()], batch => pair.scores(batch))[0]
}

// Scores the shuffles of several districts one at a time.
pub fn overall_chance(colonies: [Average], colony_counts: [Size], plan: Plan) -> Chance {
  as_marked = chance_among(colonies, colonies, colony_counts, plan)
  smallness = math.sum_of(colony_counts, count => 1.0 / F64(count * count))
  if colony_counts.size < 3 or colonies.size < 15 or smallness < 0.062_499_999_9 {
    return as_marked
  }

  even = chance_among(with_even_scatter(colonies, colony_counts), colonies, colony_counts, plan)
  Chance { ..as_marked, ways: max(as_marked.ways, even.ways) }
}

// Returns the chance that shuffles of the `pool` reach the score of the true `colonies`.
pub fn chance_among(pool: [Average], colonies: [Average], counts: [Size], plan: Plan) -> Chance {
  (points, labels) = (Points.of(pool, counts), shuffles.true_labels(counts))
  observed = Points.of(colonies, counts).score(labels.map(label => u32(label)))
  chances(labels, plan, [observed], batch => {
    var found = [0.0; lanes]
    for k in 0..lanes { found[k] = points.score(batch.map(row => u32(row[k]))) }
    found
  })[0]
}

// This finds a district's variance from its pairs of colonies, and the center from the averages.
pub fn with_even_scatter(colonies: [Average], counts: [Size]) -> List<Average> {
  groups = List.filled_by(counts.size, at => copy colonies[counts[..at].sum()..][..counts[at]])
  variances = groups.map(group => {
    total = math.sum_of(group, a => math.sum_of(group, b => squared_distance(a, b)))
    max(total / F64(2 * group.size * (group.size - 1)), 1e-12)
  })

  weights = List.filled_by(counts.size, at => F64(counts[at]) / variances[at])
  center = junctions.average(List.filled_by(counts.size, at => {
    share = weights[at] * F64(counts.size) / math.sum(weights)
    junctions.average(groups[at]).map(point => point.scaled(share))
  }))

  List
    .filled_by(counts.size, at => {
      factor = (math.sum(variances) / F64(counts.size) / variances[at]).sqrt()
      groups[at].map(own => List.filled_by(own.size, j => own[j].minus(center[j]).scaled(factor)))
    })
    .flatten()
}

pub fn squared_distance(a: Average, b: Average) -> F64 {
  math.sum(List.filled_by(a.size, at => a[at].minus(b[at]).squared_length()))
}

// Returns, for each observed score, the chance that shuffled labels score as high.
pub fn chances(
  labels: [Size],
  plan: Plan,
  observed: [F64],
  score: fn([Labels]) -> Scores,
) -> List<Chance> {
  var reached = List.filled(observed.size, 0)
  for number in 0..plan.shuffles.ceil_div(lanes) {
    var rng = random.stream(plan.seed, number)
    scores = score(shuffles.shuffled(labels, edit rng))
    wanted = min(lanes, plan.shuffles - number * lanes)
    for i, bar in observed {
      reached[i] += scores[..wanted].count(each => each >= bar * (1.0 - 1e-9))
    }
  }

  reached.map(count => Chance { ways: count + 1, out_of: plan.shuffles + 1 })
}

pub fn laid_out(first: [Shape], second: [Shape]) -> (List<Average>, List<Average>) {
  both = junctions.laid_together(first + second)
  (both[..first.size], both[first.size..])
}

// Returns the junctions at which two districts' colony averages differ.
pub fn differing(a: [Shape], b: [Shape], plan: Plan) -> List<Size> {
  (first, second) = laid_out(a, b)
  own = Junctions.of(first, second)
  found = chances(
    shuffles.true_labels([first.size, second.size]),
    plan,
    own.observed,
    batch => own.scores(batch),
  )
  own.named(
    List.filled_by(found.size, at => Size(at)).filter(at => 20 * found[at].ways <= found[at].out_of)
  )
}

// Returns the full-precision score of each of the plan's shuffles.
pub fn scores(pair: Contrast, plan: Plan) -> List<F64> {
  each_score(shuffles.true_labels(pair.counts), plan, batch => pair.scores(batch))
}

pub fn each_score(labels: [Size], plan: Plan, score: fn([Labels]) -> Scores) -> List<F64> {
  var found = List<F64>()
  for number in 0..plan.shuffles.ceil_div(lanes) {
    var rng = random.stream(plan.seed, number)
    found.extend(score(shuffles.shuffled(labels, edit rng)))
  }

  found.truncate(plan.shuffles)
  found
}

// Returns bars that a score only just reaches, only just misses, and is at the foot of.
pub fn bars_at(score: F64) -> List<Range> {
  // By `contrast.ratio`, a score is either 0 or far above 1e-20.
  above = max(score * (1.0 + 1e-12), 1e-20)
  [
    Range { low: score, high: score },
    Range { low: above, high: above },
    Range { low: score, high: 2.0 * score },
  ]
}

// Every shuffle that isn't in doubt has to be clear of the bar, on the side that it was counted.
pub fn check_tally(found: Tally, exact: [F64], bar: Range) {
  var reached = 0
  for number, score in exact {
    if found.doubts.has(u32(number)) { continue }
    expect score >= bar.high or score < bar.low
    reached += Int(score >= bar.high)
  }

  expect found.sure == reached and found.end == exact.size
}
