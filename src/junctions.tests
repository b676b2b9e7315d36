import random
import ./duels
import ./plain
import ./samples { Site, nudged, plain_wing, sample_wings, shape_of, study_of }
import ./sheet { Wing }

fn differing_from_plain(
  marks: [Point],
  colonies: Int,
  seed: Int,
  scatter: F64 = 3.0,
) -> List<Size> {
  site = Site { name: "A", colonies, colony_scatter: scatter, wing_scatter: scatter }
  study = study_of(sample_wings([site, Site { ..site, name: "B", marks }], seed))
  averages = colony_averages(study, shape_of(plain_wing()))
  plan = Plan { shuffles: 199, seed: 1 }
  found = duels.run(study.districts, averages, [(0, 1)], duels.Rules { plan, enough: 201 })[0]
  differing = plain.differing(averages[..colonies], averages[colonies..], plan)
  if found.tally.least_chance(plan).is_beyond_chance() { expect found.junctions == differing }
  differing
}

test "the junctions that were moved are the ones that differ" {
  expect differing_from_plain(nudged(nudged(plain_wing(), 3, 30.0), 11, -25.0), 10, 1) == [3, 11]
}

test "even with hardly any scatter, one junction's shift isn't blamed on the others" {
  junction = each(0..19)
  expect differing_from_plain(nudged(plain_wing(), junction, 30.0), 8, 1, scatter: 0.01)
    == [junction]
}

test "among alike districts, a junction is seldom picked out" {
  var alarms = 0
  for seed in 0..100 {
    alarms += Int(not differing_from_plain(plain_wing(), 6, seed).is_empty())
  }

  expect alarms <= 10  // Luck gives 5 on average.
}

fn plain_score(a: [Point], b: [Point]) -> F64 {
  mean(a).minus(mean(b)).squared_length() / (variance(a) / F64(a.size) + variance(b) / F64(b.size))
}

fn variance(points: [Point]) -> F64 {
  math.sum_of(points, point => point.minus(mean(points)).squared_length()) / F64(points.size - 1)
}

test "each lane has the highest of the textbook's scores" (seed: u32) {
  var rng = random.new(seed)
  (a, b) = (2 + rng.below(6), 2 + rng.below(6))
  junctions =
    List.filled_by(2, _ => List.filled_by(a + b, _ => Point { x: rng.normal(), y: rng.normal() }))
  batch = shuffles.shuffled(shuffles.true_labels([a, b]), edit rng)
  found = highest_scores(junctions.map(points => Spot.of(points)), a, batch)
  for lane in 0..lanes {
    var textbook = 0.0
    for points in junctions {
      var groups = List.filled(2, List<Point>())
      for colony, point in points { groups[batch[colony][lane]].push(point) }
      textbook = max(textbook, plain_score(groups[0], groups[1]))
    }

    expect (found[lane] - textbook).abs() < 1e-8 * (1.0 + textbook)
  }
}

test "a colony's average is the plain one, to the last bit" {
  study = study_of(sample_wings([Site { name: "A", colonies: 35, wings: each(1, 3, 17) }], 1))
  typical = shape_of(plain_wing())
  overlays = samples.all_shapes(study).map(shape => {
    turn = shape.best_turn(typical)
    shape.points.map(point => point.times(turn.scaled(1.0 / turn.squared_length())))
  })

  expect averages_over(study, typical)
    == study.colonies.map(colony => average(overlays[colony.first_wing..colony.end_wing]))
}

fn largest_shift(from: Average, to: Average) -> F64 {
  List.filled_by(from.size, at => to[at].minus(from[at]).length()).max() else 0.0
}

test "a colony's average doesn't depend on the typical wing, or on a district with no verdict" {
  lake = Site { name: "A", colonies: 5 }
  island = Site { name: "B", colonies: 4, wings: 9, marks: nudged(plain_wing(), 3, 300.0) }
  alone = colony_averages(study_of(sample_wings([lake], 1)), shape_of(lake.marks))[0]
  beside = colony_averages(study_of(sample_wings([lake, island], 1)), shape_of(island.marks))[0]
  turn = shape_of(alone).best_turn(shape_of(beside))
  expect largest_shift(alone.map(point => point.times(turn)), beside) < 1e-12
}

// No turn of a square's mirror image fits the square better than another.
test "a wing that's nothing like the target adds the same, however it was photographed" (
  seed: u32,
) {
  var rng = random.new(seed)
  square = [(0.0, 0.0), (1.0, 0.0), (1.0, 1.0), (0.0, 1.0)].map(((x, y)) => Point { x, y })
  mirrored = shape_of(samples.rephotographed(square, edit rng)).mirrored()
  found = averages_over(samples.study_of_shapes([mirrored]), shape_of(square))[0]
  expect largest_shift(found, square.map(_ => origin)) < 1e-9
}

// Four colonies have the very same odd wing, and the other six the plain one. So 1 shuffle in 21
// ties with the true labels at every junction, and the seed decides if that's beyond chance.
test "ties give the same junctions, however soon they're settled" {
  set_time_limit(120s)
  marks = plain_wing()[..4]
  study = study_of(List.filled_by(10, at => Wing {
    name: "1",
    colony: "{at}",
    district: "{at / 5}",
    line: at + 2,
    shape: shape_of(nudged(marks, 1, if at < 4 { 40.0 } else { 0.0 })),
  }))

  averages = colony_averages(study, shape_of(marks))
  var outcomes = Set<Bool>()
  for seed in 0..4 {
    plan = Plan { shuffles: 2100, seed }
    differing = plain.differing(averages[..5], averages[5..], plan)
    _ = outcomes.add(differing.is_empty())
    for most_doubts in [0, 60, 9999] {
      found = duels.run(study.districts, averages, [(0, 1)], duels.Rules {
        plan,
        enough: 9999,
        most_doubts,
      })

      expect found[0].junctions == differing
    }
  }

  expect outcomes.size == 2
}

test "no wing is further than 1 from the target, however badly it's marked" (seed: u32) {
  var rng = random.new(seed)
  target = shape_of(plain_wing())
  wing = shape_of(nudged(plain_wing(), rng.below(19), 4000.0 * rng.normal()))
  found = averages_over(samples.study_of_shapes([wing]), target)[0]
  offsets = List.filled_by(19, at => found[at].minus(target.points[at]).squared_length())
  expect math.sum(offsets) < 1.0 + 1e-12
}

test "a bad first wing doesn't throw the target off" {
  var wings = sample_wings([Site { name: "A", colonies: 10, wings: 3 }], 1)
  wings[0].shape = shape_of(nudged(plain_wing(), each(0..19), 9000.0))
  typical = shape_of(plain_wing())
  expect largest_shift(colony_averages(study_of(wings), typical)[9], typical.points) < 0.01
}
