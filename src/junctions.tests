import random
import ./duels
import ./plain
import ./samples { Site, nudged, plain_wing, sample_wings, shape_of, study_of }
import ./sheet { Wing }

fn differing_from_plain(
  marks: [Point],
  colonies: Int,
  seed: Int,
  scatter: F64 = 3.0,
) -> List<Size> {
  site = Site { name: "A", colonies, colony_scatter: scatter, wing_scatter: scatter }
  study = study_of(sample_wings([site, Site { ..site, name: "B", marks }], seed))
  groups = district_groups(study)
  plan = Plan { shuffles: 199, seed: 1 }
  found = duels.run(groups, [(0, 1)], duels.Rules { plan })[0]
  differing = plain.differing(groups[0], groups[1], plan)
  if found.tally.least_chance(plan).is_beyond_chance() { expect found.junctions == differing }
  differing
}

test "the junctions that were moved are the ones that differ" {
  expect differing_from_plain(nudged(nudged(plain_wing(), 3, 30.0), 11, -25.0), 10, 1) == [3, 11]
}

test "even with hardly any scatter, one junction's shift isn't blamed on the others" {
  junction = each(0..19)
  expect differing_from_plain(nudged(plain_wing(), junction, 30.0), 8, 1, scatter: 0.01)
    == [junction]
}

test "among alike districts, a junction is seldom picked out" {
  var alarms = 0
  for seed in 0..100 {
    alarms += Int(not differing_from_plain(plain_wing(), 6, seed).is_empty())
  }

  expect alarms <= 10  // Luck gives 5 on average.
}

fn plain_score(a: [Point], b: [Point]) -> F64 {
  mean(a).minus(mean(b)).squared_length() / (variance(a) / F64(a.size) + variance(b) / F64(b.size))
}

fn variance(points: [Point]) -> F64 {
  math.sum_of(points, point => point.minus(mean(points)).squared_length()) / F64(points.size - 1)
}

test "each lane has the highest of the textbook's scores for the junctions" (seed: u32) {
  var rng = random.new(seed)
  (a, b) = (2 + rng.below(6), 2 + rng.below(6))
  junctions =
    List.filled_by(2, _ => List.filled_by(a + b, _ => Point { x: rng.normal(), y: rng.normal() }))
  batch = shuffles.shuffled(shuffles.true_labels([a, b]), edit rng)
  found = highest_scores(junctions.map(points => Spot.of(points)), a, batch)
  for lane in 0..lanes {
    var textbook = 0.0
    for points in junctions {
      var groups = List.filled(2, List<Point>())
      for colony, point in points { groups[batch[colony][lane]].push(point) }
      textbook = max(textbook, plain_score(groups[0], groups[1]))
    }

    expect (found[lane] - textbook).abs() < 1e-8 * (1.0 + textbook)
  }
}

test "a colony's average is the shape of its average markings" {
  var rng = random.new(1)
  wings = List.filled_by(each(1, 3, 17), _ => samples.jittered(plain_wing(), 3.0, edit rng))
  study =
    samples.study_of_shapes(wings.map(marks => shape_of(samples.rephotographed(marks, edit rng))))

  // A wing is about 0.01 from that average, and the two differ by less than the square of that.
  expect district_groups(study)[0][0].squared_distance(shape_of(average(wings))).sqrt() < 1e-4
}

test "each colony has its own wings' average" {
  wings = sample_wings([Site { name: "A", colonies: 35, wings: each(1, 3, 17) }], 1)
  expect district_groups(study_of(wings)).flatten()
    == wings.chunks_by(wing => wing.colony).map(own => mean_shape(own.map(wing => wing.shape)))
}

test "a bad first wing doesn't throw an average off" {
  var rng = random.new(1)
  sound = List.filled_by(9, _ => shape_of(samples.jittered(plain_wing(), 3.0, edit rng)))
  bad: List<Shape> = [shape_of(nudged(plain_wing(), each(0..19), 9000.0))]
  expect mean_shape(bad + sound).squared_distance(mean_shape(sound + bad)).sqrt() < 0.001
}

// Four colonies have the very same odd wing, and the other six the plain one. So 1 shuffle in 21
// ties with the true labels at every junction, and the seed decides if that's beyond chance.
test "ties give the same junctions, however soon they're settled" {
  set_time_limit(120s)
  marks = plain_wing()[..4]
  study = study_of(List.filled_by(10, at => Wing {
    name: "1",
    colony: "{at}",
    district: "{at / 5}",
    line: at + 2,
    shape: shape_of(nudged(marks, 1, if at < 4 { 40.0 } else { 0.0 })),
  }))

  groups = district_groups(study)
  var outcomes = Set<Bool>()
  for seed in 0..4 {
    plan = Plan { shuffles: 2100, seed }
    differing = plain.differing(groups[0], groups[1], plan)
    _ = outcomes.add(differing.is_empty())
    for most_doubts in [0, 60, 9999] {
      found = duels.run(groups, [(0, 1)], duels.Rules { plan, most_doubts })

      expect found[0].junctions == differing
    }
  }

  expect outcomes.size == 2
}
