import math
import random
import ./shape { Point }
import ./shuffles { Chance }

const plan = Plan { shuffles: 9999, seed: 1 }

// Colonies that are numbers on a line can be scored by the textbook's formulas.
fn on_a_line(values: [F64], first_count: Size) -> Contrast {
  colonies: List<Average> =
    values.map(v => [Point { x: 0.36 * v, y: 0.48 * v }, Point { x: 1.0 - 0.8 * v, y: 2.0 }])
  Contrast.of(colonies[..first_count], colonies[first_count..])
}

fn distances_among(values: [F64]) -> Distances {
  Distances {
    rows: List.filled_by(values.size, i => values[..i].map(v => (v - values[i]).powi(2))),
  }
}

fn average(values: [F64]) -> F64 { math.sum(values) / F64(values.size) }

fn plain_score(groups: [List<F64>]) -> F64 {
  everything = groups.flat_map(group => group)
  var between = 0.0, noise = 0.0
  for group in groups {
    variance = math.sum_of(group, v => (v - average(group)).powi(2)) / F64(group.size - 1)
    between += F64(group.size) * (average(group) - average(everything)).powi(2)
    noise += (1.0 - F64(group.size) / F64(everything.size)) * variance
  }

  between / noise
}

fn chance(pair: Contrast, own: Plan) -> Chance {
  reached = pair.count_reaching(own, List.filled_by(own.shuffles, number => u32(number)))
  Chance { ways: reached + 1, out_of: own.shuffles + 1 }
}

fn share(chance: Chance) -> F64 { F64(chance.ways) / F64(chance.out_of) }

test "each lane has the textbook's score for a pair" (seed: u32) {
  var rng = random.new(seed)
  counts: List<Size> = List.filled_by(2, _ => 2 + rng.below(6))
  labels = shuffles.true_labels(counts)
  values = labels.map(_ => rng.normal())
  batch = shuffles.shuffled(labels, edit rng)
  found = on_a_line(values, counts[0]).scores(batch)
  for lane in 0..lanes {
    var groups = List.filled(counts.size, List<F64>())
    for colony, value in values { groups[batch[colony][lane]].push(value) }
    expect (found[lane] - plain_score(groups)).abs() < 1e-9 * (1.0 + found[lane])
  }
}

test "a pair's chance is close to the one from trying every split" {
  var rng = random.new(each(0..4))
  values = List.filled_by(11, i => rng.normal() + if i < 5 { 1.0 } else { 0.0 })
  observed = plain_score([copy values[..5], copy values[5..]])
  var reached = 0
  for split in 0..1 << 11 {
    var groups = List.filled(2, List<F64>())
    for i, value in values { groups[(split >> i) & 1].push(value) }
    if groups[0].size == 5 and plain_score(groups) >= observed - 1e-12 { reached += 1 }
  }

  exact = F64(reached) / 462.0
  expect (share(chance(on_a_line(values, 5), plan)) - exact).abs() < 0.04 * exact.sqrt()
}

test "a perfect split ties with its mirror image" {
  values = [0.1, 0.1, 0.1, 0.7, 0.7, 0.7]
  expect 0.09 < share(chance(on_a_line(values, 3), plan)) < 0.11
}

test "rounding isn't a difference between two groups" {
  values = List.filled_by(12, i => if i < 6 { 0.0 } else { each(0.0, 1e-8) })
  expect share(chance(on_a_line(values, 6), plan)) == 1.0
}

test "the gap between two districts is that between their averages" {
  expect (gap(distances_among([1.0, 9.0, 3.0, 10.0, 5.0]), [0, 2], [1, 3, 4]) - 6.0).abs() < 1e-12
}
