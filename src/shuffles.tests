import random

type Count = Size where it <= 6

test "labels are listed a district at a time" { expect true_labels([2, 0, 1]) == [0, 0, 2] }

test "a shuffle keeps each district's colony count" (counts: [Count; 3], seed: u32) {
  var rng = random.new(seed)
  batch = shuffled(true_labels(counts.map(count => Size(count))), edit rng)
  for lane in 0..lanes {
    for district, count in counts { expect batch.count(row => row[lane] == district) == count }
  }
}

test "every arrangement comes up about equally often" {
  var rng = random.new(1), seen = Map<List<Size>, Int>()
  for _ in 0..375 {
    batch = shuffled([0, 0, 1, 2], edit rng)
    for lane in 0..lanes { seen.increment(batch.map(row => row[lane])) }
  }

  expect seen.size == 12 and seen.all((_, count) => 420 < count < 580)
}

test "a chance counts the true labels, ties, and just the shuffles that were asked for" {
  plan = Plan { shuffles: each(19, 32, 33, 1500), seed: 1 }
  found = chances([0, 1], plan, [0.0, 0.1 + 0.2, 0.31], _ => [0.3; lanes])
  expect found.map(chance => chance.ways) == [plan.shuffles + 1, plan.shuffles + 1, 1]
  expect found.all(chance => chance.out_of == plan.shuffles + 1)
}
