import random

type Count = Size where it <= 6

test "labels are listed a district at a time" { expect true_labels([2, 0, 1]) == [0, 0, 2] }

test "a shuffle keeps each district's colony count" (counts: [Count; 3], seed: u32) {
  var rng = random.new(seed)
  batch = shuffled(true_labels(counts.map(count => Size(count))), edit rng)
  for lane in 0..lanes {
    for district, count in counts { expect batch.count(row => row[lane] == district) == count }
  }
}

test "every arrangement comes up about equally often" {
  var rng = random.new(1), seen = Map<List<Size>, Int>()
  for _ in 0..375 {
    batch = shuffled([0, 0, 1, 2], edit rng)
    for lane in 0..lanes { seen.increment(batch.map(row => row[lane])) }
  }

  expect seen.size == 12 and seen.all((_, count) => 420 < count < 580)
}

test "a count has the ties, and just the shuffles that were asked for" {
  plan = Plan { shuffles: each(19, 32, 33, 1500), seed: 1 }
  numbers = List.filled_by(plan.shuffles, number => u32(number))
  found = [0.0, 0.1 + 0.2, 0.31].map(
    observed => count_reaching([0, 1], plan, numbers, observed, _ => [0.3; lanes])
  )
  expect found == [plan.shuffles, plan.shuffles, 0]
}

test "a shuffle can be made again from its number" {
  labels = true_labels([4, 5, 3])
  numbers: List<u32> = [3, 4, 15, 16, 200]
  batch = gathered(labels, Plan { shuffles: 999, seed: 7 }, numbers)
  for lane, number in numbers {
    var rng = random.stream(7, number / 16)
    expect batch.map(row => row[lane]) == shuffled(labels, edit rng).map(row => row[number % 16])
  }
}
