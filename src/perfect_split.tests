import random
import ./every_split { Splits }
import ./plain

expect rarity(5, 5) == 126.0 and rarity(5, 6) == 462.0

test "two groups have as many splits as are tried for zones of their sizes" {
  (a, b) = (each(4..8), each(4..8))
  splits = Splits.within([a, b], Plan { shuffles: 9999, seed: 1 }) else panic("there are few")
  expect split_count(a, b) == F64(splits.size)
}

test "the true split is counted in the very shuffles that are scored" (seed: u32) {
  var rng = random.new(seed)
  (a, b) = (rng.between(2, 6), rng.between(2, 6))
  plan = Plan { shuffles: rng.between(19, 700), seed }
  marked = plain.each_score(shuffles.true_labels([a, b]), plan, batch => {
    var is_same = [0.0; lanes]
    for k in 0..lanes {
      own = batch[0][k]
      is_split = batch[..a].all(row => row[k] == own) and batch[a..].all(row => row[k] != own)
      if is_split { is_same[k] = 1.0 }
    }

    is_same
  })

  times = marked.count(each => each == 1.0)
  expect is_dealt_again(a, b, plan, times) and not is_dealt_again(a, b, plan, times + 1)
}
