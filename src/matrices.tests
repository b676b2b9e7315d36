import random
import ./contrast
import ./samples { any_study }
import ./survey { Distances }

test "two districts' gap from every pair of wings is in the matrices' range, which is narrow" (
  seed: u32,
) {
  var rng = random.new(seed)
  study = any_study(edit rng)
  (a, b) = (study.districts[0], study.districts[1])
  (some(first), some(second)) =
    (Matrix.of(study, a), Matrix.of(study, b)) else panic("there are few junctions")
  gap = first.gap(second)
  expect gap.low <= contrast.gap(Distances.of(study), a.colonies, b.colonies) <= gap.high
  expect gap.high - gap.low < 1e-6
}
