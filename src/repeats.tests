import random
import ./samples {
  Site, jittered, odd_marks, plain_wing, rephotographed, sample_wings, shape_of, study_of,
}

test "a wing that's entered twice is found, even from a turned photograph" {
  var rng = random.new(1), wings = sample_wings([Site { name: "Hills", colonies: 10 }], 1)
  wing = each(3, 19)
  wings[wing].shape = shape_of(rephotographed(wings[2].shape.points, edit rng))
  expect find(study_of(wings)) == [Repeat { wing, original: 2 }]
}

// This scatter puts pairs on both sides of `same_shape`.
test "the repeats are those that measuring every pair finds" (seed: u32, is_odd: Bool) {
  var rng = random.new(seed)
  var wings = sample_wings([Site { name: "Hills", colonies: 12, marks: plain_wing()[..4] }], 1)
  for edit wing in wings {
    marks = if is_odd {
      odd_marks(4, edit rng)
    } else {
      jittered(plain_wing()[..4], 2e-4 * rng.float(), edit rng)
    }

    wing.shape = shape_of(rephotographed(marks, edit rng))
  }

  var plain = List<Repeat>()
  for wing, own in wings {
    if wings[..wing].find_where(other => own.shape.squared_distance(other.shape) < 1e-12)
        is some(original) {
      plain.push(Repeat { wing, original })
    }
  }

  expect find(study_of(wings)) == plain
}
