import random
import ./samples { Site, any_study, sample_wings, study_of, survey_of }
import ./survey { Distances }
import ./typical { typical_shape }

test "the typical distance between a district's colonies is in its range" (seed: u32) {
  var rng = random.new(seed)
  study = any_study(edit rng)
  (rough, distances) = (Rough.of(study, typical_shape(study)), Distances.of(study))
  for at, district in study.districts {
    found = Scatter.of(rough, study.districts, [at]).typical()
    exact = distances.among(district.colonies).typical() else panic("it has several colonies")
    expect found.low <= exact <= found.high
  }
}

// A range's width goes with how far the wings are from the typical one, so odd shapes widen it.
test "for real wings, that range is narrow" {
  survey = survey_of(study_of(sample_wings([Site { name: "A", colonies: 9, wings: 4 }], 1)))
  found = survey.scatter([0]).typical()
  expect found.high - found.low < 2e-4 * found.low
}
