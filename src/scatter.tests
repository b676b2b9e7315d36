import random
import ./samples { Site, any_study, sample_wings, study_of, survey_of }
import ./survey { Distances }
import ./typical { typical_shape }

test "the typical distance between a district's colonies is in its range" (seed: u32) {
  var rng = random.new(seed)
  study = any_study(edit rng)
  (rough, distances) = (Rough.of(study, typical_shape(study)), Distances.of(study))
  for at, district in study.districts {
    found = Scatter.of(rough, study.districts, [at]).typical()
    exact = distances.among(district.colonies).typical() else panic("it has several colonies")
    expect found.low <= exact <= found.high
  }
}

// A range's width goes with how far the wings are from the typical one, so odd shapes widen it.
test "for real wings, that range is narrow" {
  survey = survey_of(study_of(sample_wings([Site { name: "A", colonies: 9, wings: 4 }], 1)))
  found = survey.scatter([0]).typical()
  expect found.high - found.low < 2e-4 * found.low
}

test "the true labels' score is in its range" (seed: u32) {
  var rng = random.new(seed)
  survey = survey_of(any_study(edit rng))
  chosen: List<Size> = List.filled_by(survey.study.districts.size, at => at)
  (scatter, exact) = (survey.scatter(chosen), survey.exact(chosen))
  batch = shuffles.unshuffled(shuffles.true_labels(scatter.counts))
  score = contrast.scores(exact, exact.total() / F64(batch.size), scatter.counts, batch)[0]
  expect scatter.observed().low <= score <= scatter.observed().high
}

test "the errors in the colonies' squares add up to no more than the spread" (seed: u32) {
  var rng = random.new(seed)
  survey = survey_of(any_study(edit rng))
  (cloud, exact) = (survey.scatter([0, 1]).cloud(), survey.exact([0, 1]))
  count = F64(exact.rows.size)
  var errors = 0.0
  for colony, square in cloud.squares {
    own = math.sum(exact.rows[colony]) + math.sum_of(exact.rows[colony + 1..], row => row[colony])
    errors += (square - (own - exact.total() / count) / count).abs()
  }

  expect errors <= cloud.margin.spread
}
