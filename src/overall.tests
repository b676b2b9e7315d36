import random
import ./plain
import ./samples { Site, any_study, jittered, plain_wing, sample_wings, study_of, survey_of }
import ./study { Study }

fn check_chance(study: Study, plan: Plan) {
  chosen: List<Size> = List.filled_by(study.districts.size, at => at)
  survey = survey_of(study)
  counts = study.districts.map(district => Size(district.colonies.size))
  expect chance(survey, chosen, plan) == plain.chance(survey.exact(chosen), counts, plan)
}

test "the chance is the plain one" (seed: u32) {
  var rng = random.new(seed)
  check_chance(any_study(edit rng), Plan { shuffles: rng.between(19, 300), seed })
}

test "even with more coordinates than a row holds" {
  var rng = random.new(1)
  marks = plain_wing() + jittered(plain_wing(), 50.0, edit rng)
  sites = ["A", "B", "C"].map(name => Site { name, colonies: 20, wings: 1, marks })
  check_chance(study_of(sample_wings(sites, 1)), Plan { shuffles: 99, seed: 1 })
}

test "for real wings, few shuffles are left in doubt" {
  sites = ["A", "B", "C"].map(name => Site { name, colonies: 12 })
  survey = survey_of(study_of(sample_wings(sites, 1)))
  scatter = survey.scatter([0, 1, 2])
  labels = true_labels(scatter.counts)
  found = Points.of(scatter.cloud(), scatter.counts)
    .tally(labels, 0, bar_for(scatter.observed()), Plan { shuffles: 256, seed: 1 })
  expect found.sure > 20 and found.doubts.size < 10
}

test "no shuffle is miscalled, even with the bar right at its score" (seed: u32) {
  var rng = random.new(seed)
  (survey, plan) = (survey_of(any_study(edit rng)), Plan { shuffles: 19, seed })
  chosen: List<Size> = List.filled_by(survey.study.districts.size, at => at)
  scatter = survey.scatter(chosen)
  points = Points.of(scatter.cloud(), scatter.counts)
  scores = plain.scores(survey.exact(chosen), scatter.counts, plan)
  for bar in scores[..3].flat_map(score => plain.bars_at(score)) {
    plain.check_tally(points.tally(true_labels(scatter.counts), 0, bar, plan), scores, bar)
  }
}
