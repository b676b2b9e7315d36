// Runs each stage on the sampled wings, and keeps all that the report and the picture show.
import ./mistakes { Flag }
import ./shape { Shape }
import ./shuffles { Plan }
import ./study { Study }
import ./survey { Distances, Survey }
import ./typical { typical_shape }
import ./verdicts { Verdicts }

// `flags` are about the `sampled` wings. All the rest is about `study`, which is the same unless
// flagged wings were skipped.
pub data Analysis {
  sampled: Study,
  typical: Shape,
  flags: List<Flag>,
  study: Study,
  distances: Distances,
  verdicts: Verdicts?,
}

pub fn Analysis.of(take sampled: Study, plan: Plan, skip_flagged: Bool) -> Analysis {
  typical = typical_shape(sampled.shapes())
  var survey = Survey.of(sampled), study = sampled
  flags = mistakes.find(sampled, typical, survey.repeats)
  if skip_flagged and not flags.is_empty() {
    study = sampled.without(wings_of(flags))
    survey = Survey.of(study)
  }

  outcome = verdicts.judge(study.districts, survey.distances, plan)
  Analysis { sampled, typical, flags, study, distances: survey.distances, verdicts: outcome }
}

pub fn Analysis.flagged_wings(self) -> Set<Size> { wings_of(@flags) }

fn wings_of(flags: [Flag]) -> Set<Size> { Set.of(flags.map(flag => flag.wing)) }
