// Runs each stage on the sampled wings, and keeps all that the report and the picture show.
import parallel
import ./junctions { Average }
import ./mistakes { Flag }
import ./repeats
import ./shape { Shape }
import ./shuffles { Plan }
import ./study { Study }
import ./survey { Survey }
import ./typical { typical_shape }
import ./verdicts { Verdicts }

// `flags` are about the `sampled` wings. All the rest is about `study`, which is the same unless
// flagged wings were skipped.
pub data Analysis {
  sampled: Study,
  typical: Shape,
  flags: List<Flag>,
  study: Study,
  spreads: List<Text?>,  // The typical distance between its colonies, for each district.
  verdicts: Verdicts?,
  colony_averages: List<Average>,
}

pub fn Analysis.of(take sampled: Study, plan: Plan, skip_flagged: Bool) -> Analysis {
  typical = typical_shape(sampled)
  flags = mistakes.find(sampled, typical, repeats.find(sampled))
  study = if skip_flagged { sampled.without(wings_of(flags)) } else { sampled }
  survey = Survey.of(study, typical)
  spreads = parallel.filled_by(study.districts.size, district => survey.spread(district))
  colony_averages = junctions.colony_averages(study, typical)
  outcome = verdicts.judge(study.districts, survey, colony_averages, plan)
  Analysis { sampled, typical, flags, study, spreads, verdicts: outcome, colony_averages }
}

// Returns the average wing of each of a district's colonies.
pub fn Analysis.averages_in(self, district: Size) -> List<Average> {
  @study.districts[district].colonies.map(colony => @colony_averages[colony])
}

pub fn Analysis.flags_by_line(self) -> List<Flag> {
  @flags.sorted_by(flag => @sampled.line(flag.wing))
}

pub fn Analysis.has_skipped_wings(self) -> Bool { @study.size() < @sampled.size() }

pub fn Analysis.flagged_wings(self) -> Set<Size> { wings_of(@flags) }

fn wings_of(flags: [Flag]) -> Set<Size> { Set.of(flags.map(flag => flag.wing)) }
