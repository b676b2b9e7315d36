// Runs each stage on the sampled wings, and keeps all that the report and the picture show.
import parallel
import ./junctions { Group }
import ./mistakes { Flag }
import ./repeats
import ./shape { Shape }
import ./shuffles { Plan }
import ./study { Study }
import ./survey { Survey }
import ./typical { typical_shape }
import ./verdicts { Verdicts }
import ./zones as zoning { Zone }

// `flags` are about the `sampled` wings. All the rest is about `study`, which is the same unless
// flagged wings were skipped.
pub type Analysis {
  pub readonly sampled: Study,
  pub readonly typical: Shape,
  pub readonly flags: List<Flag>,
  pub readonly study: Study,
  // The typical distance between its colonies, for each district.
  pub readonly spreads: List<Text?>,
  pub readonly verdicts: Verdicts?,
  pub readonly groups: List<Group>,
  // These are empty unless the districts were given zones.
  pub readonly zones: List<Zone>,
  pub readonly zone_groups: List<Group>,
  pub readonly zone_spreads: List<Text?>,
  pub readonly zone_verdicts: Verdicts?,
}
  // A wing is left out only if it's flagged.
  claim every wing in 0..@sampled.size() {
    @study.has_wing_of(@sampled, wing)
      or (@study.size() < @sampled.size() and any flag in @flags { flag.wing == wing })
  }

pub fn Analysis.of(take sampled: Study, plan: Plan, skip_flagged: Bool) -> Analysis {
  claim identical(result.sampled, old sampled)
  claim if skip_flagged {
    result.study.is_rest_of(result.sampled, result.flagged_wings())
  } else {
    identical(result.study, result.sampled)
  }

  // The minimum is of the colonies that still have a wing.
  spec districts = result.study.districts
  claim if result.verdicts is some(found) {
    (every at in found.judged { districts[at].colonies.size >= 5 })
      and every pair in found.comparisons {
        districts[pair.first].colonies.size >= 5 and districts[pair.second].colonies.size >= 5
      }
  }

  claim every a in 0..districts.size {
    every b in a + 1..districts.size {
      if districts[a].colonies.size >= 5 and districts[b].colonies.size >= 5 {
        result.verdicts is some(found)
          and any pair in found.comparisons { pair.first == a and pair.second == b }
      }
    }
  }

  // The zones are of the districts that still have a wing, and one needs 4 of those.
  claim every zone in result.zones {
    every at in zone.districts { districts[at].colonies.size > 0 }
  }

  claim if result.zone_verdicts is some(found) {
    (every at in found.judged { result.zones[at].districts.size >= 4 })
      and every pair in found.comparisons {
        result.zones[pair.first].districts.size >= 4
          and result.zones[pair.second].districts.size >= 4
      }
  }

  // They and their verdicts are the very ones that were found, so those claims hold here too.
  claim any zoning.of(_) returned found { found == result.zones }
  claim any verdicts.judge_zones(judged, _, _, _) returned found {
    judged == result.zones and found == result.zone_verdicts
  }

  typical = typical_shape(sampled)
  flags = mistakes.find(sampled, typical, repeats.find(sampled))
  study = if skip_flagged { sampled.without(wings_of(flags)) } else { sampled }
  survey = Survey.of(study, typical)
  spreads = parallel.filled_by(study.districts.size, district => survey.spread(district))
  groups = junctions.district_groups(study)
  outcome = verdicts.judge(study.districts, survey, groups, plan)
  zones = zoning.of(study.districts)
  zone_spreads = parallel.map(zones, zone => zone.spread(study))
  zone_groups = zoning.groups(zones, groups)
  zone_verdicts = verdicts.judge_zones(zones, study, zone_groups, plan)
  Analysis {
    sampled,
    typical,
    flags,
    study,
    spreads,
    verdicts: outcome,
    groups,
    zones,
    zone_groups,
    zone_spreads,
    zone_verdicts,
  }
}

// Returns a district's average wing, laid over the typical one. Each colony counts once.
pub fn Analysis.average_wing(self, district: Size) -> Shape {
  junctions.mean_shape(@groups[district]).laid_over(@typical)
}

// Returns a zone's average wing, laid over the typical one. Each district counts once.
pub fn Analysis.zone_wing(self, zone: Size) -> Shape {
  junctions.mean_shape(@zone_groups[zone]).laid_over(@typical)
}

pub fn Analysis.flags_by_line(self) -> List<Flag> {
  claim is_permutation(result, @flags)

  @flags.sorted_by(flag => @sampled.line(flag.wing))
}

pub fn Analysis.has_skipped_wings(self) -> Bool { @study.size() < @sampled.size() }

pub fn Analysis.flagged_wings(self) -> Set<Size> { wings_of(@flags) }

fn wings_of(flags: [Flag]) -> Set<Size> {
  claim every wing: Size {
    result.has(wing) == any flag in flags { flag.wing == wing }
  }

  Set.of(flags.map(flag => flag.wing))
}
