// Runs each stage on the sampled wings, and keeps all that the report and the picture show.
import ./mistakes { Flag }
import ./repeats
import ./results { Results }
import ./shape { Shape }
import ./shuffles { Plan }
import ./study { Study }
import ./typical { typical_shape }
import ./verdicts
import ./zones as zoning

// `flags` are about the `sampled` wings. All the rest is about `study`, which is the same unless
// flagged wings were skipped.
pub type Analysis {
  pub readonly sampled: Study,
  pub readonly typical: Shape,
  pub readonly flags: List<Flag>,
  pub readonly study: Study,
  pub readonly districts: Results,
  // This is none unless the districts were given zones.
  pub readonly zones: Results?,
}
  // A wing is left out only if it's flagged.
  claim every wing in 0..@sampled.size() {
    @study.has_wing_of(@sampled, wing)
      or (@study.size() < @sampled.size() and any flag in @flags { flag.wing == wing })
  }

pub fn Analysis.of(take sampled: Study, plan: Plan, skip_flagged: Bool) -> Analysis {
  claim identical(result.sampled, old sampled)
  claim if skip_flagged {
    result.study.is_rest_of(result.sampled, result.flagged_wings())
  } else {
    identical(result.study, result.sampled)
  }

  // The minimum is of the colonies that still have a wing.
  spec districts = result.study.districts
  claim if result.districts.verdicts is some(found) {
    (every at in found.judged { districts[at].colonies.size >= 5 })
      and every pair in found.comparisons {
        districts[pair.first].colonies.size >= 5 and districts[pair.second].colonies.size >= 5
      }
  }

  claim every a in 0..districts.size {
    every b in a + 1..districts.size {
      if districts[a].colonies.size >= 5 and districts[b].colonies.size >= 5 {
        result.districts.verdicts is some(found)
          and any pair in found.comparisons { pair.first == a and pair.second == b }
      }
    }
  }

  // If the districts were given zones, those are judged.
  claim (result.zones is none) == every district in districts { district.zone is none }

  // The zones are of the districts that still have a wing, and one needs 4 of those.
  claim if result.zones is some(zones) {
    every zone in zones.summaries {
      every at in zone.members { districts[at].colonies.size > 0 }
    }
  }

  claim if result.zones is some(zones) and zones.verdicts is some(found) {
    (every at in found.judged { zones.summaries[at].members.size >= 4 })
      and every pair in found.comparisons {
        zones.summaries[pair.first].members.size >= 4
          and zones.summaries[pair.second].members.size >= 4
      }
  }

  // They and their verdicts are the very ones that were found, so those claims hold here too.
  claim if result.zones is some(zones) {
    any zoning.of(_) returned found { zones.are_of(found) }
  }

  claim if result.zones is some(zones) {
    any verdicts.judge_zones(judged, _, _, _) returned found {
      zones.are_of(judged) and found == zones.verdicts
    }
  }

  typical = typical_shape(sampled)
  flags = mistakes.find(sampled, typical, repeats.find(sampled))
  study = if skip_flagged { sampled.without(wings_of(flags)) } else { sampled }
  by_district = results.of_districts(study, typical, plan)
  has_zones = study.districts.any(district => district.zone is not none)
  zones: Results? = if has_zones {
    results.of_zones(zoning.of(study.districts), study, by_district, plan)
  } else {
    none
  }

  Analysis { sampled, typical, flags, study, districts: by_district, zones }
}

pub fn Analysis.flags_by_line(self) -> List<Flag> {
  claim is_permutation(result, @flags)

  @flags.sorted_by(flag => @sampled.line(flag.wing))
}

pub fn Analysis.has_skipped_wings(self) -> Bool { @study.size() < @sampled.size() }

pub fn Analysis.flagged_wings(self) -> Set<Size> { wings_of(@flags) }

fn wings_of(flags: [Flag]) -> Set<Size> {
  claim every wing: Size {
    result.has(wing) == any flag in flags { flag.wing == wing }
  }

  Set.of(flags.map(flag => flag.wing))
}
