// What was found about the districts, or about the zones, in one form for the report and the
// picture.
import parallel
import ./junctions { Group }
import ./level { Level }
import ./shape { Shape }
import ./shuffles { Plan }
import ./study { Study }
import ./survey { Survey }
import ./verdicts { Verdicts }
import ./zones as zoning { Zone }

// One district or zone. `members` are positions in the study's list of colonies or of districts,
// and `spread` is the typical distance between them, as it's shown.
pub data Summary {
  name: Text,
  members: List<Size>,
  colony_count: Int,
  wing_count: Int,
  spread: Text?,
}

// `summaries` and `groups` are in the same order, and the verdicts refer to positions in them.
pub data Results {
  level: Level,
  summaries: List<Summary>,
  groups: List<Group>,
  verdicts: Verdicts?,
}

pub fn of_districts(study: Study, typical: Shape, plan: Plan) -> Results {
  claim any verdicts.judge(judged, _, _, _) returned found {
    judged == study.districts and found == result.verdicts
  }

  survey = Survey.of(study, typical)
  summaries = parallel.filled_by(study.districts.size, at => {
    district = study.districts[at]
    Summary {
      name: district.name,
      members: district.colonies,
      colony_count: district.colonies.size,
      wing_count: study.wing_count(district),
      spread: survey.spread(at),
    }
  })

  groups = junctions.district_groups(study)
  found = verdicts.judge(study.districts, survey, groups, plan)
  Results { level: :districts, summaries, groups, verdicts: found }
}

// `zones` are the study's, and `districts` are its districts' results.
pub fn of_zones(zones: [Zone], study: Study, districts: Results, plan: Plan) -> Results {
  claim result.are_of(zones)

  summaries = parallel.map(zones, zone => Summary {
    name: zone.name,
    members: zone.districts,
    colony_count: zone.colony_count(study),
    wing_count: zone.wing_count(study),
    spread: zone.spread(study),
  })

  groups = zoning.groups(zones, districts.groups)
  found = verdicts.judge_zones(zones, study, groups, plan)
  Results { level: :zones, summaries, groups, verdicts: found }
}

// Whether these are the results for just those zones, with just their districts.
pub spec fn Results.are_of(self, zones: [Zone]) -> Bool {
  @summaries.size == zones.size and every at, zone in zones {
    @summaries[at].name == zone.name and @summaries[at].members == zone.districts
  }
}

// Returns a group's average wing, in which each member counts once, laid over the typical one.
pub fn Results.average_wing(self, at: Size, typical: Shape) -> Shape {
  junctions.mean_shape(@groups[at]).laid_over(typical)
}
