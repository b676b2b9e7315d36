// Zones of districts, such as hills and lake, and the distances between them.
//
// A zone is to its districts what a district is to its colonies. Each counts once in its average.
import parallel
import unicode
import ./contrast
import ./junctions
import ./matrices { Matrix }
import ./range
import ./shape { Shape }
import ./study { District, Study }
import ./survey { Distances }

// `districts` are positions in the study's list.
pub data Zone { name: Text, districts: List<Size> }

// Returns the zones in order of name, or an empty list if the districts have none. A district
// that has lost all of its wings no longer counts. Its zone stays, even with no districts, so that
// the user is told that it has no verdict.
pub fn of(districts: [District]) -> List<Zone> {
  keys = districts.map(district => district.zone.map(name => unicode.name_key(name)))
  all = List.filled_by(districts.size, at => Size(at))
  Set.of(keys.filter_map(key => key)).keys().sorted().map(key => {
    members = all.filter(at => keys[at] == key)
    Zone {
      name: districts[members[0]].zone else panic("it has a key"),
      districts: members.filter(at => not districts[at].colonies.is_empty()),
    }
  })
}

pub fn Zone.colony_count(self, study: Study) -> Int {
  @districts.sum(at => study.districts[at].colonies.size)
}

pub fn Zone.wing_count(self, study: Study) -> Int {
  @districts.sum(at => study.wing_count(study.districts[at]))
}

// Returns its districts' average wings, given that of each colony in the study.
pub fn Zone.district_shapes(self, study: Study, colony_shapes: [Shape]) -> List<Shape> {
  claim result.size == @districts.size

  @districts.map(at => junctions.district_shape(study.districts[at], colony_shapes))
}

// Returns the typical distance between its districts, as it's shown, if it has two.
pub fn Zone.spread(self, study: Study) -> Text? {
  if @districts.size < 2 { return none }
  if matrices.is_worthwhile(study, @wing_count(study))
      and matrices.spread(study, @districts).shown() is some(shown) {
    return shown
  }

  range.shown(try exact(study, @districts).typical())
}

// Returns the distance between the averages of each pair of zones, as it's shown.
pub fn gaps(zones: [Zone], study: Study, pairs: [(Size, Size)]) -> List<Text> {
  paired = Set.of(pairs.map(pair => pair.0) + pairs.map(pair => pair.1))
  has_matrices = paired.size > 0 and matrices.is_worthwhile(study, study.size() / paired.size)
  averages = parallel.filled_by(zones.size, at => {
    if not (has_matrices and paired.has(at)) { return none }
    Matrix.mean(study, zones[at].districts)
  })

  parallel.map(pairs, ((a, b)) => {
    if (averages[a], averages[b]) is (some(first), some(second))
        and first.gap(second).shown() is some(shown) {
      return shown
    }

    range.shown(exact_gap(study, zones[a], zones[b]))
  })
}

fn exact_gap(study: Study, first: Zone, second: Zone) -> F64 {
  both = first.districts + second.districts
  places = List.filled_by(both.size, at => Size(at))
  contrast.gap(exact(study, both), places[..first.districts.size], places[first.districts.size..])
}

// Returns the distances between these districts' averages, from every pair of their wings. That's
// slow, and is for what the matrices leave in doubt.
fn exact(study: Study, chosen: [Size]) -> Distances {
  part = study.only(chosen)
  colonies = Distances.of(part)
  rows = List.filled_by(chosen.size, at => part.districts[..at].map(other => {
    contrast.gap(colonies, part.districts[at].colonies, other.colonies).powi(2)
  }))

  Distances { rows }
}
