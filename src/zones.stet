// Zones of districts, such as hills and lake, and the distances between them.
//
// A zone is to its districts what a district is to its colonies. Each counts once in its average.
import parallel
import unicode
import ./contrast
import ./junctions { Group }
import ./matrices { Matrix }
import ./range
import ./study { District, Study }
import ./survey { Distances }

// `districts` are positions in the study's list.
pub data Zone { name: Text, districts: List<Size> }

// Returns the zones in order of name, or an empty list if the districts have none. A district
// that has lost all of its wings no longer counts. Its zone stays, even with no districts, so that
// the user is told that it has no verdict.
pub fn of(districts: [District]) -> List<Zone> {
  // Only districts that have a wing count, and none counts twice in its zone.
  claim every zone in result {
    zone.districts.all_distinct(at => at)
      and every at in zone.districts { at < districts.size and districts[at].colonies.size > 0 }
  }

  // Each of those is in a zone, and two share one just if they have the same name for it.
  claim every at, district in districts {
    if district.zone is not none and district.colonies.size > 0 {
      any zone in result { zone.districts.has(at) }
    }
  }

  claim every a, zone in result {
    every b, other_zone in result {
      every at in zone.districts {
        every other in other_zone.districts {
          (a == b) == (keys_of(districts)[at] == keys_of(districts)[other])
        }
      }
    }
  }

  keys = keys_of(districts)
  names = Set.of(keys.filter_map(key => key)).keys().sorted()
  prove names.all_distinct(name => name)
  prove every key in keys {
    if key is some(name) { names.has(name) }
  }

  names.map(name => Zone.of(districts, keys, name))
}

// `keys` has each district's zone, in the form in which names are compared.
fn Zone.of(districts: [District], keys: [Text?], key: Text) -> Zone {
  require keys.size == districts.size
  claim result.districts.all_distinct(at => at)
  claim every at: Size {
    result.districts.has(at)
      == (at < districts.size and keys[at] == key and districts[at].colonies.size > 0)
  }

  var members = List<Size>()
  for at, district in districts {
    if keys[at] == key and not district.colonies.is_empty() { members.push(at) }
  }

  first = keys.find_where(each => each == key) else panic("the key is a district's")
  Zone { name: districts[first].zone else panic("it has a key"), districts: members }
}

fn keys_of(districts: [District]) -> List<Text?> {
  claim result.size == districts.size
  claim every at, district in districts {
    result[at] == district.zone.map(name => unicode.name_key(name))
  }

  districts.map(district => district.zone.map(name => unicode.name_key(name)))
}

pub fn Zone.colony_count(self, study: Study) -> Int {
  @districts.sum(at => study.districts[at].colonies.size)
}

pub fn Zone.wing_count(self, study: Study) -> Int {
  @districts.sum(at => study.wing_count(study.districts[at]))
}

// Returns each zone as a group, given each of the study's districts as one.
pub fn groups(zones: [Zone], districts: [Group]) -> List<Group> {
  // Each district is one thing to shuffle, however many colonies it has.
  claim result.map(group => group.size) == zones.map(zone => zone.districts.size)

  parallel.map(zones, zone => zone.districts.map(at => junctions.mean_shape(districts[at])))
}

// Returns the typical distance between its districts, as it's shown, if it has two.
pub fn Zone.spread(self, study: Study) -> Text? {
  if @districts.size < 2 { return none }
  if matrices.is_worthwhile(study, @wing_count(study))
      and matrices.spread(study, @districts).shown() is some(shown) {
    return shown
  }

  range.shown(try exact(study, @districts).typical())
}

// Returns the distance between the averages of each pair of zones, as it's shown.
pub fn gaps(zones: [Zone], study: Study, pairs: [(Size, Size)]) -> List<Text> {
  paired = Set.of(pairs.map(pair => pair.0) + pairs.map(pair => pair.1))
  has_matrices = paired.size > 0 and matrices.is_worthwhile(study, study.size() / paired.size)
  averages = parallel.filled_by(zones.size, at => {
    if not (has_matrices and paired.has(at)) { return none }
    Matrix.mean(study, zones[at].districts)
  })

  parallel.map(pairs, ((a, b)) => {
    if (averages[a], averages[b]) is (some(first), some(second))
        and first.gap(second).shown() is some(shown) {
      return shown
    }

    range.shown(exact_gap(study, zones[a], zones[b]))
  })
}

fn exact_gap(study: Study, first: Zone, second: Zone) -> F64 {
  both = first.districts + second.districts
  places = List.filled_by(both.size, at => Size(at))
  contrast.gap(exact(study, both), places[..first.districts.size], places[first.districts.size..])
}

// Returns the distances between these districts' averages, from every pair of their wings. That's
// slow, and is for what the matrices leave in doubt.
fn exact(study: Study, chosen: [Size]) -> Distances {
  part = study.only(chosen)
  colonies = Distances.of(part)
  rows = List.filled_by(chosen.size, at => part.districts[..at].map(other => {
    contrast.gap(colonies, part.districts[at].colonies, other.colonies).powi(2)
  }))

  Distances { rows }
}
