// The sampled wings, grouped into colonies and districts.
import unicode
import ./shape { Shape }

// One row of the user's file.
pub data Wing { name: Text, colony: Text, district: Text, line: Int, shape: Shape }

// A colony has the wings `first_wing..end_wing` of its study.
pub data Colony { first_wing: Size, end_wing: Size }

// `colonies` are positions in the study's list.
pub data District { name: Text, colonies: List<Size> }

// Everything is sorted by name, so the order of the file's rows can't change a result.
pub type Study {
  pub readonly junction_count: Size,
  pub readonly wings: List<Wing>,
  pub readonly colonies: List<Colony>,
  pub readonly districts: List<District>,
}

// Names that differ only in case, or in spaces at their ends, are the same name.
pub fn Study.of(wings: [Wing]) -> Study {
  require wings.size > 0

  junction_count = wings[0].shape.points.size
  var study = Study {
    junction_count,
    wings: wings.sorted_by(sort_key),
    colonies: [],
    districts: [],
  }

  var last_district: Text? = none, last_colony: Text? = none
  for at, wing in study.wings {
    (district, colony, _) = sort_key(wing)
    if last_district != district {
      study.districts.push(District { name: wing.district, colonies: [] })
    }

    if last_district != district or last_colony != colony {
      study.districts[study.districts.size - 1].colonies.push(study.colonies.size)
      study.colonies.push(Colony { first_wing: at, end_wing: at })
    }

    study.colonies[study.colonies.size - 1].end_wing = at + 1
    (last_district, last_colony) = (district, colony)
  }

  study
}

// A colony that loses all of its wings no longer counts. A district stays, even with no colonies,
// so that the user is told that it has no verdict.
pub fn Study.without(self, skipped: Set<Size>) -> Study {
  var rest = Study { junction_count: @junction_count, wings: [], colonies: [], districts: [] }
  for district in @districts {
    var colonies = List<Size>()
    for colony in district.colonies {
      first_wing = rest.wings.size
      for wing in @colonies[colony].first_wing..@colonies[colony].end_wing {
        if not skipped.has(wing) { rest.wings.push(@wings[wing]) }
      }

      if rest.wings.size == first_wing { continue }
      colonies.push(rest.colonies.size)
      rest.colonies.push(Colony { first_wing, end_wing: rest.wings.size })
    }

    rest.districts.push(District { name: district.name, colonies })
  }

  rest
}

fn sort_key(wing: Wing) -> (Text, Text, Text) {
  (unicode.name_key(wing.district), unicode.name_key(wing.colony), unicode.name_key(wing.name))
}

pub fn Colony.wing_count(self) -> Int { @end_wing - @first_wing }

pub fn Study.shapes(self) -> List<Shape> { @wings.map(wing => wing.shape) }

pub fn Study.wing_count(self, district: District) -> Int {
  district.colonies.sum(colony => @colonies[colony].wing_count())
}
