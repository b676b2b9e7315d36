// The sampled wings, grouped into colonies and districts.
import parallel
import unicode
import ./shape { Shape }
import ./sheet { Sheet, Wing }

// A colony has the wings `first_wing..end_wing` of its study.
pub data Colony { first_wing: Size, end_wing: Size }

// `colonies` are positions in the study's list.
pub data District { name: Text, colonies: List<Size> }

// Where a wing is kept.
type Slot { sheet: u32, row: u32 }

// Everything is sorted by name, so the order of the file's rows can't change a result.
pub type Study {
  pub readonly junction_count: Size,
  pub readonly colonies: List<Colony> = [],
  pub readonly districts: List<District> = [],
  sheets: Frozen<List<Sheet>>,
  slots: List<Slot> = [],
}

// The wings of one colony. `district` and `colony` are the keys of its names.
type Family { district: Text, colony: Text, slots: List<Slot>, has_namesakes: Bool = false }

// Names that differ only in case, or in spaces at their ends, are the same name. Returns none if a
// colony is in two districts, or has two wings of the same name.
pub fn Study.of(take sheets: List<Sheet>) -> Study? {
  require sheets.size > 0

  var families = try families_in(sheets)
  families.parallel_each((_, edit family) => family.sort(sheets))
  if families.any(family => family.has_namesakes) { return none }
  families.sort_by(family => (family.district[..], family.colony[..]))

  var study = Study { junction_count: sheets[0].junction_count, sheets: Frozen.of(sheets) }
  study.slots.reserve_exact(families.sum(family => family.slots.size))
  for at, family in families {
    first_wing = study.slots.size
    study.slots.extend(family.slots)
    study.colonies.push(Colony { first_wing, end_wing: study.slots.size })
    if at == 0 or families[at - 1].district != family.district {
      study.districts.push(District { name: study.wing(first_wing).district, colonies: [] })
    }

    study.districts[study.districts.size - 1].colonies.push(at)
  }

  study
}

// Returns none if a colony is in two districts.
fn families_in(sheets: [Sheet]) -> List<Family>? {
  keys = parallel.map(sheets, sheet => {
    sheet.origins.map(
      origin => (unicode.name_key(origin.district), unicode.name_key(origin.colony))
    )
  })

  var families = List<Family>(), positions = Map<Text, Size>()
  for number, sheet in sheets {
    var family_of = List<Size>()
    for (district, colony) in keys[number] {
      at = positions.get_or_insert(colony, families.size)
      if at == families.size { families.push(Family { district, colony, slots: [] }) }
      if families[at].district != district { return none }
      family_of.push(at)
    }

    for row in 0..sheet.size() {
      families[family_of[sheet.origin(row)]].slots.push(Slot { sheet: u32(number), row: u32(row) })
    }
  }

  families
}

fn Family.sort(edit self, sheets: [Sheet]) {
  keys = @slots.map(slot => unicode.name_key(sheets[slot.sheet].name(slot.row)))
  order = keys.sorted_indexes((a, b) => a < b)
  @slots = order.map(at => @slots[at])
  for at in 1..order.size {
    if keys[order[at - 1]] == keys[order[at]] { @has_namesakes = true }
  }
}

// A colony that loses all of its wings no longer counts. A district stays, even with no colonies,
// so that the user is told that it has no verdict.
pub fn Study.without(self, skipped: Set<Size>) -> Study {
  var rest = Study { junction_count: @junction_count, sheets: @sheets }
  rest.slots.reserve_exact(@slots.size)
  for district in @districts {
    var colonies = List<Size>()
    for colony in district.colonies {
      first_wing = rest.slots.size
      for wing in @colonies[colony].first_wing..@colonies[colony].end_wing {
        if not skipped.has(wing) { rest.slots.push(@slots[wing]) }
      }

      if rest.slots.size == first_wing { continue }
      colonies.push(rest.colonies.size)
      rest.colonies.push(Colony { first_wing, end_wing: rest.slots.size })
    }

    rest.districts.push(District { name: district.name, colonies })
  }

  rest
}

pub fn Colony.wing_count(self) -> Int { @end_wing - @first_wing }

// Returns the number of wings.
pub fn Study.size(self) -> Size { @slots.size }

pub fn Study.wing(self, at: Size) -> Wing { @sheets.value[@slots[at].sheet].wing(@slots[at].row) }
pub fn Study.line(self, at: Size) -> Int { @sheets.value[@slots[at].sheet].line(@slots[at].row) }

// Overwrites `shape` with a wing's.
pub inline fn Study.load(self, at: Size, edit shape: Shape) {
  @sheets.value[@slots[at].sheet].load(@slots[at].row, edit shape)
}

pub fn Study.shape(self, at: Size) -> Shape {
  var shape = Shape.blank(@junction_count)
  @load(at, edit shape)
  shape
}

pub fn Study.shapes(self) -> List<Shape> { parallel.filled_by(@size(), at => @shape(at)) }

pub fn Study.wing_count(self, district: District) -> Int {
  district.colonies.sum(colony => @colonies[colony].wing_count())
}
