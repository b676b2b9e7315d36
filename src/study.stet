// The sampled wings, grouped into colonies and districts.
import parallel
import unicode
import ./shape { Bundle, Shape, bundle_size }
import ./sheet { Sheet, Wing }

// A core takes this many wings at a time.
pub const part_size = 1024

// A colony has the wings `first_wing..end_wing` of its study.
pub data Colony { first_wing: Size, end_wing: Size }

// `colonies` are positions in the study's list.
pub data District { name: Text, colonies: List<Size> }

// Where a wing is kept.
type Slot { sheet: u32, row: u32 }

// Everything is sorted by name, so the order of the file's rows can't change a result.
pub type Study {
  pub readonly junction_count: Size,
  pub readonly colonies: List<Colony> = [],
  pub readonly districts: List<District> = [],
  sheets: Frozen<List<Sheet>>,
  slots: List<Slot> = [],
}

// The wings of one colony. `district` and `colony` are the keys of its names.
type Family { district: Text, colony: Text, slots: List<Slot>, has_namesakes: Bool = false }

// Names that differ only in case, or in spaces at their ends, are the same name. Returns none if a
// colony is in two districts, or has two wings of the same name.
pub fn Study.of(take sheets: List<Sheet>) -> Study? {
  require sheets.size > 0

  var families = try families_in(sheets)
  families.parallel_each((_, edit family) => family.sort(sheets))
  if families.any(family => family.has_namesakes) { return none }
  families.sort_by(family => (family.district[..], family.colony[..]))

  var study = Study { junction_count: sheets[0].junction_count, sheets: Frozen.of(sheets) }
  study.slots.reserve_exact(families.sum(family => family.slots.size))
  for at, family in families {
    first_wing = study.slots.size
    study.slots.extend(family.slots)
    study.colonies.push(Colony { first_wing, end_wing: study.slots.size })
    if at == 0 or families[at - 1].district != family.district {
      study.districts.push(District { name: study.wing(first_wing).district, colonies: [] })
    }

    study.districts[study.districts.size - 1].colonies.push(at)
  }

  study
}

// Returns none if a colony is in two districts.
fn families_in(sheets: [Sheet]) -> List<Family>? {
  keys = parallel.map(sheets, sheet => {
    sheet.origins.map(
      origin => (unicode.name_key(origin.district), unicode.name_key(origin.colony))
    )
  })

  var families = List<Family>(), positions = Map<Text, Size>()
  for number, sheet in sheets {
    var family_of = List<Size>()
    for (district, colony) in keys[number] {
      at = positions.get_or_insert(colony, families.size)
      if at == families.size { families.push(Family { district, colony, slots: [] }) }
      if families[at].district != district { return none }
      family_of.push(at)
    }

    for row in 0..sheet.size() {
      families[family_of[sheet.origin(row)]].slots.push(Slot { sheet: u32(number), row: u32(row) })
    }
  }

  families
}

fn Family.sort(edit self, sheets: [Sheet]) {
  keys = @slots.map(slot => unicode.name_key(sheets[slot.sheet].name(slot.row)))
  order = keys.sorted_indexes((a, b) => a < b)
  @slots = order.map(at => @slots[at])
  for at in 1..order.size {
    if keys[order[at - 1]] == keys[order[at]] { @has_namesakes = true }
  }
}

// A colony that loses all of its wings no longer counts. A district stays, even with no colonies,
// so that the user is told that it has no verdict.
pub fn Study.without(self, skipped: Set<Size>) -> Study {
  var rest = Study { junction_count: @junction_count, sheets: @sheets }
  rest.slots.reserve_exact(@slots.size)
  for district in @districts {
    var colonies = List<Size>()
    for colony in district.colonies {
      first_wing = rest.slots.size
      for wing in @colonies[colony].first_wing..@colonies[colony].end_wing {
        if not skipped.has(wing) { rest.slots.push(@slots[wing]) }
      }

      if rest.slots.size == first_wing { continue }
      colonies.push(rest.colonies.size)
      rest.colonies.push(Colony { first_wing, end_wing: rest.slots.size })
    }

    rest.districts.push(District { name: district.name, colonies })
  }

  rest
}

// Returns a study of just these districts.
pub fn Study.only(self, chosen: [Size]) -> Study {
  var part = Study { junction_count: @junction_count, sheets: @sheets }
  for at in chosen {
    var district = District { name: @districts[at].name, colonies: [] }
    for colony in @districts[at].colonies {
      first_wing = part.slots.size
      part.slots.extend(@slots[@colonies[colony].first_wing..@colonies[colony].end_wing])
      district.colonies.push(part.colonies.size)
      part.colonies.push(Colony { first_wing, end_wing: part.slots.size })
    }

    part.districts.push(district)
  }

  part
}

pub fn Colony.wing_count(self) -> Int { @end_wing - @first_wing }

// Returns the number of wings.
pub fn Study.size(self) -> Size { @slots.size }

pub fn Study.wing(self, at: Size) -> Wing { @sheets.value[@slots[at].sheet].wing(@slots[at].row) }
pub fn Study.line(self, at: Size) -> Int { @sheets.value[@slots[at].sheet].line(@slots[at].row) }

pub fn Study.shape(self, at: Size) -> Shape {
  @sheets.value[@slots[at].sheet].shape(@slots[at].row)
}

// Visits one wing in every `step` of `first..end`, a bundle at a time, with the position of the
// bundle's first wing.
pub inline fn Study.each_bundle(
  self,
  first: Size,
  end: Size,
  step: Size,
  visit: fn(Size, edit Bundle),
) {
  require step > 0

  var bundle = Bundle(@junction_count), start = first
  while start < end {
    @load(start, min((end - start).ceil_div(step), bundle_size), step, edit bundle)
    visit(start, edit bundle)
    start += step * bundle_size
  }
}

fn Study.load(self, first: Size, count: Size, step: Size, edit bundle: Bundle) {
  bundle.count = count
  for lane in 0..count {
    slot = @slots[first + lane * step]
    @sheets.value[slot.sheet].load(slot.row, edit bundle, lane)
  }

  bundle.unpack()
}

// Visits every wing, on all cores, and returns in order whatever `visit` adds to its list.
pub fn Study.collect<T: Copy + Owned>(
  self,
  visit: pure fn(Size, edit Bundle, edit List<T>),
) -> List<T> {
  parts = parallel.filled_by(@size().ceil_div(part_size), part => {
    var found = List<T>()
    end = min((part + 1) * part_size, @size())
    @each_bundle(
      part * part_size,
      end,
      1,
      (first, edit bundle) => visit(first, edit bundle, edit found),
    )
    found
  })

  parts.flatten()
}

pub fn Study.wing_count(self, district: District) -> Int {
  district.colonies.sum(colony => @colonies[colony].wing_count())
}
