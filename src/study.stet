// The sampled wings, grouped into colonies and districts.
part grouping, proofs/study

import parallel
import ./shape { Bundle, Shape, bundle_size }
import ./sheet { Sheet, Wing }

// A core takes this many wings at a time.
pub const part_size = 1024

// A colony has the wings `first_wing..end_wing` of its study.
pub data Colony { first_wing: Size, end_wing: Size }

// `colonies` are positions in the study's list. `zone` is spelled as in its first wing's row.
pub data District { name: Text, zone: Text? = none, colonies: List<Size> }

// Where a wing is kept.
type Slot { sheet: u32, row: u32 }

// Everything is sorted by name, so the order of the file's rows can't change a result.
pub type Study {
  pub readonly junction_count: Size,
  pub readonly colonies: List<Colony> = [],
  pub readonly districts: List<District> = [],
  sheets: Frozen<List<Sheet>>,
  slots: List<Slot> = [],
}
  // The colonies share out the wings, and none is empty.
  claim every at, colony in @colonies {
    colony.first_wing == wings_before(@colonies, at) < colony.end_wing <= @slots.size
  }

  claim wings_before(@colonies, @colonies.size) == @slots.size

  // The districts share out the colonies.
  claim @districts.flat_map(district => district.colonies) == range_list(0, @colonies.size)
  claim every district in @districts {
    every colony in district.colonies { colony < @colonies.size }
  }

spec fn wings_before(colonies: [Colony], at: Int) -> Int {
  if 0 < at <= colonies.size { colonies[at - 1].end_wing } else { 0 }
}

pub proof fn each_wing_is_in_one_colony(study: Study, wing: Size) {
  require wing < study.size()
  claim study.colonies.count(colony => colony.first_wing <= wing < colony.end_wing) == 1

  prove every n in 0..=study.colonies.size {
    study.colonies[..n].count(colony => colony.first_wing <= wing < colony.end_wing)
      == Int(wing < wings_before(study.colonies, n))
  }
}

pub proof fn each_colony_is_in_one_district(study: Study, colony: Size) {
  require colony < study.colonies.size
  claim study.districts.flat_map(district => district.colonies).count_of(colony) == 1
}

spec fn Study.wings_in(self, colony: Int) -> [Slot] {
  if 0 <= colony < @colonies.size {
    @slots[@colonies[colony].first_wing..@colonies[colony].end_wing]
  } else {
    []
  }
}

// Returns the wings of each of a district's colonies.
spec fn Study.colonies_in(self, district: Int) -> [List<Slot>] {
  if 0 <= district < @districts.size {
    @districts[district].colonies.map(colony => @wings_in(colony))
  } else {
    []
  }
}

// Every study is built by this. `colonies` has the wings of each of the district's colonies.
fn Study.add_district(edit self, name: Str, zone: Text?, colonies: [List<Slot>]) {
  proved require every wings in colonies { wings.size > 0 }
  claim @districts.size == old @districts.size + 1 and @colonies_in(old @districts.size) == colonies
  claim every at in 0..old @districts.size { @colonies_in(at) == (old self).colonies_in(at) }
  claim @slots == old @slots + colonies.flat_map(wings => wings)

  var district = District { name, zone, colonies: [] }
  for done, wings in colonies {
    invariant @colonies.size == old @colonies.size + done
      and (old @colonies).is_prefix_of(@colonies)
    invariant district.colonies == range_list(old @colonies.size, @colonies.size)
    invariant @slots == old @slots + colonies[..done].flat_map(each => each)
    invariant every at, colony in @colonies {
      colony.first_wing == wings_before(@colonies, at) < colony.end_wing <= @slots.size
    }

    invariant wings_before(@colonies, @colonies.size) == @slots.size
    invariant every at in 0..done {
      @slots[
        @colonies[old @colonies.size + at].first_wing..@colonies[old @colonies.size + at].end_wing
      ] == colonies[at]
    }

    first_wing = @slots.size
    @slots.extend(wings)
    district.colonies.push(@colonies.size)
    @colonies.push(Colony { first_wing, end_wing: @slots.size })
  }

  @districts.push(district)
}

// A colony that loses all of its wings no longer counts. A district stays, even with no colonies,
// so that the user is told that it has no verdict.
pub fn Study.without(self, skipped: Set<Size>) -> Study {
  claim result.is_rest_of(self, skipped)
  claim every wing in 0..@size() {
    if skipped.has(wing) { result.size() < @size() } else { result.has_wing_of(self, wing) }
  }

  // Each wing that's kept has the same sisters, and the same district.
  claim result.districts.size == @districts.size
  claim every at in 0..@districts.size { result.colonies_in(at) == @kept_colonies(at, skipped) }

  var rest = Study { junction_count: @junction_count, sheets: @sheets }
  rest.slots.reserve_exact(@slots.size)
  for done, district in @districts {
    invariant rest.districts.size == done and identical(rest.sheets, @sheets)
    invariant every at in 0..done { rest.colonies_in(at) == @kept_colonies(at, skipped) }
    invariant rest.slots == @kept_wings(@districts[..done].flat_map(each => each.colonies), skipped)

    kept = @keep_colonies(done, skipped)
    rest.add_district(district.name, district.zone, kept)
    proof keeps_one_more_district(self, done, skipped)
  }

  proof keeps_first_colonies(self, @colonies.size, skipped)
  rest
}

// Returns the wings that aren't skipped, for each of a district's colonies that has any.
spec fn Study.kept_colonies(self, district: Int, skipped: Set<Size>) -> [List<Slot>] {
  opaque

  require 0 <= district < @districts.size

  @districts[district].colonies
    .map(colony => @kept_in(colony, skipped))
    .filter(wings => wings.size > 0)
}

fn Study.keep_colonies(self, district: Size, skipped: Set<Size>) -> List<List<Slot>> {
  require district < @districts.size
  claim result == @kept_colonies(district, skipped)
  claim every wings in result { wings.size > 0 }

  @districts[district].colonies
    .map(colony => @keep(colony, skipped))
    .filter(wings => wings.size > 0)
}

// Whether this study has just those of the whole one's wings that aren't skipped, in order.
pub spec fn Study.is_rest_of(self, whole: Study, skipped: Set<Size>) -> Bool {
  identical(@sheets, whole.sheets) and @slots == whole.kept(0, whole.slots.size, skipped)
}

// Whether this study has the wing that's at this position in the whole one.
pub spec fn Study.has_wing_of(self, whole: Study, wing: Int) -> Bool {
  identical(@sheets, whole.sheets)
    and 0 <= wing < whole.slots.size
    and @slots.has(whole.slots[wing])
}

// Returns the wings of `first..end` that aren't skipped.
spec fn Study.kept(self, first: Int, end: Int, skipped: Set<Size>) -> [Slot] {
  require 0 <= first <= end <= @slots.size

  range_list(first, end).filter(wing => not skipped.has(wing)).map(wing => @slots[wing])
}

spec fn Study.kept_in(self, colony: Int, skipped: Set<Size>) -> [Slot] {
  if 0 <= colony < @colonies.size {
    @kept(@colonies[colony].first_wing, @colonies[colony].end_wing, skipped)
  } else {
    []
  }
}

fn Study.keep(self, colony: Size, skipped: Set<Size>) -> List<Slot> {
  claim result == @kept_in(colony, skipped)

  var kept = List<Slot>()
  for wing in @colonies[colony].first_wing..@colonies[colony].end_wing {
    invariant kept == @kept(@colonies[colony].first_wing, wing, skipped)

    if not skipped.has(wing) { kept.push(@slots[wing]) }
  }

  kept
}

// Returns a study of just these districts.
pub fn Study.only(self, chosen: [Size]) -> Study {
  // Each has the very same colonies, with the very same wings.
  claim result.districts.size == chosen.size and identical(result.sheets, @sheets)
  claim every place, at in chosen { result.colonies_in(place) == @colonies_in(at) }

  var part = Study { junction_count: @junction_count, sheets: @sheets }
  for done, at in chosen {
    invariant part.districts.size == done and identical(part.sheets, @sheets)
    invariant every place in 0..done { part.colonies_in(place) == @colonies_in(chosen[place]) }

    colonies = @districts[at].colonies.map(colony => {
      copy @slots[@colonies[colony].first_wing..@colonies[colony].end_wing]
    })

    part.add_district(@districts[at].name, @districts[at].zone, colonies)
  }

  part
}

pub fn Colony.wing_count(self) -> Int { @end_wing - @first_wing }

// Returns the number of wings.
pub fn Study.size(self) -> Size { @slots.size }

pub fn Study.wing(self, at: Size) -> Wing { @sheets.value[@slots[at].sheet].wing(@slots[at].row) }
pub fn Study.line(self, at: Size) -> Int { @sheets.value[@slots[at].sheet].line(@slots[at].row) }

pub fn Study.shape(self, at: Size) -> Shape {
  @sheets.value[@slots[at].sheet].shape(@slots[at].row)
}

// Visits one wing in every `step` of `first..end`, a bundle at a time, with the position of the
// bundle's first wing.
pub inline fn Study.each_bundle(
  self,
  first: Size,
  end: Size,
  step: Size,
  visit: fn(Size, edit Bundle),
) {
  require step > 0

  var bundle = Bundle(@junction_count), start = first
  while start < end {
    @load(start, min((end - start).ceil_div(step), bundle_size), step, edit bundle)
    visit(start, edit bundle)
    start += step * bundle_size
  }
}

fn Study.load(self, first: Size, count: Size, step: Size, edit bundle: Bundle) {
  bundle.count = count
  for lane in 0..count {
    slot = @slots[first + lane * step]
    @sheets.value[slot.sheet].load(slot.row, edit bundle, lane)
  }

  bundle.unpack()
}

// Visits every wing, on all cores, and returns in order whatever `visit` adds to its list.
pub fn Study.collect<T: Copy + Owned>(
  self,
  visit: pure fn(Size, edit Bundle, edit List<T>),
) -> List<T> {
  parts = parallel.filled_by(@size().ceil_div(part_size), part => {
    var found = List<T>()
    end = min((part + 1) * part_size, @size())
    @each_bundle(
      part * part_size,
      end,
      1,
      (first, edit bundle) => visit(first, edit bundle, edit found),
    )
    found
  })

  parts.flatten()
}

pub fn Study.wing_count(self, district: District) -> Int {
  district.colonies.sum(colony => @colonies[colony].wing_count())
}
