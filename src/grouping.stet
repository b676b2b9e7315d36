// Groups the rows of the user's file into colonies and districts, by their names.
part of study

import unicode

// Names that differ only in case, or in spaces at their ends, have the same key.
type Keys { zone: Text?, district: Text, colony: Text }

// The wings of one colony.
type Family { keys: Keys, slots: List<Slot>, has_namesakes: Bool = false }

// Returns none if a district is in two zones, or a colony is in two districts or has two wings of
// the same name.
pub fn Study.of(take sheets: List<Sheet>) -> Study? {
  require sheets.size > 0

  // Each row is exactly one wing.
  claim if result is some(study) {
    identical(study.sheets.value, old sheets)
      and every slot: Slot { study.slots.count_of(slot) == Int(is_row(old sheets, slot)) }
  }

  claim if result is some(study) { study.is_grouped_by(keys_of(old sheets)) }

  keys = keys_of(sheets)
  var families = try families_in(sheets, keys)
  sort_wings(edit families, sheets, proof_only(keys))
  if families.any(family => family.has_namesakes) { return none }
  families.sort_by(family => (family.keys.district[..], family.keys.colony[..]))
  if not has_one_zone_each(families) { return none }
  Study.of_families(sheets, families, proof_only(keys))
}

// Whether each district's colonies all have the same zone. `families` are sorted by district.
fn has_one_zone_each(families: [Family]) -> Bool {
  claim if result {
    have_one_zone(families.chunks_by(family => family.keys.district))
  }

  families
    .chunks_by(family => family.keys.district)
    .all(district => district.all(family => family.keys.zone == district[0].keys.zone))
}

spec fn is_row(sheets: [Sheet], slot: Slot) -> Bool {
  slot.sheet < sheets.size and slot.row < sheets[slot.sheet].size()
}

// Returns the keys of each sheet's origins.
fn keys_of(sheets: [Sheet]) -> List<List<Keys>> {
  claim result.size == sheets.size
  claim every number, sheet in sheets {
    result[number].size == sheet.origins.size and every at, origin in sheet.origins {
      result[number][at].zone == origin.zone.map(zone => unicode.name_key(zone))
        and result[number][at].district == unicode.name_key(origin.district)
        and result[number][at].colony == unicode.name_key(origin.colony)
    }
  }

  parallel.map(sheets, sheet => sheet.origins.map(origin => Keys {
    zone: origin.zone.map(zone => unicode.name_key(zone)),
    district: unicode.name_key(origin.district),
    colony: unicode.name_key(origin.colony),
  }))
}

spec fn keys_at(sheets: [Sheet], keys: [List<Keys>], slot: Slot) -> Keys? {
  if not is_row(sheets, slot) { return none }
  (try keys.get(slot.sheet)).get(sheets[slot.sheet].origin(slot.row))
}

// Two wings share a district just if its name is the same for both, and likewise a colony. Those
// that share a district have the same zone.
spec fn Study.is_grouped_by(self, keys: [List<Keys>]) -> Bool {
  every a in 0..@districts.size {
    every b in 0..@districts.size {
      every i, sisters in @colonies_in(a) {
        every j, others in @colonies_in(b) {
          every wing in sisters {
            every other in others {
              keys_at(@sheets.value, keys, wing) is some(own)
                and keys_at(@sheets.value, keys, other) is some(theirs)
                and (a == b) == (own.district == theirs.district)
                and (a == b and i == j) == (own.colony == theirs.colony)
                and if a == b { own.zone == theirs.zone }
            }
          }
        }
      }
    }
  }
}

// Each family has some wings, which all have its keys, and no two have the same colony.
spec fn are_families(families: [Family], sheets: [Sheet], keys: [List<Keys>]) -> Bool {
  families.all_distinct(family => family.keys.colony)
    and every family in families { family.slots.size > 0 and family.has_own_wings(sheets, keys) }
}

spec fn Family.has_own_wings(self, sheets: [Sheet], keys: [List<Keys>]) -> Bool {
  every slot in @slots { keys_at(sheets, keys, slot) == @keys }
}

spec fn times_in(families: [Family], slot: Slot) -> Int {
  families.sum(family => family.slots.count_of(slot))
}

// Returns none if a colony is in two districts or zones.
fn families_in(sheets: [Sheet], keys: [List<Keys>]) -> List<Family>? {
  claim if result is some(families) {
    are_families(families, sheets, keys)
      and every slot: Slot { times_in(families, slot) == Int(is_row(sheets, slot)) }
  }

  var families = List<Family>(), positions = Map<Text, Size>()
  for number, sheet in sheets {
    invariant are_families(families, sheets, keys) and are_indexed(families, positions)
    invariant every slot: Slot {
      times_in(families, slot) == Int(is_row(sheets, slot) and slot.sheet < number)
    }

    var at: Size = 0
    for row in 0..sheet.size() {
      invariant are_families(families, sheets, keys) and are_indexed(families, positions)
      invariant every slot: Slot {
        times_in(families, slot) == Int(
          is_row(sheets, slot)
            and (slot.sheet < number or (slot.sheet == number and slot.row < row))
        )
      }

      invariant row == 0
        or (at < families.size and families[at].keys == keys[number][sheet.origin(row - 1)])

      (slot, own) = (Slot { sheet: u32(number), row: u32(row) }, keys[number][sheet.origin(row)])
      if row == 0 or sheet.origin(row) != sheet.origin(row - 1) {
        at = positions.get_or_insert(own.colony, families.size)
        if at == families.size { families.push(Family { keys: own, slots: [] }) }
        if families[at].keys != own { return none }
      }

      families[at].slots.push(slot)
    }
  }

  families
}

spec fn are_indexed(families: [Family], positions: Map<Text, Size>) -> Bool {
  (every at, family in families { positions.get(family.keys.colony) == at })
    and every colony, at in positions { at < families.size and families[at].keys.colony == colony }
}

fn sort_wings(edit families: [Family], sheets: [Sheet], keys: ProofOnly<List<List<Keys>>>) {
  proved require are_families(families, sheets, keys)
  claim are_families(families, sheets, keys)
  claim every slot: Slot { times_in(families, slot) == times_in(old families, slot) }

  families.parallel_each((_, edit family) => family.sort(sheets))
}

fn Family.sort(edit self, sheets: [Sheet]) {
  claim @keys == old @keys and is_permutation(@slots, old @slots)

  names = @slots.map(slot => unicode.name_key(sheets[slot.sheet].name(slot.row)))
  order = names.sorted_indexes((a, b) => a < b)
  proof reorders(@slots, order)
  @slots = order.map(at => @slots[at])
  for at in 1..order.size {
    if names[order[at - 1]] == names[order[at]] { @has_namesakes = true }
  }
}

// `families` are sorted by district.
fn Study.of_families(
  take sheets: List<Sheet>,
  families: [Family],
  keys: ProofOnly<List<List<Keys>>>,
) -> Study {
  proved require are_families(families, sheets, keys)
  proved require are_in_order(families)
  proved require have_one_zone(families.chunks_by(family => family.keys.district))

  claim identical(result.sheets.value, old sheets) and result.is_grouped_by(keys)
  claim every slot: Slot { result.slots.count_of(slot) == times_in(families, slot) }

  var study = Study { junction_count: sheets[0].junction_count, sheets: Frozen.of(sheets) }
  study.slots.reserve_exact(families.sum(family => family.slots.size))
  districts = families.chunks_by(family => family.keys.district)
  prove are_districts(districts) by { runs_are_districts(families) }
  for done, district in districts {
    invariant study.districts.size == done and identical(study.sheets.value, old sheets)
    invariant every at in 0..done {
      study.colonies_in(at) == districts[at].map(family => family.slots)
    }

    invariant study.slots == districts[..done].flat_map(each => slots_of(each))

    first = district[0].slots[0]
    wing = study.sheets.value[first.sheet].wing(first.row)
    proof flat_map_same(
      district.map(family => family.slots),
      wings => wings,
      district,
      family => family.slots,
    )
    study.add_district(wing.district, wing.zone, district.map(family => family.slots))
  }

  prove every slot: Slot { study.slots.count_of(slot) == times_in(families, slot) } by {
    counts_every_run(families, districts, slot)
  }

  proof groups_by_keys(study, districts, keys)
  study
}
