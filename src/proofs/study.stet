// Lemmas for study.stet and grouping.stet.
part of study

spec fn Study.kept_wings(self, colonies: [Int], skipped: Set<Size>) -> [Slot] {
  colonies.flat_map(colony => @kept_in(colony, skipped))
}

spec fn slots_of(families: [Family]) -> [Slot] { families.flat_map(family => family.slots) }

spec fn are_districts(runs: [List<Family>]) -> Bool {
  every a, run in runs {
    every b, other_run in runs {
      every i, family in run {
        every j, other in other_run {
          (a == b) == (family.keys.district == other.keys.district)
            and (a == b and i == j) == (family.keys.colony == other.keys.colony)
        }
      }
    }
  }
}

spec fn have_one_zone(runs: [List<Family>]) -> Bool {
  every run in runs {
    every family in run { family.keys.zone == run[0].keys.zone }
  }
}

spec fn are_in_order(families: [Family]) -> Bool {
  every j in 0..families.size {
    every i in 0..j { families[i].keys.district <= families[j].keys.district }
  }
}

proof fn keeps_one_more_district(study: Study, at: Int, skipped: Set<Size>) {
  require 0 <= at < study.districts.size
  claim study.kept_wings(study.districts[..at + 1].flat_map(each => each.colonies), skipped)
    == study.kept_wings(study.districts[..at].flat_map(each => each.colonies), skipped)
      + study.kept_colonies(at, skipped).flat_map(wings => wings)

  colonies = study.districts[at].colonies
  kept = colonies.map(colony => study.kept_in(colony, skipped))
  filter_flat_map(kept, wings => wings.size > 0, wings => wings)
  flat_map_same(kept, wings => wings, colonies, colony => study.kept_in(colony, skipped))
}

proof fn keeps_first_colonies(study: Study, count: Int, skipped: Set<Size>) {
  require 0 <= count <= study.colonies.size
  claim study.kept_wings(range_list(0, count), skipped)
    == study.kept(0, wings_before(study.colonies, count), skipped)

  if count > 0 {
    keeps_first_colonies(study, count - 1, skipped)
    range_list_join(0, wings_before(study.colonies, count - 1), wings_before(study.colonies, count))
  }
}

proof fn reorders(slots: [Slot], order: [Int]) {
  require order.size == slots.size, order.all_distinct(at => at)
  require (every at in order { 0 <= at < slots.size })
    and every at in 0..slots.size { order.has(at) }
  claim is_permutation(order.map(at => slots[at]), slots)

  prove every at in order + range_list(0, slots.size) {
    order.count_of(at) == range_list(0, slots.size).count_of(at)
  } by {
    prove range_list(0, slots.size)[at] == at
  }

  permutation_map(order, range_list(0, slots.size), at => slots.get(at)
    else Slot { sheet: 0, row: 0 })
  prove range_list(0, slots.size).map(at => slots.get(at) else Slot { sheet: 0, row: 0 }) == slots
  prove order.map(at => slots.get(at) else Slot { sheet: 0, row: 0 }) == order.map(at => slots[at])
}

proof fn runs_are_districts(families: [Family]) {
  require are_in_order(families), families.all_distinct(family => family.keys.colony)
  decreases families.size
  claim are_districts(families.chunks_by(family => family.keys.district))

  runs = families.chunks_by(family => family.keys.district)
  if families.size > 0 {
    end = runs[0].size
    prove runs[0] == families[..end]
      and runs[1..] == families[end..].chunks_by(family => family.keys.district)
    prove every at, family in families {
      (at < end) == (family.keys.district == families[0].keys.district)
    }

    runs_are_districts(families[end..])
    prove every run in runs[1..] {
      every family in run {
        any other in families[end..] { identical(other, family) }
      }
    }
  }
}

proof fn counts_every_run(families: [Family], runs: [List<Family>], slot: Slot) {
  require runs.flat_map(run => run) == families
  claim runs.flat_map(run => slots_of(run)).count_of(slot) == times_in(families, slot)

  sum_by_pieces(families, runs, family => family.slots.count_of(slot))
  prove every run in runs { slots_of(run).count_of(slot) == times_in(run, slot) } by {
    counts_pieces(run, family => family.slots, slot)
  }

  counts_pieces(runs, run => slots_of(run), slot)
}

proof fn groups_by_keys(study: Study, runs: [List<Family>], keys: [List<Keys>]) {
  require are_districts(runs), have_one_zone(runs), study.districts.size == runs.size
  require every at, run in runs { study.colonies_in(at) == run.map(family => family.slots) }
  require every run in runs {
    every family in run { family.has_own_wings(study.sheets.value, keys) }
  }

  claim study.is_grouped_by(keys)
}

proof fn counts_pieces<T: Exact>(items: [T], piece: fn(T) -> List<Slot>, slot: Slot) {
  claim items.flat_map(piece).count_of(slot) == items.sum(item => piece(item).count_of(slot))

  if items.last() is some(last) { counts_pieces(items[..items.size - 1], piece, slot) }
}
