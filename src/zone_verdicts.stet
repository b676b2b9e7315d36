// Judges zones as districts are judged, one level up: a district's average wing stands where a
// colony's did. Where there are few enough splits, each is tried once in place of the shuffles.
part of verdicts

// `zones` are the study's, and `groups` has their districts' average wings. Returns
// none unless at least two zones have enough districts.
pub fn judge_zones(zones: [Zone], study: Study, groups: [Group], plan: Plan) -> Verdicts? {
  proved require groups.map(group => group.size) == zones.map(zone => zone.districts.size)

  // A zone with too few districts is in no verdict, and any two others have one.
  claim if result is some(verdicts) {
    (every at in verdicts.judged { zones[at].districts.size >= 4 })
      and every pair in verdicts.comparisons {
        zones[pair.first].districts.size >= 4 and zones[pair.second].districts.size >= 4
      }
  }

  claim every a in 0..zones.size {
    every b in a + 1..zones.size {
      if zones[a].districts.size >= 4 and zones[b].districts.size >= 4 {
        result is some(verdicts)
          and any pair in verdicts.comparisons { pair.first == a and pair.second == b }
      }
    }
  }

  // Two zones are only said to differ if the chance that's shown is at most 1 in 20, and that's
  // never below the chance for the zones as a whole.
  claim if result is some(verdicts) {
    every pair in verdicts.comparisons {
      (pair.verdict == :differ) == (20 * pair.chance.ways <= pair.chance.out_of)
        and holm.at_most(verdicts.overall, pair.chance)
    }
  }

  // The chances are the very ones that Holm's method gave.
  claim if result is some(verdicts) {
    any adjusted(_, floor) returned found {
      floor == verdicts.overall
        and verdicts.comparisons.size == found.size
        and every at, pair in verdicts.comparisons { pair.chance == found[at] }
    }
  }

  judged = judged_among(groups, :zones)
  pairs = pairs_of(judged)
  prove every a in 0..zones.size {
    every b in a + 1..zones.size {
      if zones[a].districts.size >= 4 and zones[b].districts.size >= 4 {
        judged.has(a) and judged.has(b) and pairs.has((a, b))
      }
    }
  }

  if pairs.is_empty() { return none }

  splits = Splits.within(judged.map(at => zones[at].districts.size), plan)
  own = weigh_pairs(groups, pairs, plan)
  overall = if pairs.size == 1 {
    own[0].chance
  } else {
    weigh_together(groups, judged, splits, plan)
  }

  chances = adjusted(own.map(found => found.chance), overall)
  gaps = zoning.gaps(zones, study, pairs)
  evidence = List.filled_by(pairs.size, at => {
    Evidence { chance: chances[at], gap: gaps[at], junctions: own[at].junctions }
  })

  comparisons = comparisons_of(:zones, groups, pairs, evidence, plan)
  Verdicts { judged, overall, has_every_split: splits is not none, comparisons }
}

// A pair's own chance, and the junctions that differ if that's at most 1 in 20.
type Weighed { chance: Chance, junctions: List<Size> }

fn weigh_pairs(groups: [Group], pairs: [(Size, Size)], plan: Plan) -> List<Weighed> {
  var found = parallel.map(pairs, ((a, b)) => {
    splits = Splits.within([groups[a].size, groups[b].size], plan) else return none
    split_pair(groups, (a, b), splits)
  })

  rest = positions(pairs.size, at => found[at] is none)
  shuffled = shuffle_pairs(groups, rest.map(at => pairs[at]), plan)
  for place, at in rest { found[at] = shuffled[place] }
  found.map(weighed => weighed else panic("each pair was split or shuffled"))
}

fn split_pair(groups: [Group], pair: (Size, Size), splits: Splits) -> Weighed {
  require pair.0 < groups.size, pair.1 < groups.size
  proved require splits.counts == [groups[pair.0].size, groups[pair.1].size]
  claim result.chance.ways >= 1 and result.chance.out_of == splits.size

  whole = duels.contrast_of(groups, pair)
  chance = splits.chances([whole.observed()], batch => whole.scores(batch))[0]
  if not chance.is_beyond_chance() { return Weighed { chance, junctions: [] } }

  own = duels.junctions_of(groups, pair)
  chances = splits.chances(own.observed, batch => own.scores(batch))
  Weighed {
    chance,
    junctions: own.named(positions(chances.size, at => chances[at].is_beyond_chance())),
  }
}

// There are few pairs of zones, so none is stopped early.
fn shuffle_pairs(groups: [Group], pairs: [(Size, Size)], plan: Plan) -> List<Weighed> {
  var findings = duels.run(groups, pairs, Rules { plan })
  settle(groups, pairs, List.filled(pairs.size, true), plan, edit findings)
  findings.map(finding => Weighed.of(finding, plan))
}

fn Weighed.of(finding: Finding, plan: Plan) -> Weighed {
  // A pair's chance rests on every shuffle, with no doubt left.
  proved require finding.tally.is_complete(plan)

  Weighed { chance: finding.tally.least_chance(plan), junctions: finding.junctions }
}

// `splits` are those of the `judged` zones, if there are few enough.
fn weigh_together(groups: [Group], judged: [Size], splits: Splits?, plan: Plan) -> Chance {
  (districts, counts) = laid_together(groups, judged)
  if splits is some(all) {
    together.split_chance(districts, all)
  } else {
    together.chance(districts, counts, plan)
  }
}
