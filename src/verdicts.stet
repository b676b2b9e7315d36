// Decides which districts get a verdict, and what it is.
part evidence, zone_verdicts

import parallel
import ./contrast
import ./duels { Finding, Rules }
import ./every_split { Splits }
import ./holm { adjusted }
import ./junctions { Average, Group }
import ./level { Level }
import ./matrices { Matrix }
import ./overall as together
import ./range
import ./shuffles { Chance, Plan }
import ./perfect_split
import ./study { District, Study }
import ./survey { Distances, Survey }
import ./tally { Tally }
import ./zones as zoning { Zone }

pub table Verdict     | words: Str {
  differ              | "differ"
  no_clear_difference | "no clear difference"
  needs_colonies      | "can't tell: too few colonies for so many pairs"
  needs_districts     | "can't tell: too few districts for so many pairs"
  needs_shuffles      | "can't tell: too few --shuffles for so many pairs"
}

// `first` and `second` are positions in the list of districts or zones. `gap` is as it's shown. The
// chance allows for the number of pairs that were compared.
pub data Comparison {
  first: Size,
  second: Size,
  gap: Text,
  chance: Chance,
  verdict: Verdict,
  junctions: List<Size>,
}

// `overall` is the chance for the `judged` districts or zones taken together. It's out of the true
// labels and the shuffles, unless it `has_every_split`.
pub data Verdicts {
  judged: List<Size>,
  overall: Chance,
  has_every_split: Bool = false,
  comparisons: List<Comparison>,
}

// `districts` are the survey's, and `groups` has their colonies' average wings. Returns none unless
// at least two districts have enough colonies.
pub fn judge(districts: [District], survey: Survey, groups: [Group], plan: Plan) -> Verdicts? {
  proved require groups.map(group => group.size) == districts.map(each => each.colonies.size)

  // A district with too few colonies is in no verdict, and any two others have one.
  claim if result is some(verdicts) {
    every at in verdicts.judged { districts[at].colonies.size >= 5 }
  }

  claim if result is some(verdicts) {
    every pair in verdicts.comparisons {
      districts[pair.first].colonies.size >= 5 and districts[pair.second].colonies.size >= 5
    }
  }

  claim every a in 0..districts.size {
    every b in a + 1..districts.size {
      if districts[a].colonies.size >= 5 and districts[b].colonies.size >= 5 {
        result is some(verdicts)
          and any pair in verdicts.comparisons { pair.first == a and pair.second == b }
      }
    }
  }

  // Two districts are only said to differ if the chance that's shown is at most 1 in 20.
  claim if result is some(verdicts) {
    every pair in verdicts.comparisons {
      (pair.verdict == :differ) == (20 * pair.chance.ways <= pair.chance.out_of)
    }
  }

  // Each chance is out of the true labels and the shuffles, and is neither 0 nor over 1.
  claim if result is some(verdicts) {
    verdicts.overall.is_of(plan) and every pair in verdicts.comparisons { pair.chance.is_of(plan) }
  }

  // However many pairs there are, none is said to differ unless the districts do as a whole.
  claim if result is some(verdicts) {
    every pair in verdicts.comparisons { pair.chance.ways >= verdicts.overall.ways }
  }

  // The chances are the very ones that `weigh` found.
  claim if result is some(verdicts) {
    any weigh(_, _, _, weighed, _) returned found {
      verdicts.overall == found.0
        and verdicts.comparisons.size == found.1.size
        and weighed.size == found.1.size
        and every at, pair in verdicts.comparisons {
          (pair.first, pair.second) == weighed[at] and pair.chance == found.1[at].evidence.chance
        }
    }
  }

  judged = judged_among(groups, :districts)
  pairs = pairs_of(judged)
  if pairs.is_empty() { return none }

  rules = Rules { plan, enough: enough_ways(groups, pairs, plan) }
  (overall, outcomes) = weigh(survey, groups, judged, pairs, rules)
  comparisons =
    comparisons_of(:districts, groups, pairs, outcomes.map(outcome => outcome.evidence), plan)
  Verdicts { judged, overall, comparisons }
}

// Returns the positions of the groups that have enough members for a verdict.
fn judged_among(groups: [Group], level: Level) -> List<Size> {
  claim every at: Size {
    result.has(at) == (at < groups.size and level.is_enough(groups[at].size))
  }

  positions(groups.size, at => level.is_enough(groups[at].size))
}

// What a pair's verdict rests on. `chance` allows for the number of pairs, and `gap` is as it's
// shown.
type Evidence { chance: Chance, gap: Text, junctions: List<Size> }

// Gives each pair its verdict.
fn comparisons_of(
  level: Level,
  groups: [Group],
  pairs: [(Size, Size)],
  evidence: [Evidence],
  plan: Plan,
) -> List<Comparison> {
  require evidence.size == pairs.size
  claim result.size == pairs.size
  claim every at, pair in result {
    (pair.first, pair.second) == pairs[at]
      and pair.chance == evidence[at].chance
      and (pair.verdict == :differ) == pair.chance.is_beyond_chance()
  }

  sizes: List<(Size, Size)> = pairs.map(((a, b)) => (groups[a].size, groups[b].size))
  open = positions(pairs.size, at => not evidence[at].chance.is_beyond_chance())
  shortages = shortages_of(open.map(at => sizes[at]), plan, level)
  List.filled_by(pairs.size, at => Comparison.of(pairs[at], evidence[at], shortages.get(sizes[at])))
}

fn Comparison.of(pair: (Size, Size), evidence: Evidence, shortage: Shortage?) -> Comparison {
  (chance, gap) = (evidence.chance, evidence.gap)
  verdict = verdict_for(chance, shortage)

  // Junctions are only singled out where the wings differ as a whole.
  named: List<Size> = if verdict == :differ { evidence.junctions } else { [] }
  Comparison { first: pair.0, second: pair.1, gap, chance, verdict, junctions: named }
}

fn pairs_of(judged: [Size]) -> List<(Size, Size)> {
  claim every pair in result { judged.has(pair.0) and judged.has(pair.1) }
  claim every a in judged {
    every b in judged {
      if a < b { result.has((a, b)) }
    }
  }

  var pairs = List<(Size, Size)>()
  for first in judged {
    for second in judged {
      if first < second { pairs.push((first, second)) }
    }
  }

  pairs
}

fn verdict_for(chance: Chance, shortage: Shortage?) -> Verdict {
  claim (result == :differ) == chance.is_beyond_chance()

  if chance.is_beyond_chance() { return :differ }
  match shortage {
    some(:colonies) => :needs_colonies
    some(:districts) => :needs_districts
    some(:shuffles) => :needs_shuffles
    none => :no_clear_difference
  }
}

// What keeps even a perfect split from passing. "No clear difference" would mislead then.
type Shortage = colonies | districts | shuffles

// `open` has the counts of members of each pair that wasn't found to differ. The chance of the
// next one to be found would be multiplied by how many there are.
fn shortages_of(open: [(Size, Size)], plan: Plan, level: Level) -> Map<(Size, Size), Shortage> {
  needed = 20 * open.size
  var shortages = Map<(Size, Size), Shortage>()
  for (a, b) in Set.of(open) {
    is_shuffled = level == :districts or Splits.within([a, b], plan) is none
    if perfect_split.rarity(a, b) < F64(needed) {
      shortages[(a, b)] = if level == :zones { :districts } else { :colonies }
    } else if is_shuffled
        and perfect_split.is_dealt_again(a, b, plan, (plan.shuffles + 1) / needed) {
      // With the true labels, that's one way more than can pass.
      shortages[(a, b)] = :shuffles
    }
  }

  shortages
}
