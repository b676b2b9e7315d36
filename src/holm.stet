// Allows for the number of pairs that were compared, by Holm's method.
part proofs/holm

import ./shuffles { Chance }

// Returns the most that any count up to `own` comes to, times the number of pairs that have at
// least that count.
pub spec fn multiplied(counts: [Int], own: Int) -> Int {
  decreases own
  claim result >= 0

  if own <= 0 { return 0 }
  max(multiplied(counts, own - 1), own * counts.count(count => count >= own))
}

// Returns the ways that are shown for a pair whose own count is `own`.
pub spec fn shown(counts: [Int], own: Int, overall: Chance) -> Int {
  max(overall.ways, min(multiplied(counts, own), overall.out_of))
}

// `full` may be what the counts `so_far` would come to with every shuffle. They can only be higher,
// and only where a chance of 1 is shown already.
pub spec fn may_end_as(so_far: [Int], full: [Int], overall: Chance) -> Bool {
  so_far.size == full.size and every at, own in so_far {
    own == full[at] or (own < full[at] and shown(so_far, own, overall) >= overall.out_of)
  }
}

// It's safe to stop shuffling a pair whose chance is 1. That changes no pair's chance.
pub proof fn stopping_changes_nothing(so_far: [Int], full: [Int], overall: Chance) {
  require may_end_as(so_far, full, overall)
  claim every at, own in so_far {
    shown(so_far, own, overall) == shown(full, full[at], overall)
  }

  prove every at, own in so_far {
    shown(so_far, own, overall) == shown(full, full[at], overall)
  } by {
    if overall.ways < overall.out_of {
      if multiplied(so_far, own) >= overall.out_of {
        stays_at_limit(so_far, full, own, overall.out_of)
        grows(full, own, full[at])
      } else {
        stays_below_limit(so_far, full, own, overall.out_of)
      }
    }
  }
}

// A chance of 1 stays 1, as long as no count falls that has such a chance.
pub proof fn stays_at_one(before: [Int], after: [Int], at: Int, overall: Chance) {
  require before.size == after.size,
    0 <= at < before.size,
    shown(before, before[at], overall) >= overall.out_of
  require every each, own in before {
    if shown(before, own, overall) >= overall.out_of { after[each] >= own }
  }

  claim shown(after, after[at], overall) >= overall.out_of

  if overall.ways < overall.out_of {
    stays_at_limit(before, after, before[at], overall.out_of)
    grows(after, before[at], after[at])
  }
}

// Suppose that m of the pairs are really alike. If any of them is said to differ, then the lowest
// of their own chances is at most 1 in 20 m. Luck gives that in no more than 1 study of 20.
pub proof fn false_alarm_takes_luck(
  counts: [Int],
  alike: [Bool],
  lowest: Int,
  at: Int,
  overall: Chance,
) {
  require alike.size == counts.size,
    0 <= lowest < counts.size,
    0 <= at < counts.size,
    overall.out_of > 0
  require every each, count in counts {
    if alike[each] { count >= counts[lowest] > 0 }
  }

  require alike[at], 20 * shown(counts, counts[at], overall) <= overall.out_of
  claim 20 * alike.count(it => it) * counts[lowest] <= overall.out_of

  grows(counts, counts[lowest], counts[at])
}

// Of many pairs, some would look different by luck. So Holm's method multiplies the lowest chance
// by the number of pairs, the next by one less, and so on. No pair can differ unless the districts
// do as a whole, so none gets a lower chance than `overall`.
pub fn adjusted(chances: [Chance], overall: Chance) -> List<Chance> {
  require chances.all(chance => chance.out_of == overall.out_of)

  // Allowing for many pairs never makes a pair look surer than its own shuffles did.
  claim result.size == chances.size
  claim every at, own in chances {
    result[at].out_of == own.out_of
      and result[at].ways >= min(own.ways, own.out_of)
      and result[at].ways >= overall.ways
      and result[at].ways <= max(overall.ways, overall.out_of)
  }

  claim every at, own in chances {
    result[at].ways == shown(chances.map(chance => chance.ways), own.ways, overall)
  }

  ranked = chances.map(chance => chance.ways).sorted()
  var by_rank = List<Chance>(), ways = overall.ways
  for rank, own in ranked {
    invariant by_rank.size == rank and overall.ways <= ways <= max(overall.ways, overall.out_of)
    invariant every done, chance in by_rank {
      chance.out_of == overall.out_of
        and overall.ways <= chance.ways <= max(overall.ways, overall.out_of)
        and chance.ways >= min(ranked[done], overall.out_of)
    }

    invariant ways == shown(ranked, if rank == 0 { 0 } else { ranked[rank - 1] }, overall)
    invariant every done, chance in by_rank { chance.ways == shown(ranked, ranked[done], overall) }

    proof takes_next_rank(ranked, rank)
    ways = max(ways, min(own * (ranked.size - rank), overall.out_of))
    by_rank.push(Chance { ways, out_of: overall.out_of })
  }

  chances.map(chance => by_rank[ranked.find(chance.ways) else panic("every chance was ranked")])
}
