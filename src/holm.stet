// Allows for the number of pairs that were compared, by Holm's method.
part proofs/holm

import parallel
import ./shuffles { Chance }

// Returns the most that any count up to `own` comes to, times the number of pairs that have at
// least that count.
pub spec fn multiplied(counts: [Int], own: Int) -> Int {
  decreases own
  claim result >= 0

  if own <= 0 { return 0 }
  max(multiplied(counts, own - 1), own * counts.count(count => count >= own))
}

// Returns the ways that are shown for a pair whose own count is `own`.
pub spec fn shown(counts: [Int], own: Int, overall: Chance) -> Int {
  max(overall.ways, min(multiplied(counts, own), overall.out_of))
}

// `full` may be what the counts `so_far` would come to with every shuffle. They can only be higher,
// and only where a chance of 1 is shown already.
pub spec fn may_end_as(so_far: [Int], full: [Int], overall: Chance) -> Bool {
  so_far.size == full.size and every at, own in so_far {
    own == full[at] or (own < full[at] and shown(so_far, own, overall) >= overall.out_of)
  }
}

// It's safe to stop shuffling a pair whose chance is 1. That changes no pair's chance.
pub proof fn stopping_changes_nothing(so_far: [Int], full: [Int], overall: Chance) {
  require may_end_as(so_far, full, overall)
  claim every at, own in so_far {
    shown(so_far, own, overall) == shown(full, full[at], overall)
  }

  prove every at, own in so_far {
    shown(so_far, own, overall) == shown(full, full[at], overall)
  } by {
    if overall.ways < overall.out_of {
      if multiplied(so_far, own) >= overall.out_of {
        stays_at_limit(so_far, full, own, overall.out_of)
        grows(full, own, full[at])
      } else {
        stays_below_limit(so_far, full, own, overall.out_of)
      }
    }
  }
}

// A chance of 1 stays 1, as long as no count falls that has such a chance.
pub proof fn stays_at_one(before: [Int], after: [Int], at: Int, overall: Chance) {
  require before.size == after.size,
    0 <= at < before.size,
    shown(before, before[at], overall) >= overall.out_of
  require every each, own in before {
    if shown(before, own, overall) >= overall.out_of { after[each] >= own }
  }

  claim shown(after, after[at], overall) >= overall.out_of

  if overall.ways < overall.out_of {
    stays_at_limit(before, after, before[at], overall.out_of)
    grows(after, before[at], after[at])
  }
}

// Suppose that m of the pairs are really alike. If any of them is said to differ, then the lowest
// of their own chances is at most 1 in 20 m. Luck gives that in no more than 1 study of 20.
pub proof fn false_alarm_takes_luck(
  counts: [Int],
  alike: [Bool],
  lowest: Int,
  at: Int,
  overall: Chance,
) {
  require alike.size == counts.size,
    0 <= lowest < counts.size,
    0 <= at < counts.size,
    overall.out_of > 0
  require every each, count in counts {
    if alike[each] { count >= counts[lowest] > 0 }
  }

  require alike[at], 20 * shown(counts, counts[at], overall) <= overall.out_of
  claim 20 * alike.count(it => it) * counts[lowest] <= overall.out_of

  grows(counts, counts[lowest], counts[at])
}

// Of many pairs, some would look different by luck. So Holm's method multiplies the lowest chance
// by the number of pairs, the next by one less, and so on. No pair can differ unless the groups
// do as a whole, so none gets a lower chance than `overall`.
//
// The chances needn't be out of the same number, since small zones each have their own count of
// splits.
pub fn adjusted(chances: [Chance], overall: Chance) -> List<Chance> {
  require overall.out_of > 0, chances.all(chance => chance.out_of > 0)

  // Allowing for many pairs never makes a pair look surer than its own shuffles did.
  claim result.size == chances.size
  claim if are_out_of(chances, overall.out_of) {
    every at, own in chances {
      result[at].out_of == own.out_of
        and result[at].ways >= min(own.ways, own.out_of)
        and result[at].ways >= overall.ways
        and result[at].ways <= max(overall.ways, overall.out_of)
    }
  }

  claim if are_out_of(chances, overall.out_of) {
    every at, own in chances {
      result[at].ways == shown(chances.map(chance => chance.ways), own.ways, overall)
    }
  }

  claim every at, own in chances { is_holms(result[at], own, chances, overall) }

  // Many pairs tie, since there are only so many counts.
  steps = parallel.map(Set.of(chances).keys(), own => Step { own, scaled: scaled(own, chances) })
  found = parallel.map(chances, own => highest_step(steps, own, overall))
  prove are_steps(steps, chances)
  prove every at, own in chances { is_holms(found[at], own, chances, overall) } by {
    highest_is_holms(found[at], steps, own, chances, overall)
  }

  prove every at, own in chances {
    if are_out_of(chances, overall.out_of) {
      found[at].ways == shown(chances.map(chance => chance.ways), own.ways, overall)
    }
  } by {
    if are_out_of(chances, overall.out_of) { holms_is_shown(found[at], own, chances, overall) }
  }

  found
}

pub spec fn are_out_of(chances: [Chance], out_of: Int) -> Bool {
  every chance in chances { chance.out_of == out_of }
}

// `found` is the highest of `overall` and each chance up to `own`, once that's been multiplied.
pub spec fn is_holms(found: Chance, own: Chance, chances: [Chance], overall: Chance) -> Bool {
  at_most(overall, found)
    and (every other in chances {
      if at_most(other, own) {
        scaled_ways(other, chances) * found.out_of <= found.ways * other.out_of
      }
    })
    and (found == overall or any other in chances {
      at_most(other, own)
        and found.ways == scaled_ways(other, chances)
        and found.out_of == other.out_of
    })
}

pub spec fn at_most(a: Chance, b: Chance) -> Bool { a.ways * b.out_of <= b.ways * a.out_of }

// A chance is multiplied by the number of pairs whose own is at least as high, and stops at 1.
pub spec fn scaled_ways(own: Chance, chances: [Chance]) -> Int {
  min(own.ways * chances.count(other => at_most(own, other)), own.out_of)
}

type Step { own: Chance, scaled: Chance }

fn scaled(own: Chance, chances: [Chance]) -> Chance {
  claim result.ways == scaled_ways(own, chances) and result.out_of == own.out_of

  pairs = chances.count(other => not other.is_below(own))
  Chance { ways: min(own.ways * pairs, own.out_of), out_of: own.out_of }
}

fn highest_step(steps: [Step], own: Chance, overall: Chance) -> Chance {
  proved require overall.out_of > 0 and every step in steps { step.scaled.out_of > 0 }
  claim is_highest(result, steps, own, overall)

  var highest = overall
  for step in steps {
    if highest.is_below(step.scaled) and not own.is_below(step.own) { highest = step.scaled }
  }

  highest
}
