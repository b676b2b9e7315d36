// Lemmas for holm.stet.
part of holm

proof fn grows(counts: [Int], low: Int, high: Int) {
  require low <= high
  decreases high - low
  claim multiplied(counts, low) <= multiplied(counts, high)

  if low < high { grows(counts, low, high - 1) }
}

proof fn count_grows(a: [Int], b: [Int], least: Int) {
  require a.size == b.size,
    every at in 0..a.size {
      if a[at] >= least { b[at] >= least }
    }

  claim a.count(count => count >= least) <= b.count(count => count >= least)
}

// A pair that has reached the limit stays there, unless a count falls that's there too.
proof fn stays_at_limit(before: [Int], after: [Int], own: Int, limit: Int) {
  require before.size == after.size, multiplied(before, own) >= limit
  require every at, count in before {
    if multiplied(before, count) >= limit { after[at] >= count }
  }

  decreases own
  claim multiplied(after, own) >= limit

  if own > 0 {
    if multiplied(before, own - 1) >= limit {
      stays_at_limit(before, after, own - 1, limit)
    } else {
      prove every at, count in before {
        if count >= own { after[at] >= own }
      } by {
        grows(before, own, count)
      }

      count_grows(before, after, own)
    }
  }
}

// The pairs that are at the limit rank after this one, however much higher they go.
proof fn stays_below_limit(before: [Int], after: [Int], own: Int, limit: Int) {
  require before.size == after.size, multiplied(before, own) < limit
  require every at, count in before {
    count == after[at] or (count < after[at] and multiplied(before, count) >= limit)
  }

  decreases own
  claim multiplied(after, own) == multiplied(before, own)

  if own > 0 {
    stays_below_limit(before, after, own - 1, limit)
    prove every at, count in before {
      if count < own { after[at] == count }
    } by {
      grows(before, count, own)
    }
  }
}

spec fn is_highest(found: Chance, steps: [Step], own: Chance, overall: Chance) -> Bool {
  is_above_all(found, steps, own, overall)
    and (found == overall or any step in steps { at_most(step.own, own) and found == step.scaled })
}

spec fn is_above_all(found: Chance, steps: [Step], own: Chance, overall: Chance) -> Bool {
  at_most(overall, found) and every step in steps {
    if at_most(step.own, own) { at_most(step.scaled, found) }
  }
}

spec fn are_steps(steps: [Step], chances: [Chance]) -> Bool {
  (every chance in chances {
    any step in steps { step.own == chance }
  })
    and every step in steps {
      chances.has(step.own)
        and step.scaled.ways == scaled_ways(step.own, chances)
        and step.scaled.out_of == step.own.out_of
    }
}

proof fn highest_is_holms(
  found: Chance,
  steps: [Step],
  own: Chance,
  chances: [Chance],
  overall: Chance,
) {
  require are_steps(steps, chances), is_highest(found, steps, own, overall)
  claim is_holms(found, own, chances, overall)
}

// Chances that are all out of the same number go by their ways.
proof fn holms_is_shown(found: Chance, own: Chance, chances: [Chance], overall: Chance) {
  require overall.out_of > 0, are_out_of(chances, overall.out_of), chances.has(own)
  require is_holms(found, own, chances, overall)
  claim found.ways == shown(chances.map(chance => chance.ways), own.ways, overall)

  counts = chances.map(chance => chance.ways)
  prove every a in chances {
    every b in chances { at_most(a, b) == (a.ways <= b.ways) }
  }

  prove every other in chances {
    if other.ways <= own.ways { scaled_ways(other, chances) <= found.ways }
  }

  prove every other in chances {
    if other.ways <= own.ways { scaled_ways(other, chances) <= multiplied(counts, own.ways) }
  } by {
    if other.ways <= own.ways { grows(counts, other.ways, own.ways) }
  }

  if found.ways < overall.out_of { stays_under(counts, own.ways, own.ways, found.ways) }
}

spec fn are_under(counts: [Int], own: Int, limit: Int) -> Bool {
  counts.has(own) and every each in counts {
    if each <= own { each * counts.count(count => count >= each) <= limit }
  }
}

proof fn stays_under(counts: [Int], own: Int, low: Int, limit: Int) {
  require are_under(counts, own, limit), low <= own, limit >= 0
  decreases low
  claim multiplied(counts, low) <= limit

  if low > 0 {
    stays_under(counts, own, low - 1, limit)
    is_under_the_next(counts, own, low, limit)
  }
}

// A number that no pair has as its count comes to no more than the next one that a pair does have.
proof fn is_under_the_next(counts: [Int], own: Int, low: Int, limit: Int) {
  require are_under(counts, own, limit), 0 <= low <= own
  decreases own - low
  claim low * counts.count(count => count >= low) <= limit

  if not counts.has(low) { is_under_the_next(counts, own, low + 1, limit) }
}
