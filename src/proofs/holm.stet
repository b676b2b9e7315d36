// Lemmas for holm.stet.
part of holm

proof fn grows(counts: [Int], low: Int, high: Int) {
  require low <= high
  decreases high - low
  claim multiplied(counts, low) <= multiplied(counts, high)

  if low < high { grows(counts, low, high - 1) }
}

proof fn count_grows(a: [Int], b: [Int], least: Int) {
  require a.size == b.size,
    every at in 0..a.size {
      if a[at] >= least { b[at] >= least }
    }

  claim a.count(count => count >= least) <= b.count(count => count >= least)
}

// A pair that has reached the limit stays there, unless a count falls that's there too.
proof fn stays_at_limit(before: [Int], after: [Int], own: Int, limit: Int) {
  require before.size == after.size, multiplied(before, own) >= limit
  require every at, count in before {
    if multiplied(before, count) >= limit { after[at] >= count }
  }

  decreases own
  claim multiplied(after, own) >= limit

  if own > 0 {
    if multiplied(before, own - 1) >= limit {
      stays_at_limit(before, after, own - 1, limit)
    } else {
      prove every at, count in before {
        if count >= own { after[at] >= own }
      } by {
        grows(before, own, count)
      }

      count_grows(before, after, own)
    }
  }
}

// The pairs that are at the limit rank after this one, however much higher they go.
proof fn stays_below_limit(before: [Int], after: [Int], own: Int, limit: Int) {
  require before.size == after.size, multiplied(before, own) < limit
  require every at, count in before {
    count == after[at] or (count < after[at] and multiplied(before, count) >= limit)
  }

  decreases own
  claim multiplied(after, own) == multiplied(before, own)

  if own > 0 {
    stays_below_limit(before, after, own - 1, limit)
    prove every at, count in before {
      if count < own { after[at] == count }
    } by {
      grows(before, count, own)
    }
  }
}

spec fn is_ranked(counts: [Int]) -> Bool {
  every j in 0..counts.size {
    counts[j] >= 0 and every i in 0..j { counts[i] <= counts[j] }
  }
}

proof fn takes_next_rank(ranked: [Int], rank: Int) {
  require is_ranked(ranked), 0 <= rank < ranked.size
  claim multiplied(ranked, ranked[rank]) == max(
    multiplied(ranked, if rank == 0 { 0 } else { ranked[rank - 1] }),
    ranked[rank] * (ranked.size - rank),
  )

  (last, own) = (if rank == 0 { 0 } else { ranked[rank - 1] }, ranked[rank])
  if last < own {
    climbs_to(ranked, rank, last, own)
  } else {
    prove ranked[rank..].count(count => count >= own) == ranked.size - rank
  }
}

proof fn climbs_to(ranked: [Int], rank: Int, last: Int, own: Int) {
  require 0 <= rank <= ranked.size, 0 <= last < own
  require every at, count in ranked {
    if at < rank { count <= last } else { count >= own }
  }

  decreases own
  claim multiplied(ranked, own) == max(multiplied(ranked, last), own * (ranked.size - rank))

  prove ranked[..rank].count(count => count >= own) == 0
  prove ranked[rank..].count(count => count >= own) == ranked.size - rank

  if last < own - 1 { climbs_to(ranked, rank, last, own - 1) }
}
