// The chance for several groups taken together.
import ./even_scatter
import ./every_split { Splits }
import ./junctions { Average }
import ./shuffles { Chance, Plan }
import ./welch { Points }

// The members are listed a group at a time, and `counts` says how many each has.
pub fn chance(members: [Average], counts: [Size], plan: Plan) -> Chance {
  require counts.all(count => count >= 2), counts.sum() == members.size
  claim result.is_of(plan)

  cautious_chance(members, counts, (points, observed) => points.chance(observed, plan))
}

// Like `chance`, but tries each split once.
pub fn split_chance(members: [Average], splits: Splits) -> Chance {
  require splits.counts.all(count => count >= 2), splits.counts.sum() == members.size
  claim result.ways >= 1 and result.out_of == splits.size

  cautious_chance(
    members,
    splits.counts,
    (points, observed) => points.split_chance(observed, splits),
  )
}

// `chance_of` returns the chance that relabeling some points reaches a score. Many small groups are
// relabeled again with their scatter evened out, against the same true score, and the higher chance
// counts.
inline fn cautious_chance(
  members: [Average],
  counts: [Size],
  chance_of: fn(Points, F64) -> Chance,
) -> Chance {
  points = Points.of(members, counts)
  observed = points.observed()
  as_marked = chance_of(points, observed)
  if not even_scatter.are_many_and_small(counts) { return as_marked }

  evened = chance_of(Points.of(even_scatter.evened(members, counts), counts), observed)
  if as_marked.is_below(evened) { evened } else { as_marked }
}
