// Measures every pair of wings in 16-bit numbers, and boils them down to a mean for each pair of
// colonies, with bounds on how far off it can be.
import math
import parallel
import ./panels { Panels, Squares, Tile, panel_size, tile_size }
import ./range { Range }
import ./shape { Shape }
import ./study { Colony, District, Study }

// The relative error of one operation on F32s, with a little to spare for errors in errors.
pub const f32_rounding = 6.1e-8

// `means` has the rows, from the last to the first. Row i has the mean squared distance from the
// wings of colony i to those of each colony up to and including itself. They're the distances of
// slightly moved wings: colony i's average has moved by at most `moves[i]`. And the mean for i and
// j is off by at most `slips[i] + slips[j]`.
pub type Rough { means: List<F32>, moves: List<F64>, slips: List<F64> }

inline fn Rough.row(self, colony: Size) -> [F32] {
  @means[@means.size - triangle(colony + 1)..][..=colony]
}

// Returns a range that has the root mean square of the distances between a district's colonies.
pub fn Rough.spread(self, district: District) -> Range {
  require district.colonies.size >= 2

  // A district's colonies are side by side in the study.
  (first, count) = (district.colonies[0], F64(district.colonies.size))
  var total = 0.0, slipped = 0.0, moved = 0.0
  for colony in district.colonies {
    // As in `Distances.of`, each of its pairs loses half of the mean over its own wings.
    row = @row(colony)
    total += math.sum_of(row[first..colony], mean => F64(mean)) - (count - 1.0) * row[colony] / 2.0
    slipped += @slips[colony]
    moved += @moves[colony].powi(2)
  }

  factor = 2.0 / (count - 1.0)
  Range.root_of(factor * total / count, factor * 2.0 * slipped, (factor * moved).sqrt())
}

// Returns the number of means in the first `rows` rows.
inline fn triangle(rows: Int) -> Int { rows * (rows + 1) / 2 }

// A core takes this many colonies at a time, and compares them with a slab of panels at a time.
const band_size = 8
const slab_size = 20

// F32 sums have at most this many wings of a colony, and are then added up as F64s.
const run_size = 32

// Some of a colony's wings, all in one slab.
type Run { colony: Size, first_wing: Size, count: Size where it <= run_size }

pub fn Rough.of(study: Study, typical: Shape) -> Rough {
  packed = Panels.of(study, typical)
  runs = runs_of(study.colonies)
  count = study.colonies.size
  var rough = Rough { means: List.filled(triangle(count), 0.0), moves: [], slips: [] }

  // The longest rows go first, so that the cores finish together.
  ends = List.filled_by(count.ceil_div(band_size) + 1, band => max(count - band * band_size, 0))
  parallel.parts(
    edit rough.means,
    ends.map(end => triangle(count) - triangle(end)),
    (band, edit means) => {
      measure(packed, runs, study.colonies[..ends[band]], ends[band + 1], edit means)
    },
  )

  // A square is at most four times its drops. It's rounded twice for each wing of a run as the rows
  // are added up, five times as the columns are, and once as the mean is stored.
  longest = runs.map(run => Size(run.count)).max() else 0
  slip = F64(panels.roundings_in_a_square + 4 * (2 * longest + 6)) * f32_rounding
  f64_error = F64(study.junction_count) * 4e-15  // in pairs.stet's distances, as much as in these
  for colony in study.colonies {
    var moves = 0.0, drops = 0.0
    for wing in colony.first_wing..colony.end_wing {
      moves += packed.move(wing)
      drops += packed.drop(wing)
    }

    rough.moves.push(moves / F64(colony.wing_count()) + f64_error)
    rough.slips.push(slip * drops / F64(colony.wing_count()) + f64_error)
  }

  rough
}

fn runs_of(colonies: [Colony]) -> List<Run> {
  var runs = List<Run>()
  for at, colony in colonies {
    var first_wing = colony.first_wing
    while first_wing < colony.end_wing {
      slab_end = (first_wing + 1).round_up(slab_size * panel_size)
      count = min(min(colony.end_wing, slab_end) - first_wing, run_size)
      runs.push(Run { colony: at, first_wing, count })
      first_wing += count
    }
  }

  runs
}

// Fills in the rows of the colonies from `first` on.
fn measure(packed: Panels, all_runs: [Run], colonies: [Colony], first: Size, edit means: [F32]) {
  runs = all_runs[..all_runs.partition_point(run => run.colony < colonies.size)]
  var totals = List.filled(colonies.size - first, List.filled(colonies.size, 0.0))
  for own in runs[runs.partition_point(run => run.colony < first)..].chunks(band_size + 1) {
    add_runs(packed, own, runs, first, edit totals)
  }

  counts = colonies.map(colony => F64(colony.wing_count()))
  for at, row in totals {
    size = first + at + 1
    divide(
      row[..size],
      counts[..size],
      edit means[triangle(colonies.size) - triangle(size)..][..size],
    )
  }
}

simd fn divide(totals: [F64], counts: [F64], edit means: [F32]) {
  require totals.size == counts.size, means.size == counts.size, counts.size > 0

  own = counts[counts.size - 1]
  for other, edit mean in means { mean = F32(totals[other] / (own * counts[other])) }
}

// Adds up the squared distances from the wings of each of `own` to those of each of `others`.
fn add_runs(packed: Panels, own: [Run], others: [Run], first: Size, edit totals: [List<F64>]) {
  tiles = tiles_of(packed, own)
  var sums = List.filled(own.size + 1, [F32(0); panel_size])
  var by_wing = List.filled(own.size, List.filled(slab_size * panel_size + run_size, F32(0)))
  var rest = others
  while rest.size > 0 {
    start = rest[0].first_wing
    count = rest.partition_point(run => run.first_wing < start + slab_size * panel_size)
    end = rest[count - 1].first_wing + rest[count - 1].count
    for number in start / panel_size..end.ceil_div(panel_size) {
      packed.add_squares(number, tiles, edit sums)
      move_sums(edit sums, edit by_wing, number * panel_size - start)
    }

    for at, run in own {
      add_by_colony(by_wing[at], rest[..count], edit totals[run.colony - first])
    }

    rest = rest[count..]
  }
}

// Each wing's target is its run. The last tile is filled up with wings whose target is a spare.
fn tiles_of(packed: Panels, runs: [Run]) -> List<Tile> {
  var tiles = List<Tile>()
  var wings = [Size(0); tile_size]
  var targets = [Size(runs.size); tile_size]
  var row = 0
  for at, run in runs {
    for wing in run.first_wing..run.first_wing + run.count {
      (wings[row], targets[row], row) = (wing, at, row + 1)
      if row == tile_size {
        tiles.push(packed.tile(wings, targets))
        (targets, row) = ([Size(runs.size); tile_size], 0)
      }
    }
  }

  if row > 0 { tiles.push(packed.tile(wings, targets)) }
  tiles
}

simd fn move_sums(edit sums: [Squares], edit by_wing: [List<F32>], start: Size) {
  for at, edit row in by_wing {
    edit out = row[start..][..panel_size]
    edit sum = sums[at]
    for k in 0..panel_size { (out[k], sum[k]) = (sum[k], 0.0) }
  }
}

// `sums` has a number for each wing of a slab, and `runs` are the slab's.
simd fn add_by_colony(sums: [F32], runs: [Run], edit totals: [F64]) {
  require runs.size > 0

  for run in runs {
    (from, count) = (sums[run.first_wing - runs[0].first_wing..][..run_size], u32(run.count))
    var kept = [F32(0); run_size], sixteen = [F32(0); 16], eight = [F32(0); 8], four = [F32(0); 4]
    for k in 0..run_size {
      kept[k] = if u32(k) < count { from[k] } else { 0.0 }
    }

    for k in 0..16 { sixteen[k] = kept[k] + kept[k + 16] }
    for k in 0..8 { eight[k] = sixteen[k] + sixteen[k + 8] }
    for k in 0..4 { four[k] = eight[k] + eight[k + 4] }
    totals[run.colony] += (four[0] + four[2]) + (four[1] + four[3])
  }
}
