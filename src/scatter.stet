// How the colonies of some districts are scattered, by the rough distances.
//
// Colonies are points in a Euclidean space, so their distances give the product of any two, as
// measured from the center of them all. Every score is made of those products.
import math
import parallel
import ./range { Range }
import ./rough { Rough }
import ./shuffles
import ./study { District }

// A core takes this many colonies' rows at a time.
const part_size = 256

// The colonies are numbered anew from 0, a district at a time, and `colonies` has their positions
// in the study. `means` are the means of their rows, and `squares` their products with themselves.
// `moved` is the root of the sum of their squared moves, and `slipped` the sum of their slips.
pub type Scatter {
  rough: read Rough,
  colonies: List<Size>,
  pub readonly counts: List<Size>,
  means: List<F64> = [],
  mean: F64 = 0.0,
  pub readonly squares: List<F64> = [],
  pub readonly total: F64 = 0.0,
  withins: List<F64> = [],
  moved: F64,
  slipped: F64,
}

// For each colony and each district, the sum of its distances to the others.
type Sums { rows: List<F64>, blocks: List<F64> }

// The districts are in the study's order, and each has a colony.
pub fn Scatter.of(rough: Rough, districts: [District], chosen: [Size]) -> Scatter {
  claim result.counts == chosen.map(at => districts[at].colonies.size)
  claim result.colonies == chosen.flat_map(at => districts[at].colonies)

  colonies = chosen.flat_map(at => districts[at].colonies)
  var scatter = Scatter {
    rough,
    colonies,
    counts: chosen.map(at => districts[at].colonies.size),
    moved: math.sum_of(colonies, colony => rough.moves[colony].powi(2)).sqrt(),
    slipped: math.sum_of(colonies, colony => rough.slips[colony]),
  }

  sums = scatter.sums()
  scatter.means = sums.rows.map(sum => sum / F64(colonies.size))
  scatter.mean = math.sum(scatter.means) / F64(colonies.size)
  scatter.squares = List.filled_by(colonies.size, at => scatter.product(at, at))
  scatter.total = math.sum(scatter.squares)

  var first = 0
  for district, count in copy scatter.counts {
    own = math.sum_of(colonies[first..first + count], colony => F64(rough.row(colony)[colony]))
    scatter.withins.push((sums.blocks[district] / F64(count) - own) / 2.0)
    first += count
  }

  scatter
}

fn Scatter.sums(self) -> Sums {
  labels = shuffles.true_labels(@counts)
  parts = parallel.filled_by(labels.size.ceil_div(part_size), part => {
    var sums = Sums { rows: List.filled(labels.size, 0.0), blocks: List.filled(@counts.size, 0.0) }
    @each_row(part, (colony, row) => {
      own_start = labels.partition_point(label => label < labels[colony])
      sums.blocks[labels[colony]] += 2.0 * math.sum(row[own_start..colony]) + row[colony]
      sums.rows[colony] += math.sum(row)
      add_scaled(edit sums.rows[..colony], row[..colony], 1.0)
    })

    sums
  })

  var whole = parts[0]
  for part in parts[1..] {
    add_scaled(edit whole.rows, part.rows, 1.0)
    add_scaled(edit whole.blocks, part.blocks, 1.0)
  }

  whole
}

// Visits each of a part's colonies, with its distances to those up to and including itself.
inline fn Scatter.each_row(self, part: Size, visit: fn(Size, [F64])) {
  end = min((part + 1) * part_size, @colonies.size)
  var row = List.filled(end, 0.0)
  for colony in part * part_size..end {
    @load_row(colony, edit row[..=colony])
    visit(colony, row[..=colony])
  }
}

// A district's colonies are side by side in the study.
simd fn Scatter.load_row(self, colony: Size, edit row: [F64]) {
  var first = 0
  for count in @counts {
    if first > colony { break }
    size = min(count, colony + 1 - first)
    from = @rough.row(@colonies[colony])[@colonies[first]..][..size]
    edit to = row[first..][..size]
    for at, square in from { to[at] = square }
    first += count
  }
}

simd fn add_scaled(edit totals: [F64], more: [F64], factor: F64) {
  require totals.size == more.size

  for at, value in more { totals[at] = value.mul_add(factor, totals[at]) }
}

fn Scatter.product(self, a: Size, b: Size) -> F64 {
  square = @rough.row(@colonies[max(a, b)])[@colonies[min(a, b)]]
  (@means[a] + @means[b] - @mean - square) / 2.0
}

// Returns a range that has the root mean square of the distances between the colonies.
pub fn Scatter.typical(self) -> Range {
  require @colonies.size >= 2

  factor = 2.0 / F64(@colonies.size - 1)
  Range.root_of(factor * @total, factor * 2.0 * @slipped, factor.sqrt() * @moved)
}
