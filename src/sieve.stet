// Bounds the scores of two districts' shuffles, a whole deck at a time.
//
// A score needs the sum of each coordinate over the first district. For every five colonies there's
// a table of their 32 possible sums, in 16 bits, so one instruction looks up 32 shuffles' sums.
import hint
import masks
import math
import ./contrast
import ./deck { deck_size }
import ./rough { f32_rounding }
import ./scatter { Cloud, Margin }

const group_size = 5
pub const width = 32
pub const vectors = deck_size / width

// The entries of this many groups are added up in 16 bits.
const chunk_size = 32

// Smaller numbers are far below `contrast.rounding`, and their squares would underflow.
const least_unit = 1e-15

// For each shuffle, a bit for each of a group's colonies that's in the first district.
pub type Picks = [[u16; width]; vectors]

// A number for each shuffle.
pub type Numbers = [[F32; width]; vectors]

// Returns the picks of each group. `levels` has a row for each colony, and the colony is in the
// first district wherever that's at most `level`.
pub simd fn find_picks(levels: [Picks], level: u16, edit picks: [Picks]) {
  require picks.size == group_count(levels.size)

  for group, edit found in picks {
    var bits = [[u16(0); width]; vectors]
    for member, row in levels.chunk_up_to(group, group_size) {
      bit = u16(1) << member
      for v in 0..vectors {
        for k in 0..width {
          bits[v][k] = if row[v][k] <= level { bits[v][k] | bit } else { bits[v][k] }
        }
      }
    }

    found = bits
  }
}

pub fn group_count(colonies: Size) -> Size { colonies.ceil_div(group_size) }

// One number of each colony. A table's entries are multiples of `unit`, and any sum that's looked
// up is off by at most `error`.
type Column { tables: List<[i16; width]>, unit: F32, error: F64 }

simd fn Column.of(values: [F64]) -> Column {
  var reach = 0.0
  for chunk in values.chunks(chunk_size * group_size) {
    reach = max(reach, (math.sum_of(chunk, value => value.abs()) + math.sum(chunk).abs()) / 2.0)
  }

  unit = F32(max(reach / 32_740.0, least_unit))
  factor = 1.0 / F64(unit)
  var tables = List.filled(group_count(values.size), [i16(0); width])
  for group, edit table in tables {
    var sums = [F32(0); width]
    for member, value in values.chunk_up_to(group, group_size) {
      (bit, units) = (u32(1) << member, F32(value * factor))
      for k in 0..width {
        sums[k] += if u32(k) & bit != 0 { units } else { 0.0 }
      }
    }

    for k in 0..width {
      table[k] = i16(sums[k].round_half_even().to_int_clamped(-32_768, 32_767))
    }
  }

  for chunk in tables.chunks(chunk_size) {
    if not fits(chunk) { panic("the unit leaves room for any sum") }
  }

  // An entry is off by its rounding, and a little from the F32s that made it, and so is a total.
  chunks = F64(tables.size.ceil_div(chunk_size))
  error = (0.53 * F64(tables.size) + 0.004 * chunks * chunks) * unit
  Column { tables, unit, error }
}

// Returns whether every sum of an entry from each table fits 16 bits. No entry is a limit itself,
// so none was clamped.
inline fn fits(tables: [[i16; width]]) -> Bool {
  var lowest = 0, highest = 0
  for table in tables {
    var low = i16(0), high = i16(0)
    for k in 0..width { (low, high) = (min(low, table[k]), max(high, table[k])) }
    (lowest, highest) = (lowest + low, highest + high)
  }

  -32_768 < lowest and highest < 32_767
}

// Adds the square of each shuffle's sum to `lengths`. `fits` has checked that no sum wraps.
inline fn Column.add_squares(self, picks: [Picks], edit lengths: Numbers) {
  require picks.size == @tables.size

  var sums = [[F32(0); width]; vectors]
  for start in 0..picks.size by chunk_size {
    var units = [[i16(0); width]; vectors]
    for group in start..min(start + chunk_size, picks.size) {
      table = @tables[group]
      for v in 0..vectors {
        for k in 0..width {
          units[v][k] = units[v][k] +% table[Int(picks[group][v][k] & 31)]
        }
      }
    }

    for v in 0..vectors {
      for k in 0..width { sums[v][k] = F32(units[v][k]).mul_add(@unit, sums[v][k]) }
    }
  }

  for v in 0..vectors {
    for k in 0..width {
      lengths[v][k] = sums[v][k].mul_add(sums[v][k], lengths[v][k])
    }
  }
}

// Returns the sums of just one vector of shuffles.
inline fn Column.sums(self, picks: [Picks], v: Size) -> [F32; width] {
  require picks.size == @tables.size, v < vectors

  var sums = [F32(0); width]
  for start in 0..picks.size by chunk_size {
    var units = [i16(0); width]
    for group in start..min(start + chunk_size, picks.size) {
      table = @tables[group]
      for k in 0..width { units[k] = units[k] +% table[Int(picks[group][v][k] & 31)] }
    }

    for k in 0..width { sums[k] = F32(units[k]).mul_add(@unit, sums[k]) }
  }

  sums
}

// One end of a score's range, from the squared length of the first district's sum and the sum of
// its squares. The score is `contrast.ratio` of two linear functions of them.
type Bound { between: F32, between_by_length: F32, noise: F32, noise_by_length: F32 }

// The sum of `squares` is measured from its mean, and is within `reach` of 0 in any shuffle.
pub type Sieve {
  columns: List<Column>,
  squares: Column,
  reach: F64,
  noise_by_squares: F32,
  low: Bound,
  high: Bound,
}

pub fn Sieve.of(cloud: Cloud, first_count: Size) -> Sieve {
  columns = cloud.columns.map(column => Column.of(column[..cloud.squares.size]))
  errors = columns.map(column => column.error)
  Sieve { ..Sieve.bounding(cloud.squares, cloud.margin, first_count, errors), columns }
}

// Returns a sieve for all of the coordinates of `parts`. Its lengths are the sums of theirs.
pub fn Sieve.over(parts: [Sieve], squares: [F64], margin: Margin, first_count: Size) -> Sieve {
  errors = parts.flat_map(part => part.columns.map(column => column.error))
  Sieve.bounding(squares, margin, first_count, errors)
}

// Returns a sieve with no columns of its own, for lengths from columns that have these errors.
fn Sieve.bounding(squares: [F64], margin: Margin, first_count: Size, errors: [F64]) -> Sieve {
  (a, b) = (F64(first_count), F64(squares.size - first_count))
  total = math.sum(squares)
  mean = total / (a + b)
  centered = squares.map(square => square - mean)
  column = Column.of(centered)
  reach = math.sum_of(centered, value => value.abs()) / 2.0 + 2.0 * column.error

  // `Margin` has a root in it, which is under its tangent at the sum of squares that matters most.
  per_length = 1.0 / a + 1.0 / b
  root = margin.root + (per_length * math.dot(errors, errors)).sqrt()
  tangent = 2.0 * mean.abs().sqrt() + root + least_unit
  rounding = 2.0 * f32_rounding * F64(errors.size + 16)
  error = root * (tangent + root) + margin.flat
  error_by_length = (root / tangent + rounding) * per_length
  spread =
    margin.spread + column.error + 4.0 * rounding * math.sum_of(squares, square => square.abs())

  weights = contrast.weights([first_count, squares.size - first_count])
  heaviest = max(weights[0], weights[1])
  [low, high] = [-1.0, 1.0].map(sign => Bound {
    between: F32(sign * error),
    between_by_length: F32(per_length + sign * error_by_length),
    noise: F32((weights[0] * a + weights[1] * b) * mean - sign * heaviest * (error + spread)),
    noise_by_length: F32(-weights[0] / a - weights[1] / b - sign * heaviest * error_by_length),
  }) else panic("there are two signs")

  Sieve {
    columns: [],
    squares: column,
    reach,
    noise_by_squares: F32(weights[0] - weights[1]),
    low,
    high,
  }
}

// Returns a squared length below which no shuffle can score as high as `bar`.
pub fn Sieve.quiet_length(self, bar: F64) -> F32 {
  least_noise = @high.noise - @noise_by_squares.abs() * @reach
  F32(
    0.9999 * (bar * least_noise - @high.between)
      / (@high.between_by_length - bar * @high.noise_by_length)
  )
}

// Adds the squared length of the first district's sum in each shuffle to `lengths`.
pub simd fn Sieve.add_lengths(self, picks: [Picks], edit lengths: Numbers) {
  hint.no_inline()
  for column in @columns { column.add_squares(picks, edit lengths) }
}

// The range of the highest score so far in each shuffle. `raised` has a bit for each vector that
// isn't all zeros.
pub data Highest {
  low: Numbers = [[0.0; width]; vectors],
  high: Numbers = [[0.0; width]; vectors],
  raised: u8 = 0,
}

// Raises `highest` to this sieve's scores. It may pass over those with a length under `quiet`.
pub simd fn Sieve.raise(self, picks: [Picks], lengths: Numbers, quiet: F32, edit highest: Highest) {
  var loud: u64 = 0
  for v in 0..vectors {
    loud |= u64(masks.bitmask_x32(k => lengths[v][k] >= quiet) != 0) << v
  }

  highest.raised |= u8(loud)
  while loud != 0 {
    v = masks.first_set_bit(loud)
    loud = masks.clear_first_set_bit(loud)
    squares = @squares.sums(picks, v)
    for k in 0..width {
      (length, noise) = (lengths[v][k], @noise_by_squares * squares[k])
      (low, high) = (@low.score(length, noise, 1.001), @high.score(length, noise, 0.999))
      highest.low[v][k] = if low > highest.low[v][k] { low } else { highest.low[v][k] }
      highest.high[v][k] = if high > highest.high[v][k] { high } else { highest.high[v][k] }
    }
  }
}

// Adds up the lengths of all the sieves. If there are `quiet` lengths, it raises `highest` by each.
pub simd fn sift_all(
  sieves: [Sieve],
  picks: [Picks],
  quiet: [F32],
  edit total: Numbers,
  edit highest: Highest,
) {
  for at, sieve in sieves {
    var lengths = [[F32(0); width]; vectors]
    sieve.add_lengths(picks, edit lengths)
    if quiet.get(at) is some(length) { sieve.raise(picks, lengths, length, edit highest) }
    for v in 0..vectors {
      for k in 0..width { total[v][k] += lengths[v][k] }
    }
  }
}

// This is `contrast.ratio`, with its floor moved by `nudge` to cover rounding.
inline fn Bound.score(self, length: F32, more_noise: F32, nudge: F32) -> F32 {
  floor = F32(contrast.rounding) * nudge
  between = @between_by_length.mul_add(length, @between)
  noise = @noise_by_length.mul_add(length, @noise + more_noise)
  ratio = between / (if noise > floor { noise } else { floor })
  if between > floor { ratio } else { 0.0 }
}
