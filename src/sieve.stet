// Bounds the scores of two groups' shuffles, a whole deck at a time.
//
// A score needs the sum of each coordinate over the first group. Each quintet of five members has
// a table of its 32 possible sums, in 16 bits, so one instruction looks up 32 shuffles' sums.
part proofs/sieve

import masks
import math
import ./contrast { Cloud }
import ./deck { deck_size }
import ./rough { f32_rounding }

const quintet_size = 5
pub const width = 32
pub const vectors = deck_size / width

// The entries of this many quintets are added up in 16 bits.
const chunk_size = 32

// Smaller numbers are far below `contrast.rounding`, and their squares would underflow.
const least_unit = 1e-15

// One member's label in each shuffle.
pub type Levels = [[u16; width]; vectors]

// A table has 16-bit entries, but it's read by bytes, since a processor does that faster.
type Bytes16 = [u8; 2 * width]

// For each shuffle, the positions in a quintet's tables of its entry's two bytes. The entry's
// number has a bit for each of the quintet's members that's in the first group.
pub type Picks = [Bytes16; vectors]

// A number for each shuffle.
pub type Numbers = [[F32; width]; vectors]

// Returns the number of the entry for these members, in shuffle k of vector v.
pub spec fn entry_number(quintet: [Levels], level: u16, v: Int, k: Int) -> Int {
  require 0 <= v < vectors, 0 <= k < width
  claim 0 <= result < 1 << quintet.size

  last = quintet.last() else return 0
  place = quintet.size - 1
  entry_number(quintet[..place], level, v, k) + if last[v][k] <= level { 1 << place } else { 0 }
}

pub spec fn is_quintet_picked(picks: Picks, quintet: [Levels], level: u16) -> Bool {
  every v in 0..vectors {
    every k in 0..width {
      picks[v][2 * k] == 2 * entry_number(quintet, level, v, k)
        and picks[v][2 * k + 1] == picks[v][2 * k] + 1
    }
  }
}

// The picks put a member in the first group just where its label is at most `level`.
pub spec fn are_picked(picks: [Picks], levels: [Levels], level: u16) -> Bool {
  opaque

  picks.size == levels.size.ceil_div(quintet_size) and every quintet, own in picks {
    is_quintet_picked(
      own,
      levels[quintet * quintet_size..min((quintet + 1) * quintet_size, levels.size)],
      level,
    )
  }
}

// Returns the picks of each quintet. `levels` has a row for each member, and the member is in the
// first group wherever that's at most `level`.
pub simd fn find_picks(levels: [Levels], level: u16, edit picks: [Picks]) {
  require picks.size == quintet_count(levels.size)
  claim are_picked(picks, levels, level) and are_whole(picks)

  for quintet, edit found in picks {
    pick_quintet(levels.chunk_up_to(quintet, quintet_size), level, edit found)
  }
}

inline fn pick_quintet(quintet: [Levels], level: u16, edit picks: Picks) {
  require quintet.size <= quintet_size
  claim is_quintet_picked(picks, quintet, level)

  var bits = [[u16(0x0100); width]; vectors]
  for place, row in quintet {
    invariant every v in 0..vectors {
      every k in 0..width {
        bits[v][k] == 0x0100 + 0x0202 * entry_number(quintet[..place], level, v, k)
      }
    }

    spec before = bits
    set_bit(edit bits, u16(0x0202) << place, row, level)
    prove every v in 0..vectors {
      every k in 0..width {
        before[v][k] | (u16(0x0202) << place) == before[v][k] + 0x0202 * (1 << place)
      }
    } by {
      sets_both_bytes(before[v][k], u16(entry_number(quintet[..place], level, v, k)), place)
    }
  }

  for v in 0..vectors { store(bits[v], edit picks[v]) }
}

inline fn set_bit(edit bits: Levels, bit: u16, labels: Levels, level: u16) {
  claim every v in 0..vectors {
    every k in 0..width {
      bits[v][k] == if labels[v][k] <= level { (old bits)[v][k] | bit } else { (old bits)[v][k] }
    }
  }

  for v in 0..vectors {
    for k in 0..width {
      bits[v][k] = if labels[v][k] <= level { bits[v][k] | bit } else { bits[v][k] }
    }
  }
}

inline fn store(numbers: [u16; width], edit bytes: Bytes16) {
  claim every k in 0..width {
    bytes[2 * k] == numbers[k] % 256 and bytes[2 * k + 1] == numbers[k] / 256
  }

  for k in 0..width { bytes.store_le16(2 * k, numbers[k]) }
}

fn quintet_count(members: Size) -> Size { members.ceil_div(quintet_size) }

pub fn room_for_picks(members: Size) -> List<Picks> {
  List.filled(quintet_count(members), [[0; 2 * width]; vectors])
}

inline fn entry(bytes: Bytes16, k: Size) -> i16 {
  require k < width

  i16.wrap(bytes.load_le16(2 * k))
}

// One number of each member. A table's entries are multiples of `unit`, and any sum that's looked
// up is off by at most `error`.
type Column { tables: List<Bytes16>, unit: F32, error: F64 }
  claim every start in 0..@tables.size by chunk_size {
    have_room([0; width], chunk_at(@tables, start))
  }

spec fn chunk_at(tables: [Bytes16], start: Int) -> [Bytes16] {
  require 0 <= start <= tables.size

  tables[start..min(start + chunk_size, tables.size)]
}

// An entry from each of these tables can be added to any of the sums, in 16 bits.
spec fn have_room(sums: [i16; width], tables: [Bytes16]) -> Bool {
  every k in 0..width {
    -32_768 <= sums[k] + tables.sum(table => limits(table).0)
      and sums[k] + tables.sum(table => limits(table).1) <= 32_767
  }
}

// Returns the lowest and the highest of 0 and a table's entries.
inline fn limits(table: Bytes16) -> (i16, i16) {
  claim never panics
  claim result.0 <= 0 <= result.1
    and every k in 0..width { result.0 <= entry(table, k) <= result.1 }

  var low = i16(0), high = i16(0)
  for k in 0..width {
    (low, high) = (min(low, entry(table, k)), max(high, entry(table, k)))
  }

  (low, high)
}

// Each pick has the two bytes of one entry.
spec fn are_entries(picks: Bytes16) -> Bool {
  every k in 0..width {
    picks[2 * k] % 2 == 0 and picks[2 * k] < 2 * width and picks[2 * k + 1] == picks[2 * k] + 1
  }
}

pub spec fn are_whole(picks: [Picks]) -> Bool {
  opaque

  every own in picks {
    every v in 0..vectors { are_entries(own[v]) }
  }
}

simd fn Column.of(values: [F64]) -> Column {
  var reach = 0.0
  for chunk in values.chunks(chunk_size * quintet_size) {
    reach = max(reach, (math.sum_of(chunk, value => value.abs()) + math.sum(chunk).abs()) / 2.0)
  }

  unit = F32(max(reach / 32_740.0, least_unit))
  factor = 1.0 / F64(unit)
  var tables = List.filled(quintet_count(values.size), [u8(0); 2 * width])
  for quintet, edit table in tables {
    var sums = [F32(0); width]
    for place, value in values.chunk_up_to(quintet, quintet_size) {
      (bit, units) = (u32(1) << place, F32(value * factor))
      for k in 0..width {
        sums[k] += if u32(k) & bit != 0 { units } else { 0.0 }
      }
    }

    var entries = [i16(0); width]
    for k in 0..width {
      entries[k] = i16(sums[k].round_half_even().to_int_clamped(-32_768, 32_767))
    }

    for k in 0..width { table.store_le16(2 * k, u16.wrap(entries[k])) }
  }

  for start in 0..tables.size by chunk_size {
    invariant every done in 0..start by chunk_size { have_room([0; width], chunk_at(tables, done)) }

    if not fits(tables[start..min(start + chunk_size, tables.size)]) {
      panic("the unit leaves room for any sum")
    }
  }

  // An entry is off by its rounding, and a little from the F32s that made it, and so is a total.
  chunks = F64(tables.size.ceil_div(chunk_size))
  error = (0.53 * F64(tables.size) + 0.004 * chunks * chunks) * unit
  Column { tables, unit, error }
}

// Returns whether every sum of an entry from each table fits 16 bits. No entry is a limit itself,
// so none was clamped.
inline fn fits(tables: [Bytes16]) -> Bool {
  claim if result { have_room([0; width], tables) }

  var lowest = 0, highest = 0
  for table in tables {
    (low, high) = limits(table)
    (lowest, highest) = (lowest + low, highest + high)
  }

  -32_768 < lowest and highest < 32_767
}

// Returns each shuffle's x * x + y * y, where x and y are the sums of two columns. The tables of
// the `next` two are fetched meanwhile.
inline fn squared_sums(columns: [Column], next: [Column], picks: [Picks]) -> Numbers {
  require columns.size == 2, next.size == 2
  proved require are_whole(picks)

  (first, second) = (columns[0], columns[1])
  var xs = [[F32(0); width]; vectors], ys = [[F32(0); width]; vectors], start = 0
  while start + chunk_size < picks.size {
    carry(first, picks, start, edit xs)
    carry(second, picks, start, edit ys)
    start += chunk_size
  }

  var x_units = [[i16(0); width]; vectors], y_units = [[i16(0); width]; vectors]
  for quintet in start..picks.size {
    invariant every v in 0..vectors {
      have_room(x_units[v], first.left(start, quintet))
        and have_room(y_units[v], second.left(start, quintet))
    }

    next[0].tables.prefetch(quintet)
    next[1].tables.prefetch(quintet)
    first.look_up(start, quintet, picks[quintet], edit x_units)
    second.look_up(start, quintet, picks[quintet], edit y_units)
  }

  var lengths = [[F32(0); width]; vectors]
  for v in 0..vectors {
    for k in 0..width {
      x = F32(x_units[v][k]).mul_add(first.unit, xs[v][k])
      y = F32(y_units[v][k]).mul_add(second.unit, ys[v][k])
      lengths[v][k] = x.mul_add(x, y * y)
    }
  }

  lengths
}

// Adds the sums of the whole chunk at `start` to `sums`.
simd fn carry(column: Column, picks: [Picks], start: Size, edit sums: Numbers) {
  proved require are_whole(picks), start % chunk_size == 0

  var units = [[i16(0); width]; vectors]
  for quintet in start..start + chunk_size {
    column.look_up(start, quintet, picks[quintet], edit units)
  }

  for v in 0..vectors {
    for k in 0..width {
      sums[v][k] = F32(units[v][k]).mul_add(column.unit, sums[v][k])
    }
  }
}

// Returns the tables from `quintet` on, of the chunk at `start`.
spec fn Column.left(self, start: Int, quintet: Int) -> [Bytes16] {
  end = min(start + chunk_size, @tables.size)
  if 0 <= quintet <= end { @tables[quintet..end] } else { [] }
}

inline fn Column.look_up(
  self,
  start: Size,
  quintet: Size,
  picks: Picks,
  edit sums: [[i16; width]; vectors],
) {
  proved require start <= quintet < start + chunk_size
  proved require every v in 0..vectors {
    are_entries(picks[v]) and have_room(sums[v], @left(start, quintet))
  }

  claim every v in 0..vectors { have_room(sums[v], @left(start, quintet + 1)) }

  table = @tables[quintet]
  for v in 0..vectors {
    add_entries(table, picks[v], edit sums[v], proof_only(@left(start, quintet + 1)))
  }
}

// `later` are the tables whose entries are still to be added.
inline fn add_entries(
  table: Bytes16,
  picks: Bytes16,
  edit sums: [i16; width],
  later: ProofOnly<List<Bytes16>>,
) {
  proved require are_entries(picks), have_room(sums, [table] + later)

  // No sum wraps.
  claim every k in 0..width { sums[k] == (old sums)[k] + entry(table, picks[2 * k] / 2) }
  claim have_room(sums, later)

  var found = [u8(0); 2 * width]
  for k in 0..2 * width { found[k] = table[Int(picks[k] & 63)] }
  prove every k in 0..width { entry(found, k) == entry(table, picks[2 * k] / 2) }
  for k in 0..width { sums[k] = sums[k] +% entry(found, k) }
}

// Returns the sums of just one vector of shuffles.
inline fn Column.sums(self, picks: [Picks], v: Size) -> [F32; width] {
  require picks.size == @tables.size, v < vectors
  proved require are_whole(picks)

  var sums = [F32(0); width]
  for start in 0..picks.size by chunk_size {
    var units = [i16(0); width]
    for quintet in start..min(start + chunk_size, picks.size) {
      invariant have_room(units, @left(start, quintet))

      add_entries(
        @tables[quintet],
        picks[quintet][v],
        edit units,
        proof_only(@left(start, quintet + 1)),
      )
    }

    for k in 0..width { sums[k] = F32(units[k]).mul_add(@unit, sums[k]) }
  }

  sums
}

// One end of a score's range, from the squared length of the first group's sum and the sum of
// its squares. The score is `contrast.ratio` of two linear functions of them.
type Bound { between: F32, between_by_length: F32, noise: F32, noise_by_length: F32 }

// The sum of `squares` is measured from its mean, and is
// within `reach` of 0 in any shuffle.
pub type Sieve {
  columns: List<Column>,
  squares: Column,
  reach: F64,
  noise_by_squares: F32,
  low: Bound,
  high: Bound,
}

pub fn Sieve.of(cloud: Cloud, first_count: Size) -> Sieve {
  columns = cloud.columns.map(column => Column.of(column))
  errors = columns.map(column => column.error)
  Sieve { ..Sieve.bounding(cloud.squares, first_count, errors), columns }
}

// Returns a sieve for all of the coordinates of `parts`. Its lengths are the sums of theirs.
pub fn Sieve.over(parts: [Sieve], squares: [F64], first_count: Size) -> Sieve {
  errors = parts.flat_map(part => part.columns.map(column => column.error))
  Sieve.bounding(squares, first_count, errors)
}

// Returns a sieve with no columns of its own, for lengths from columns that have these errors.
fn Sieve.bounding(squares: [F64], first_count: Size, errors: [F64]) -> Sieve {
  (a, b) = (F64(first_count), F64(squares.size - first_count))
  total = math.sum(squares)
  mean = total / (a + b)
  centered = squares.map(square => square - mean)
  column = Column.of(centered)
  reach = math.sum_of(centered, value => value.abs()) / 2.0 + 2.0 * column.error

  // The F64 arithmetic of a full-precision score may be off by this much.
  f64_error = 1e-15 * (a + b + F64(errors.size)) * total + 1e-30

  // A sum of squares between groups of s is off by at most (2 * sqrt(s) + root) * root, which is
  // under its tangent at the s that matters most.
  per_length = 1.0 / a + 1.0 / b
  root = (per_length * math.dot(errors, errors)).sqrt()
  tangent = 2.0 * mean.sqrt() + root + least_unit
  rounding = 2.0 * f32_rounding * F64(errors.size + 16)
  error = root * (tangent + root) + f64_error
  error_by_length = (root / tangent + rounding) * per_length
  spread = f64_error + column.error + 4.0 * rounding * total

  weights = contrast.weights([first_count, squares.size - first_count])
  heaviest = max(weights[0], weights[1])
  [low, high] = [-1.0, 1.0].map(sign => Bound {
    between: F32(sign * error),
    between_by_length: F32(per_length + sign * error_by_length),
    noise: F32((weights[0] * a + weights[1] * b) * mean - sign * heaviest * (error + spread)),
    noise_by_length: F32(-weights[0] / a - weights[1] / b - sign * heaviest * error_by_length),
  }) else panic("there are two signs")

  Sieve {
    columns: [],
    squares: column,
    reach,
    noise_by_squares: F32(weights[0] - weights[1]),
    low,
    high,
  }
}

// Returns a squared length below which no shuffle can score as high as `bar`.
pub fn Sieve.quiet_length(self, bar: F64) -> F32 {
  least_noise = @high.noise - @noise_by_squares.abs() * @reach
  F32(
    0.9999 * (bar * least_noise - @high.between)
      / (@high.between_by_length - bar * @high.noise_by_length)
  )
}

inline fn add(more: Numbers, edit totals: Numbers) {
  for v in 0..vectors {
    for k in 0..width { totals[v][k] += more[v][k] }
  }
}

// The range of the highest score so far in each shuffle. `raised` has a bit for each vector that
// isn't all zeros.
pub data Highest {
  low: Numbers = [[0.0; width]; vectors],
  high: Numbers = [[0.0; width]; vectors],
  raised: u8 = 0,
}

// Raises `highest` to this sieve's scores. It may pass over those with a length under `quiet`.
pub simd fn Sieve.raise(self, picks: [Picks], lengths: Numbers, quiet: F32, edit highest: Highest) {
  proved require are_whole(picks)

  var loud: u64 = 0
  for v in 0..vectors {
    loud |= u64(masks.bitmask_x32(k => lengths[v][k] >= quiet) != 0) << v
  }

  highest.raised |= u8(loud)
  while loud != 0 {
    v = masks.first_set_bit(loud)
    loud = masks.clear_first_set_bit(loud)
    squares = @squares.sums(picks, v)
    for k in 0..width {
      (length, noise) = (lengths[v][k], @noise_by_squares * squares[k])
      (low, high) = (@low.score(length, noise, 1.001), @high.score(length, noise, 0.999))
      highest.low[v][k] = if low > highest.low[v][k] { low } else { highest.low[v][k] }
      highest.high[v][k] = if high > highest.high[v][k] { high } else { highest.high[v][k] }
    }
  }
}

// Adds up the lengths of sieves that have two columns each. If there are `quiet` lengths, it raises
// `highest` by each.
pub simd fn sift_all(
  sieves: [Sieve],
  picks: [Picks],
  quiet: [F32],
  edit total: Numbers,
  edit highest: Highest,
) {
  proved require are_whole(picks)

  for at, sieve in sieves {
    lengths = squared_sums(sieve.columns, sieves[min(at + 1, sieves.size - 1)].columns, picks)
    add(lengths, edit total)
    if quiet.get(at) is some(length) and is_loud(lengths, length) {
      sieve.raise(picks, lengths, length, edit highest)
    }
  }
}

inline fn is_loud(lengths: Numbers, quiet: F32) -> Bool {
  var longest = lengths[0]
  for v in 1..vectors {
    for k in 0..width {
      longest[k] = if lengths[v][k] > longest[k] { lengths[v][k] } else { longest[k] }
    }
  }

  masks.bitmask_x32(k => longest[k] >= quiet) != 0
}

// This is `contrast.ratio`, with its floor moved by `nudge` to cover rounding.
inline fn Bound.score(self, length: F32, more_noise: F32, nudge: F32) -> F32 {
  floor = F32(contrast.rounding) * nudge
  between = @between_by_length.mul_add(length, @between)
  noise = @noise_by_length.mul_add(length, @noise + more_noise)
  ratio = between / (if noise > floor { noise } else { floor })
  if between > floor { ratio } else { 0.0 }
}
