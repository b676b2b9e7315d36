// The shape distance between every pair of wings, in full precision, sixty-four pairs at a time.
//
// Read as complex numbers, two shapes a and b have the squared distance 1 - |sum of conj(a) b|^2,
// so the best rotation is never worked out, and a junction takes four multiply-adds.
import masks
import ./shape { Bundle, Lanes, Strip, bundle_size }
import ./study { Study }

// A tile of this many wings is compared with a bundle while its strips are in registers.
pub const tile_size = 4

// And this many wings are while it's in the cache.
const band_size = 8 * tile_size

// Below this squared distance, subtracting from 1 has cancelled too many digits, so the pair is
// measured again the long way. Only copies of a wing are this close.
const too_close = 1e-6

// One junction of a tile's wings.
type Column {
  x: [F64; tile_size] = [0.0; tile_size],
  y: [F64; tile_size] = [0.0; tile_size],
  minus_y: [F64; tile_size] = [0.0; tile_size],
}

// The squared distances from a tile's wings to a bundle's.
type Squares = [Lanes; tile_size]

// Bundle b has the wings from 16 * b.
pub type Pairs { junction_count: Size, bundles: List<Bundle> }

pub fn Pairs.of(study: Study) -> Pairs {
  bundles = study.collect<Bundle>((_, edit bundle, edit found) => found.push(bundle))
  Pairs { junction_count: study.junction_count, bundles }
}

// Fills in a row for each wing in `first..end`, which begins with its squared distances to all of
// the wings before it. Only a few rows exist at a time, since all of them could take gigabytes.
pub simd fn Pairs.fill_rows(self, first: Size, end: Size, edit rows: [List<F64>]) {
  require rows.size >= end - first

  for edit row in rows { row.grow_to(end.round_up(bundle_size), 0.0) }
  @each_strip(first, end, (wing, start, squares) => {
    edit out = rows[wing - first][start..][..bundle_size]
    for k in 0..bundle_size { out[k] = squares[k] }
  })
}

// Returns, for each wing before `end`, the sum of its squared distances to the later wings that
// are in `first..end`. There may be some zeros after those.
pub simd fn Pairs.totals(self, first: Size, end: Size) -> List<F64> {
  var totals = List.filled(end.round_up(bundle_size), 0.0)
  @each_strip(first, end, (wing, start, squares) => {
    edit out = totals[start..][..bundle_size]
    if wing >= start + bundle_size {
      for k in 0..bundle_size { out[k] += squares[k] }
    } else {
      for k in 0..bundle_size {
        out[k] += if start + k < wing { squares[k] } else { 0.0 }
      }
    }
  })

  totals
}

// Visits each wing in `first..end` with its squared distances to the sixteen wings from `start`,
// for every bundle that has an earlier wing, and perhaps a few more. A bundle's wings come in
// order.
inline fn Pairs.each_strip(self, first: Size, end: Size, visit: fn(Size, Size, Lanes)) {
  for top in first..end by band_size {
    bottom = min(top + band_size, end)
    tiles = @tiles(top, bottom)
    for number, bundle in @bundles[..bottom.ceil_div(bundle_size)] {
      for at, tile in tiles {
        first_wing = top + at * tile_size
        var squares = squared_distances(tile, bundle.strips)
        if has_close_pair(squares) {
          squares =
            @measured_again(first_wing, min(tile_size, bottom - first_wing), bundle, squares)
        }

        for row in 0..tile_size {
          if first_wing + row < bottom {
            visit(first_wing + row, number * bundle_size, squares[row])
          }
        }
      }
    }
  }
}

// The last wing fills any spare room in the last tile.
fn Pairs.tiles(self, first: Size, end: Size) -> List<List<Column>> {
  List.filled_by((end - first).ceil_div(tile_size), at => {
    var tile = List.filled(@junction_count, Column {})
    for row in 0..tile_size {
      wing = min(first + at * tile_size + row, end - 1)
      for junction, edit column in tile {
        point = @bundles[wing / bundle_size].strips[junction].point(wing % bundle_size)
        (column.x[row], column.y[row], column.minus_y[row]) = (point.x, point.y, -point.y)
      }
    }

    tile
  })
}

inline fn squared_distances(tile: [Column], strips: [Strip]) -> Squares {
  require tile.size == strips.size

  var real = [[0.0; bundle_size]; tile_size], imaginary = [[0.0; bundle_size]; tile_size]
  for junction, strip in strips {
    for row in 0..tile_size {
      (x, y, minus_y) = (tile[junction].x[row], tile[junction].y[row], tile[junction].minus_y[row])
      for k in 0..bundle_size {
        real[row][k] = y.mul_add(strip.y[k], x.mul_add(strip.x[k], real[row][k]))
        imaginary[row][k] = minus_y.mul_add(strip.x[k], x.mul_add(strip.y[k], imaginary[row][k]))
      }
    }
  }

  // Rounding can take this a hair below 0, and then the pair is measured again.
  var squares = [[0.0; bundle_size]; tile_size]
  for row in 0..tile_size {
    for k in 0..bundle_size {
      squares[row][k] = 1.0 - real[row][k] * real[row][k] - imaginary[row][k] * imaginary[row][k]
    }
  }

  squares
}

inline fn has_close_pair(squares: Squares) -> Bool {
  var least = squares[0]
  for row in 1..tile_size {
    for k in 0..bundle_size {
      least[k] = if squares[row][k] < least[k] { squares[row][k] } else { least[k] }
    }
  }

  masks.bitmask_x16(k => least[k] < too_close) != 0
}

fn Pairs.measured_again(
  self,
  first_wing: Size,
  rows: Size,
  others: Bundle,
  take squares: Squares,
) -> Squares {
  for row in 0..rows {
    wing = first_wing + row
    own = @bundles[wing / bundle_size].shape(wing % bundle_size)
    for k in 0..others.count {
      if squares[row][k] < too_close { squares[row][k] = own.squared_distance(others.shape(k)) }
    }
  }

  squares
}
