// How panels and tiles are laid out, and lemmas about their products.
part of panels

spec fn strip_count(dimensions: Int) -> Int { dimensions + (dimensions + 1) / 2 }

spec fn panel_strips(strips: [Duos], dimensions: Int, number: Int) -> [Duos] {
  size = strip_count(dimensions)
  if 0 <= number * size <= number * size + size <= strips.size {
    strips[number * size..number * size + size]
  } else {
    []
  }
}

// Returns the rest of a panel's wing k.
spec fn wing_in(strips: [Duos], dimensions: Int, k: Int) -> [Coordinate] {
  require dimensions >= 0, strips.size == strip_count(dimensions), 0 <= k < panel_size
  claim result.size == dimensions

  range_list(0, dimensions).map(i => {
    (xs, ys) = (strips[dimensions + i / 2], strips[dimensions / 2 + i / 2])
    if i / 2 < dimensions / 2 {
      Coordinate { x: xs[2 * k + i % 2], y: ys[2 * k + i % 2] }
    } else {
      Coordinate { x: xs[2 * k], y: xs[2 * k + 1] }
    }
  })
}

spec fn is_packed(strips: [Duos], dimensions: Int) -> Bool {
  dimensions >= 0 and strips.size == strip_count(dimensions) and every k in 0..panel_size {
    is_short(wing_in(strips, dimensions, k))
      and is_in_panel(wing_in(strips, dimensions, k), strips, k)
  }
}

spec fn is_in_panel(wing: [Coordinate], strips: [Duos], k: Int) -> Bool {
  (y_start, x_start) = (wing.size / 2, wing.size)
  strips.size == strip_count(wing.size) and 0 <= k < panel_size and every i, own in wing {
    if i / 2 < y_start {
      strips[i / 2][2 * k + i % 2] == own.x + own.y
        and strips[y_start + i / 2][2 * k + i % 2] == own.y
        and strips[x_start + i / 2][2 * k + i % 2] == own.x
    } else {
      strips[y_start + i / 2][2 * k] == own.x
        and strips[y_start + i / 2][2 * k + 1] == own.y
        and strips[x_start + i / 2][2 * k] == own.x
        and strips[x_start + i / 2][2 * k + 1] == own.y
    }
  }
}

spec fn is_in_tile(wing: [Coordinate], strips: [Quartet], row: Int) -> Bool {
  (y_start, x_start) = (wing.size / 2, wing.size)
  strips.size == strip_count(wing.size) and 0 <= row < tile_size and every i, own in wing {
    if i / 2 < y_start {
      strips[i / 2][row][i % 2] == own.x
        and strips[y_start + i / 2][row][i % 2] == own.y - own.x
        and strips[x_start + i / 2][row][i % 2] == -own.x - own.y
    } else {
      strips[y_start + i / 2][row][0] == own.x
        and strips[y_start + i / 2][row][1] == own.y
        and strips[x_start + i / 2][row][0] == -own.y
        and strips[x_start + i / 2][row][1] == own.x
    }
  }
}

spec fn are_congruent(a: Int, b: Int) -> Bool { (a - b) % (1 << 32) == 0 }

spec fn product(rows: Quartet, strip: Duos, row: Int, k: Int) -> Int {
  require 0 <= row < tile_size, 0 <= k < panel_size

  Int(strip[2 * k]) * rows[row][0] + Int(strip[2 * k + 1]) * rows[row][1]
}

// Adds up the products of `count` strips from `start`, without wrapping.
spec fn products(tile: [Quartet], strips: [Duos], row: Int, k: Int, start: Int, count: Int) -> Int {
  require 0 <= row < tile_size, 0 <= k < panel_size
  decreases count

  at = start + count - 1
  if count <= 0 or not 0 <= at < min(tile.size, strips.size) { return 0 }
  products(tile, strips, row, k, start, count - 1) + product(tile[at], strips[at], row, k)
}

// The sums have the first `shared` strips, and `count` from `start`.
spec fn has_wrapped(
  sums: Products,
  tile: [Quartet],
  strips: [Duos],
  shared: Int,
  start: Int,
  count: Int,
) -> Bool {
  every row in 0..tile_size {
    every k in 0..panel_size {
      are_congruent(
        sums[row][k],
        products(tile, strips, row, k, 0, shared) + products(tile, strips, row, k, start, count),
      )
    }
  }
}

// The sums over the strips are the two parts of the product (Gauss's trick).
proof fn gauss(
  a: [Coordinate],
  b: [Coordinate],
  tile: [Quartet],
  strips: [Duos],
  row: Int,
  k: Int,
  count: Int,
) {
  require a.size == b.size, is_in_tile(a, tile, row), is_in_panel(b, strips, k)
  require 0 <= count <= (a.size + 1) / 2
  decreases count
  claim real_part(a, b, min(2 * count, a.size))
    == products(tile, strips, row, k, 0, min(count, a.size / 2))
      + products(tile, strips, row, k, a.size / 2, count)
  claim imaginary_part(a, b, min(2 * count, a.size))
    == products(tile, strips, row, k, 0, min(count, a.size / 2))
      + products(tile, strips, row, k, a.size, count)

  if count > 0 {
    gauss(a, b, tile, strips, row, k, count - 1)
    (at, y_start, x_start) = (count - 1, a.size / 2, a.size)
    (p, q) = (a[2 * at], b[2 * at])

    // A strip has two coordinates, or else the one that's left over.
    if at < y_start {
      (r, s) = (a[2 * at + 1], b[2 * at + 1])
      prove product(tile[at], strips[at], row, k) == (q.x + q.y) * p.x + (s.x + s.y) * r.x
      prove product(tile[y_start + at], strips[y_start + at], row, k)
        == q.y * (p.y - p.x) + s.y * (r.y - r.x)
      prove product(tile[x_start + at], strips[x_start + at], row, k)
        == q.x * (-p.x - p.y) + s.x * (-r.x - r.y)
      prove real_part(a, b, 2 * at + 1) == real_part(a, b, 2 * at) + p.x * q.x + p.y * q.y
      prove imaginary_part(a, b, 2 * at + 1) == imaginary_part(a, b, 2 * at) + p.x * q.y - p.y * q.x
    } else {
      prove product(tile[y_start + at], strips[y_start + at], row, k) == q.x * p.x + q.y * p.y
      prove product(tile[x_start + at], strips[x_start + at], row, k) == q.y * p.x - q.x * p.y
    }
  }
}

proof fn is_under_squares(a: Int, b: Int) { claim 2 * (a * b).abs() <= a * a + b * b }

// Neither part of a product is over the mean of the two squared lengths.
proof fn is_under_lengths(a: [Coordinate], b: [Coordinate], count: Int) {
  require a.size == b.size, 0 <= count <= a.size
  decreases count
  claim 2 * real_part(a, b, count).abs() <= real_part(a, a, count) + real_part(b, b, count)
  claim 2 * imaginary_part(a, b, count).abs() <= real_part(a, a, count) + real_part(b, b, count)

  if count > 0 {
    is_under_lengths(a, b, count - 1)
    (p, q) = (a[count - 1], b[count - 1])
    is_under_squares(p.x, q.x)
    is_under_squares(p.y, q.y)
    is_under_squares(p.x, q.y)
    is_under_squares(p.y, q.x)
  }
}

proof fn finished_sums_fit(
  a: [Coordinate],
  b: [Coordinate],
  tile: [Quartet],
  strips: [Duos],
  row: Int,
  k: Int,
  real: i32,
  imaginary: i32,
) {
  require a.size == b.size,
    is_in_tile(a, tile, row),
    is_in_panel(b, strips, k),
    is_short(a),
    is_short(b)
  require are_congruent(
    real,
    products(tile, strips, row, k, 0, a.size / 2)
      + products(tile, strips, row, k, a.size / 2, (a.size + 1) / 2),
  )
  require are_congruent(
    imaginary,
    products(tile, strips, row, k, 0, a.size / 2)
      + products(tile, strips, row, k, a.size, (a.size + 1) / 2),
  )
  claim real == real_part(a, b, a.size) and imaginary == imaginary_part(a, b, a.size)

  gauss(a, b, tile, strips, row, k, (a.size + 1) / 2)
  is_under_lengths(a, b, a.size)
}
