// Gives colonies coordinates, so that a shuffle can be scored by adding up points and not
// distances.
//
// A few dozen coordinates explain nearly all of the products. How they're chosen affects only the
// speed, because what they leave unexplained is measured, and goes into a margin of error.
part of scatter

// Columns are padded with zeros to a multiple of this.
const block_size = 32

// The products of this many colonies with that many others stay in registers.
const group_size = 4
const span = 16

// Bounds the error in a score's two parts, for any labels. A sum of squares between districts of b
// is off by at most (2 * sqrt(b) + root) * root + flat. The errors in the sums of `squares` over
// each district add up to at most `spread`.
pub data Margin { root: F64 = 0.0, flat: F64 = 0.0, spread: F64 = 0.0 }

// Each column has one coordinate of every colony, measured from their center, and may be padded.
// `squares` are the colonies' squared distances from that center.
pub data Cloud { columns: List<List<F64>>, squares: List<F64>, margin: Margin }

// Returns the margin of the F64 arithmetic in a full-precision score.
pub fn Margin.of_rounding(squares: [F64]) -> Margin {
  error = 1e-15 * F64(squares.size) * math.sum_of(squares, square => square.abs()) + 1e-30
  Margin { flat: error, spread: error }
}

// Returns a range that has the full-precision score. `weight` is the largest of the districts'.
pub fn Margin.score(self, between: F64, noise: F64, weight: F64) -> Range {
  error = (2.0 * max(between, 0.0).sqrt() + @root) * @root + @flat
  noise_error = weight * (error + @spread)
  Range {
    low: contrast.ratio(between - error, noise + noise_error),
    high: contrast.ratio(between + error, noise - noise_error),
  }
}

// Returns a range that has the score of the true labels.
pub fn Scatter.observed(self) -> Range {
  weights = contrast.weights(@counts)
  @margin(0.0).score(@between(), math.dot(weights, @withins), weights.max() else 0.0)
}

fn Scatter.between(self) -> F64 { @total - math.sum(@withins) }

// `misfit` is the Frobenius norm of the products that the coordinates leave unexplained.
fn Scatter.margin(self, misfit: F64) -> Margin {
  // A district's sum weighs a slip by its colony's weight, times the sum of all the weights.
  shares = @counts.map(count => F64(count) / F64(@colonies.size))
  own = shares.map(share => 2.0 * (1.0 - share) * (1.0 - 2.0 * share)).max() else 0.0
  slipped = @slipped * (own + math.sum_of(shares, share => 2.0 * share * (1.0 - share)))

  rounding = Margin.of_rounding(@squares)
  flat = slipped + F64(@counts.size - 1).sqrt() * misfit + rounding.flat
  length = max(@total + 2.0 * @slipped, 0.0).sqrt()
  Margin {
    root: @moved,
    flat: flat + 2.0 * @moved * flat.sqrt(),
    spread: 4.0 * @slipped + (2.0 * length + @moved) * @moved + rounding.spread,
  }
}

// Returns how much may be left unexplained. That can be a lot if the true labels score far above
// what shuffles do, which is about one share of the total for each district but one.
fn Scatter.tolerance(self) -> F64 {
  (share, freedom) = (@total / F64(@colonies.size), F64(@counts.size - 1))
  lead = @between() - share * (freedom + 2.0 * (2.0 * freedom).sqrt())
  max(max(share / 50.0, lead / 4.0), @slipped)
}

// Returns none unless these coordinates, which are centered, explain the products well enough.
pub fn Scatter.margin_with(self, columns: [List<F64>]) -> Margin? {
  misfit = @misfit(columns.map(column => padded(column)))
  if misfit <= @tolerance() { @margin(misfit) } else { none }
}

// Each new coordinate points to the colony that's least explained (pivoted Cholesky).
pub fn Scatter.cloud(self) -> Cloud {
  (size, tolerance) = (@colonies.size, @tolerance())
  var columns = List<List<F64>>(), left = copy @squares
  while columns.size < size and math.sum(left) > tolerance {
    pivot = left.find_max_by(square => square) else break

    // What's left can only go below zero by rounding, and then that's all there is to explain.
    if left.any(square => square <= -left[pivot]) { break }
    var column = padded(List.filled_by(size, colony => @product(colony, pivot)))
    explain(edit column, columns, pivot)
    (center, factor) = (math.sum(column) / F64(size), 1.0 / left[pivot].sqrt())
    for colony, edit square in left {
      column[colony] = (column[colony] - center) * factor
      square -= column[colony] * column[colony]
    }

    columns.push(column)
  }

  margin = @margin(@misfit(columns))
  Cloud { columns, squares: @squares, margin }
}

fn padded(take column: List<F64>) -> List<F64> {
  column.grow_to(column.size.round_up(block_size), 0.0)
  column
}

fn Scatter.misfit(self, columns: [List<F64>]) -> F64 {
  parts = parallel.filled_by(@colonies.size.ceil_div(part_size), part => {
    var explained = List.filled(group_size, padded(List.filled(@colonies.size, 0.0))), sum = 0.0
    @each_row(part, (colony, row) => {
      if colony % group_size == 0 { multiply_group(columns, colony, edit explained) }
      edit left = explained[colony % group_size][..row.size]
      take_products(row, @means[..row.size], @means[colony] - @mean, edit left)
      sum += 2.0 * squared_length(left[..colony]) + left[colony] * left[colony]
    })

    sum
  })

  math.sum(parts).sqrt()
}

// Finds the products that the coordinates give a group of colonies, with those up to the group's
// end.
simd fn multiply_group(columns: [List<F64>], first: Size, edit products: [List<F64>]) {
  for start in 0..first + group_size by span {
    var sums = [[0.0; span]; group_size]
    for column in columns {
      (own, others) = (column[first..][..group_size], column[start..][..span])
      for row in 0..group_size {
        for k in 0..span { sums[row][k] = own[row].mul_add(others[k], sums[row][k]) }
      }
    }

    for row in 0..group_size {
      edit block = products[row][start..][..span]
      for k in 0..span { block[k] = sums[row][k] }
    }
  }
}

simd fn take_products(squares: [F64], means: [F64], own: F64, edit left: [F64]) {
  require means.size == squares.size, left.size == squares.size

  for at, square in squares { left[at] -= (means[at] + own - square) * 0.5 }
}

simd fn squared_length(values: [F64]) -> F64 { math.dot(values, values) }

// Takes from one colony's products with the others what the coordinates explain.
simd fn explain(edit products: [F64], columns: [List<F64>], colony: Size) {
  for start in 0..products.size by block_size {
    edit block = products[start..][..block_size]
    var left = [0.0; block_size]
    for k in 0..block_size { left[k] = block[k] }
    for column in columns {
      (own, others) = (-column[colony], column[start..][..block_size])
      for k in 0..block_size { left[k] = own.mul_add(others[k], left[k]) }
    }

    for k in 0..block_size { block[k] = left[k] }
  }
}
