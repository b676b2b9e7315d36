// Exact medians of measurements over all of the wings, without keeping every measurement.
//
// A sample of the wings gives a bracket that each median is very likely in. One pass then counts
// the values below each bracket, and keeps only those inside it.
import masks
import parallel
import sorted
import ./shape { Bundle, Lanes, bundle_size }
import ./study { Study, part_size }

// With fewer wings than this, every value is kept.
const few_wings = 200

// Values are sifted this many at a time.
const tile_size = 64

type Bracket { low: F64 = -F64.infinity(), high: F64 = F64.infinity() }

// What some wings' values of one measurement came to.
type Catch { below: Size = 0, inside: List<F64> = [] }

pub fn median(values: [F64]) -> F64 {
  (sorted.quantiles(values, [0.5]) else panic("there's a value, and none is NaN"))[0]
}

// `measure` fills in `width` values for each wing of a bundle, which it may change.
pub fn over_wings(
  study: Study,
  width: Size,
  measure: pure fn(edit Bundle, edit [Lanes]),
) -> List<F64> {
  require study.size() > 0

  unbounded = List.filled(width, Bracket {})
  if study.size() >= few_wings {
    step = F64(study.size()).cbrt().to_int() else panic("a size is finite")
    sample = sift(study, step, unbounded, measure)
    brackets = parallel.filled_by(width, column => bracket_of(joined(sample, column).inside))
    if within(study, brackets, measure) is some(found) { return found }
  }

  within(study, unbounded, measure) else panic("no value is NaN")
}

// Returns none unless each median is in its bracket.
fn within(
  study: Study,
  brackets: [Bracket],
  measure: pure fn(edit Bundle, edit [Lanes]),
) -> List<F64>? {
  parts = sift(study, 1, brackets, measure)
  found = parallel.filled_by(brackets.size, column => joined(parts, column).middle(study.size()))
  if found.has(none) { none } else { found.filter_map(each => each) }
}

// A sample's middle is off from the true one by half the root of its size, as a standard deviation.
fn bracket_of(take sample: List<F64>) -> Bracket {
  reach = 2 * sample.size.isqrt()
  (low, high) = (max(sample.size / 2 - reach, 0), min(sample.size / 2 + reach, sample.size - 1))
  sorted.select_nth(edit sample, high, (a, b) => a < b)
  top = sample[high]
  sorted.select_nth(edit sample[..=high], low, (a, b) => a < b)
  Bracket { low: sample[low], high: top }
}

// Measures one wing in every `step`. Each part has a Catch for each bracket.
fn sift(
  study: Study,
  step: Size,
  brackets: [Bracket],
  measure: pure fn(edit Bundle, edit [Lanes]),
) -> List<List<Catch>> {
  span = step * if step == 1 { part_size } else { 2 * tile_size }
  parallel.filled_by(study.size().ceil_div(span), part => {
    var values = List.filled(brackets.size, [0.0; bundle_size])
    var tiles = List.filled(brackets.size, [0.0; tile_size]), filled = 0
    var catches = List.filled(brackets.size, Catch {})
    end = min((part + 1) * span, study.size())
    study.each_bundle(part * span, end, step, (first, edit bundle) => {
      measure(edit bundle, edit values)
      for column, edit tile in tiles { tile[filled..][..bundle_size].copy_from(values[column]) }
      filled += bundle.count
      if filled == tile_size or first + step * bundle_size >= end {
        for column, edit each in catches { each.add(tiles[column], filled, brackets[column]) }
        filled = 0
      }
    })

    catches
  })
}

// Adds the first `count` values.
simd fn Catch.add(edit self, values: [F64; tile_size], count: Size, bracket: Bracket) {
  require 1 <= count <= tile_size

  used = u64.max_value() >> (tile_size - count)
  below = used & masks.bitmask_x64(k => values[k] < bracket.low)
  @below += below.count_ones()
  var inside = used & ~below & masks.bitmask_x64(k => values[k] <= bracket.high)
  while inside != 0 {
    @inside.push(values[masks.first_set_bit(inside)])
    inside = masks.clear_first_set_bit(inside)
  }
}

fn joined(parts: [List<Catch>], column: Size) -> Catch {
  var whole = Catch {}
  whole.inside.reserve_exact(parts.sum(part => part[column].inside.size))
  for part in parts {
    whole.below += part[column].below
    whole.inside.extend(part[column].inside)
  }

  whole
}

// Returns the median of all `count` values, or none if the bracket missed it.
fn Catch.middle(take self, count: Size) -> F64? {
  (lower, upper) = ((count - 1) / 2 - @below, count / 2 - @below)
  if lower < 0 or upper >= @inside.size { return none }
  sorted.select_nth(edit @inside, upper, (a, b) => a < b)
  if lower == upper { return @inside[upper] }
  median([try @inside[..upper].max(), @inside[upper]])
}
