// Measures every pair of wings, and boils them down to one distance for each pair of colonies.
//
// These give the report's distances, in which a colony counts once, as the average of its wings.
// They keep a trace of how the wings scatter, so no verdict rests on them.
import math
import parallel
import ./pairs { Pairs }
import ./range
import ./rough { Rough }
import ./shape { Shape }
import ./study { Colony, Study }

// Every pair is measured roughly. Where that leaves an answer in doubt, the districts that it's
// about are measured again in full precision, so each answer is the one that full precision gives.
pub data Survey { study: Study, rough: Rough }

pub fn Survey.of(take study: Study, typical: Shape) -> Survey {
  rough = Rough.of(study, typical)
  Survey { study, rough }
}

// `chosen` are positions in the list of districts, in order.
pub fn Survey.exact(self, chosen: [Size]) -> Distances { Distances.of(@study.only(chosen)) }

// Returns `use` of each pair's exact distances, and its two counts of colonies.
pub inline fn Survey.each_exact<T: Owned>(
  self,
  pairs: [(Size, Size)],
  use: pure fn(Distances, [Size]) -> T,
) -> List<T> {
  districts = @study.districts
  wings = districts.map(district => F64(@study.wing_count(district)))

  // A district that's in many of the pairs would be measured for each, so it may be less work to
  // measure all of the wings once.
  is_most = math.sum_of(pairs, ((a, b)) => (wings[a] + wings[b]).powi(2)) > math.sum(wings).powi(2)
  whole: Distances? = if is_most { Distances.of(@study) } else { none }
  parallel.filled_by(pairs.size, at => {
    (first, second) = (districts[pairs[at].0].colonies, districts[pairs[at].1].colonies)
    exact = if whole is some(all) {
      all.among(first + second)
    } else {
      @exact([pairs[at].0, pairs[at].1])
    }

    use(exact, [first.size, second.size])
  })
}

// Returns the typical distance between a district's colonies, as it's shown, if it has two.
pub fn Survey.spread(self, district: Size) -> Text? {
  if @study.districts[district].colonies.size < 2 { return none }
  @rough.spread(@study.districts[district]).shown()
    else range.shown(try @exact([district]).typical())
}

// Squared distances between colonies. Row i has those from colony i to each colony before it.
pub data Distances { rows: List<List<F64>> }

pub fn Distances.of(study: Study) -> Distances {
  pairs = Pairs.of(study)
  var rows = parallel.filled_by(study.colonies.size, at => measure(pairs, study.colonies[..=at]))

  // The mean over two colonies' pairs of wings is the squared distance between their averages, plus
  // half of each colony's mean over its own pairs. That's exact, because this distance is a
  // Euclidean one, between the matrices that project onto each shape.
  own = rows.map(row => row[row.size - 1] / 2.0)
  for i, edit row in rows {
    row.truncate(i)
    for j, edit square in row { square -= own[i] + own[j] }
  }

  Distances { rows }
}

// Returns the mean squared distance from the wings of the last colony to those of each colony,
// itself included.
fn measure(pairs: Pairs, colonies: [Colony]) -> List<F64> {
  colony = colonies[colonies.size - 1]
  totals = pairs.totals(colony.first_wing, colony.end_wing)
  var means = colonies.map(other => {
    math.sum(totals[other.first_wing..other.end_wing])
      / F64(colony.wing_count() * other.wing_count())
  })

  means[means.size - 1] *= 2.0  // Its own pairs were only visited in one direction.
  means
}

// Returns the distances among just these colonies, which are numbered anew from 0.
pub fn Distances.among(self, colonies: [Size]) -> Distances {
  rows =
    List.filled_by(colonies.size, i => colonies[..i].map(other => @between(colonies[i], other)))
  Distances { rows }
}

fn Distances.between(self, a: Size, b: Size) -> F64 { @rows[max(a, b)][min(a, b)] }

// Returns the root mean square of the distances, or none if there's no pair of colonies.
pub fn Distances.typical(self) -> F64? {
  if @rows.size < 2 { return none }

  // Among identical colonies, rounding can leave a total just below zero.
  (max(@total(), 0.0) / F64(@rows.size * (@rows.size - 1) / 2)).sqrt()
}

pub fn Distances.total(self) -> F64 { math.sum_of(@rows, row => math.sum(row)) }
