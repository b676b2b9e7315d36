import random
import ./samples { all_shapes, any_study }
import ./survey { Distances }
import ./typical { typical_shape }

// Returns the largest error, as a share of the mean that it's in.
fn check_bounds(study: Study) -> F64 {
  (rough, shapes) = (Rough.of(study, typical_shape(study)), all_shapes(study))
  expect rough.means.size == triangle(study.colonies.size)
  var worst = 0.0
  for i in 0..study.colonies.size {
    row = rough.row(i)
    expect row.size == i + 1
    for j, found in row {
      (a, b) = (study.colonies[i], study.colonies[j])
      var plain = 0.0
      for one in shapes[a.first_wing..a.end_wing] {
        for other in shapes[b.first_wing..b.end_wing] { plain += one.squared_distance(other) }
      }

      plain /= F64(a.wing_count() * b.wing_count())

      // A mean move bounds the root of the mean square only if each colony has one wing.
      moved = (rough.moves[i] + rough.moves[j]) * F64(max(a.wing_count(), b.wing_count())).sqrt()
      error = (found - plain).abs()
      expect error <= (2.0 * plain.sqrt() + moved) * moved + rough.slips[i] + rough.slips[j]
      if i != j { worst = max(worst, error / plain) }
    }
  }

  worst
}

test "the rough means are within their bounds of the plain ones" (seed: u32) {
  var rng = random.new(seed)
  _ = check_bounds(any_study(edit rng))
}

test "real wings are measured to four digits, across panels, runs and bands" {
  site = samples.Site { name: "A", colonies: 10, wings: 3 }
  sites = [site, samples.Site { name: "B", colonies: 2, wings: each(1, 32, 35) }]
  expect check_bounds(samples.study_of(samples.sample_wings(sites, 1))) < 1e-4
}

test "real wings are measured to four digits across slabs" {
  set_time_limit(120s)
  site = samples.Site { name: "A", colonies: 28, wings: 35, marks: samples.plain_wing()[2..5] }
  expect check_bounds(samples.study_of(samples.sample_wings([site], 1))) < 1e-4
}

// Their rests are as long as they can be, and a wing's product with itself nearly fills 32 bits.
test "the rough bounds hold for unrelated shapes, with up to 70 junctions" (
  seed: u32,
  junctions: u8,
) {
  spot = List.filled(3 + Int(junctions) % 68, samples.plain_wing()[0])
  site = samples.Site { name: "A", colonies: 6, wings: 1, marks: spot, colony_scatter: 300.0 }
  _ = check_bounds(samples.study_of(samples.sample_wings([site], seed)))
}

test "the typical distance between a district's colonies is in its range" (seed: u32) {
  var rng = random.new(seed)
  study = any_study(edit rng)
  (rough, distances) = (Rough.of(study, typical_shape(study)), Distances.of(study))
  for district in study.districts {
    found = rough.spread(district)
    exact = distances.among(district.colonies).typical() else panic("it has several colonies")
    expect found.low <= exact <= found.high
  }
}

// A range's width goes with how far the wings are from the typical one, so odd shapes widen it.
test "for real wings, the range of the typical distance between colonies is narrow" {
  study =
    samples.study_of(samples.sample_wings([samples.Site { name: "A", colonies: 9, wings: 4 }], 1))
  found = Rough.of(study, typical_shape(study)).spread(study.districts[0])
  expect found.high - found.low < 2e-4 * found.low
}
