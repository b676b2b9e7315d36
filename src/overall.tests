import random
import ./plain
import ./samples { Site, any_study, jittered, plain_wing, sample_wings, study_of }
import ./shape { Point }
import ./study { Study }

fn check_chance(study: Study, plan: Plan) {
  (colonies, counts) = (
    junctions.laid_together(junctions.district_groups(study).flatten()),
    study.districts.map(district => Size(district.colonies.size)),
  )
  expect chance(colonies, counts, plan) == plain.overall_chance(colonies, counts, plan)
}

test "the overall chance is the plain one" (seed: u32) {
  var rng = random.new(seed)
  check_chance(any_study(edit rng), Plan { shuffles: rng.between(19, 300), seed })
}

test "the overall chance is the plain one with more coordinates than a row holds" {
  var rng = random.new(1)
  marks = plain_wing() + jittered(plain_wing(), 50.0, edit rng)
  sites = ["A", "B", "C"].map(name => Site { name, colonies: 20, wings: 1, marks })
  check_chance(study_of(sample_wings(sites, 1)), Plan { shuffles: 99, seed: 1 })
}

// The colonies of each district are all on one spot, which is this far from the last one's.
fn chance_of_spots(step: F64) -> F64 {
  colonies: List<Average> = List.filled_by(6, at => [Point { x: 0.3 + step * F64(at / 2), y: 0.1 }])
  F64(chance(colonies, [2, 2, 2], Plan { shuffles: 2999, seed: 1 }).ways) / 3000.0
}

test "a perfect split ties with its renamings, which are 6 of the 90 splits" {
  expect 0.055 < chance_of_spots(0.1) < 0.08
}

test "rounding isn't a difference among several groups" {
  expect chance_of_spots(each(0.0, 1e-8)) == 1.0
}

// Every other district scatters ten times as much.
fn uneven_colonies(counts: [Size], edit rng: random.Rng) -> List<Average> {
  spot = [Point { x: 1.0, y: 2.0 }]
  shuffles.true_labels(counts)
    .map(label => jittered(spot, if label % 2 == 0 { 10.0 } else { 1.0 }, edit rng))
}

test "a chance never falls for being evened out, and only rises for many small districts" (
  seed: u32,
) {
  var rng = random.new(seed)
  (number, count, may_rise) = rng.choice([
    (2, 8, false),
    (3, 4, false),
    (3, 5, true),
    (4, 8, true),
    (4, 9, false),
    (6, 10, false),
    (7, 10, true),
    (20, 5, true),
  ]) else panic("there's a choice")
  counts = List.filled(number, Size(count))
  (colonies, plan) = (uneven_colonies(counts, edit rng), Plan { shuffles: 39, seed })
  (found, as_marked) =
    (chance(colonies, counts, plan), plain.chance_among(colonies, colonies, counts, plan))
  expect found == plain.overall_chance(colonies, counts, plan)
  expect found.ways >= as_marked.ways and (may_rise or found == as_marked)
}

// Zones of 2 keep this quick, since the smallest that are really evened out have 450,450 splits.
test "many small zones have their scatter evened out when every split is tried" {
  counts: List<Size> = [2, 2, 11]
  splits = Splits.within(counts, Plan { shuffles: 8190, seed: 1 }) else panic("there are 8,190")
  var rng = random.new(1), raised = 0
  for _ in 0..8 {
    colonies = uneven_colonies(counts, edit rng)
    observed = Points.of(colonies, counts).observed()
    ways = [colonies, plain.with_even_scatter(colonies, counts)].map(pool => {
      Points.of(pool, counts).split_chance(observed, splits).ways
    })

    expect split_chance(colonies, splits).ways == max(ways[0], ways[1])
    raised += Int(ways[1] > ways[0])
  }

  expect raised > 0
}
